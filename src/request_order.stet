// Which requests go next, as the claims state it: going down the list from the oldest, each is
// filled if enough jurors are left for it.
import ./room { Request }

pub spec fn filled(requests: [Request], jurors: Int) -> [Request] {
  oldest = requests.first() else return []
  if oldest.size > jurors { return filled(requests[1..], jurors) }
  [oldest] + filled(requests[1..], jurors - oldest.size)
}

pub spec fn passed_over(requests: [Request], jurors: Int) -> [Request] {
  oldest = requests.first() else return []
  if oldest.size > jurors { return [oldest] + passed_over(requests[1..], jurors) }
  passed_over(requests[1..], jurors - oldest.size)
}

// It comes to the same to fill the oldest that fits, and then start again from the top.
pub proof fn one_at_a_time(requests: [Request], jurors: Int) {
  claim match requests.find_where(request => request.size <= jurors) {
    none => filled(requests, jurors).is_empty() and passed_over(requests, jurors) == requests
    some(at) => filled(requests, jurors)
        == [requests[at]] + filled(requests.without(at), jurors - requests[at].size)
      and passed_over(requests, jurors)
        == passed_over(requests.without(at), jurors - requests[at].size)
  }

  if requests.size > 0 { one_at_a_time(requests[1..], jurors) }
}
