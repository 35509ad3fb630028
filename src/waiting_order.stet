// Who goes next: the earliest check-in first, and the lower badge number in a tie.

pub type Badge = Int where it >= 0

// Seconds since the midnight at which the day began.
pub type Time = Size

// A juror's place in the line.
pub data Ticket { checked_in: Time, badge: Badge }

pub spec fn is_ahead(first: Ticket, second: Ticket) -> Bool {
  first.checked_in < second.checked_in
    or (first.checked_in == second.checked_in and first.badge < second.badge)
}

// Returns the `count` jurors who have waited longest, in that order.
pub fn longest_waiting(pool: [Ticket], count: Size) -> List<Ticket> {
  require count <= pool.size
  proved require pool.all_distinct(ticket => ticket.badge)

  claim result.size == count
  claim every picked in result { pool.has(picked) }
  claim result.all_distinct(ticket => ticket.badge)
  claim every i in 1..result.size { is_ahead(result[i - 1], result[i]) }

  // Nobody is passed over.
  claim every picked in result {
    every other in pool { result.has(other) or is_ahead(picked, other) }
  }

  var line = pool.sorted_by(ticket => (ticket.checked_in, ticket.badge))
  line.truncate(count)
  line
}
