// Which requests go next, as the claims state it: each panel is for the oldest request that can be
// filled from the jurors whom the panels before it left.
import ../room { Panel, Request, Room }
import ../waiting_order { Badge }

pub spec fn is_on_any(panels: [Panel], badge: Badge) -> Bool {
  any panel in panels { panel.jurors.has(badge) }
}

// The requests that these panels leave, in the same order. Of two that are equal, the older is
// filled.
pub spec fn passed_over(requests: [Request], panels: [Panel]) -> [Request] {
  claim every request in result { requests.has(request) }

  latest = panels.last() else return requests
  left = passed_over(requests, panels[..panels.size - 1])
  at = left.find(latest.request) else return left
  left.without(at)
}

// Whether the `earlier` panels leave enough of these jurors for a request. `room` says who's seen.
pub spec fn fits(request: Request, jurors: [Badge], earlier: [Panel], room: Room) -> Bool {
  request.size
    <= jurors.count(badge => not is_on_any(earlier, badge) and room.suits(request, badge))
}

pub spec fn go_oldest_first(
  panels: [Panel],
  requests: [Request],
  jurors: [Badge],
  room: Room,
) -> Bool {
  latest = panels.last() else return true
  earlier = panels[..panels.size - 1]
  go_oldest_first(earlier, requests, jurors, room)
    and is_oldest_that_fits(latest.request, passed_over(requests, earlier), jurors, earlier, room)
}

pub spec fn is_oldest_that_fits(
  request: Request,
  requests: [Request],
  jurors: [Badge],
  earlier: [Panel],
  room: Room,
) -> Bool {
  requests.find(request) is some(at)
    and fits(request, jurors, earlier, room)
    and every older in requests[..at] { not fits(older, jurors, earlier, room) }
}

// Only the trials that have made these requests matter.
pub proof fn same_order(
  panels: [Panel],
  requests: [Request],
  jurors: [Badge],
  first: Room,
  second: Room,
) {
  require every request in requests {
    every badge: Badge { first.suits(request, badge) == second.suits(request, badge) }
  }

  claim if go_oldest_first(panels, requests, jurors, first) {
    go_oldest_first(panels, requests, jurors, second)
  }

  if panels.size > 0 {
    earlier = panels[..panels.size - 1]
    same_order(earlier, requests, jurors, first, second)
    prove every request in requests {
      fits(request, jurors, earlier, first) == fits(request, jurors, earlier, second)
    }
  }
}
