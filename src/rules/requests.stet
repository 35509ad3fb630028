// The rules for what becomes of a request. The claims on `Clerk` add that none is left pending if
// the room can fill it, or never could.
part of clerk

// Each request is still pending, or has one notice that says what became of it.
spec fn loses_no_request(
  now: Time,
  event: Event,
  notices: [Notice],
  before: Room,
  after: Room,
) -> Bool {
  every request: Request {
    before.pending.count_of(request) + Int(asks_for(event, now, request))
      == after.pending.count_of(request)
        + panels_in(notices).count(panel => panel.request == request)
        + turned_down_in(notices).count_of(request)
        + withdrawn_in(notices).count_of(request)
  }
}

spec fn asks_for(event: Event, now: Time, request: Request) -> Bool {
  request.made == now
    and event
      == if request.is_more {
        Event.more(request.courtroom, request.size)
      } else {
        Event.request(request.courtroom, request.size)
      }
}

// Of the requests that fit, the oldest goes first.
spec fn fills_the_oldest_first(now: Time, event: Event, notices: [Notice], before: Room) -> Bool {
  go_oldest_first(
    panels_in(notices),
    requests_after(event, now, before),
    ready_jurors(before, event),
    before,
  )
}

// The others keep their order, so that holds for later lines too.
spec fn keeps_their_order(
  now: Time,
  event: Event,
  notices: [Notice],
  before: Room,
  after: Room,
) -> Bool {
  after.pending == passed_over(requests_after(event, now, before), panels_in(notices))
    .filter(request => not turned_down_in(notices).has(request))
}

// The pending requests once the event has been accepted, before anything follows. A new one is
// last.
spec fn requests_after(event: Event, now: Time, before: Room) -> [Request] {
  match event {
    :request(courtroom, size) => before.pending + [Request { courtroom, size, made: now }]
    :more(courtroom, size) =>
      before.pending + [Request { courtroom, size, made: now, is_more: true }]
    :cancel(courtroom) | :next_trial(courtroom) | :close_courtroom(courtroom) =>
      before.pending.filter(request => request.courtroom != courtroom)
    else => before.pending
  }
}

spec fn ready_jurors(before: Room, event: Event) -> [Badge] {
  before.summoned.keys().filter(badge => is_ready(before, event, badge))
}

// Only its own courtroom withdraws a request.
spec fn withdraws_just_its_own(event: Event, notices: [Notice], before: Room) -> Bool {
  withdrawn_in(notices) == withdrawn_by(event, before)
}

spec fn withdrawn_by(event: Event, before: Room) -> [Request] {
  match event {
    :cancel(courtroom) | :next_trial(courtroom) | :close_courtroom(courtroom) =>
      before.pending.filter(request => request.courtroom == courtroom)
    else => []
  }
}

// A request that's turned down couldn't be filled, even with those whom this line releases.
spec fn turns_down_only_the_hopeless(notices: [Notice], after: Room) -> Bool {
  every request in turned_down_in(notices) {
    request.size > after.summoned.keys().count(
      badge => (after.is_within_reach(badge) or released_in(notices).has(badge))
        and after.suits(request, badge)
    )
  }
}

spec fn is_asked_by_open_courtrooms(room: Room) -> Bool {
  every request in room.pending { room.open_courtrooms.has(request.courtroom) }
}
