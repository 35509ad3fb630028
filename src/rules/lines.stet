// The rules for any line: when it's refused, what it closes and whom it moves.
part of clerk

// A line is refused unless this holds.
spec fn is_valid(room: Room, event: Event) -> Bool {
  match event {
    :check_in(badge) =>
      room.is_check_in_open and room.summoned.has(badge) and not room.jurors.has(badge)
    :close_check_in => room.is_check_in_open
    :request(courtroom, _) | :more(courtroom, _) | :close_courtroom(courtroom) =>
      room.open_courtrooms.has(courtroom)
    :cancel(courtroom) => room.open_courtrooms.has(courtroom)
      and room.pending.any(request => request.courtroom == courtroom)
    :return_jurors(courtroom, badges) | :excuse(courtroom, badges) => room.open_courtrooms.has(
      courtroom
    )
      and badges.all_distinct(badge => badge)
      and badges.all(badge => room.place(badge) == :in_courtroom(courtroom))
    :recall(courtroom, badges) => room.open_courtrooms.has(courtroom)
      and badges.all_distinct(badge => badge)
      and badges.all(badge => room.has_seen(courtroom, badge) and room.is_waiting(badge))
    :next_trial(courtroom) => room.open_courtrooms.has(courtroom) and room.seen.has(courtroom)
    :close_day => true
  }
}

// A courtroom closes only at its own word or the day's, and so does check-in.
spec fn closes_just(event: Event, before: Room, after: Room) -> Bool {
  after.is_check_in_open == (before.is_check_in_open and event is not :close_check_in | :close_day)
    and every name: Courtroom {
      after.open_courtrooms.has(name)
        == (before.open_courtrooms.has(name) and not is_closing(event, name))
    }
}

// Apart from those who are sent or released, nobody moves unless the line itself moves them.
spec fn moves_nobody_else(event: Event, notices: [Notice], before: Room, after: Room) -> Bool {
  every badge: Badge {
    is_on_any(panels_in(notices), badge)
      or released_in(notices).has(badge)
      or after.place(badge) == place_after(before, event, badge)
  }
}

// Where this juror is once the event has been accepted, before anything follows.
spec fn place_after(before: Room, event: Event, badge: Badge) -> Place? {
  if is_ready(before, event, badge) { return :waiting }
  if event is :recall(courtroom, badges) and badges.has(badge) { return :in_courtroom(courtroom) }
  if event is :excuse(_, badges) and badges.has(badge) { return :excused }
  if before.place(badge) is some(:in_courtroom(courtroom)) {
    if event == :next_trial(courtroom) { return :seated(:by_next) }
    if is_closing(event, courtroom) { return :seated(:by_closing(courtroom)) }
  }

  before.place(badge)
}

// No courtroom loses a juror but by its own line, and it seats those whom it has when it closes.
spec fn takes_nobody_from_a_courtroom(event: Event, before: Room, after: Room) -> Bool {
  every badge: Badge {
    if before.place(badge) is some(:in_courtroom(courtroom)) {
      if is_closing(event, courtroom) {
        after.place(badge) == :seated(:by_closing(courtroom))
      } else {
        after.place(badge) == :in_courtroom(courtroom) or is_letting_go(event, courtroom)
      }
    }
  }
}

spec fn is_letting_go(event: Event, courtroom: Courtroom) -> Bool {
  event is :return_jurors(from, _) | :excuse(from, _) | :next_trial(from) and from == courtroom
}

spec fn is_held_by_open_courtrooms(room: Room) -> Bool {
  every badge: Badge {
    if room.place(badge) is some(:in_courtroom(courtroom)) { room.open_courtrooms.has(courtroom) }
  }
}

// A juror's time is that of the line that checked them in, and no other line changes it.
spec fn keeps_check_in_times(now: Time, event: Event, before: Room, after: Room) -> Bool {
  every badge: Badge {
    after.ticket(badge).checked_in
      == if event == :check_in(badge) { now } else { before.ticket(badge).checked_in }
  }
}
