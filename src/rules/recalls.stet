// The rules for `recall`.
part of clerk

// A recall takes back every juror that it names. Each was in the room, and so on no other panel,
// and had been returned by this trial.
spec fn recalls_its_own_returns(event: Event, before: Room, after: Room) -> Bool {
  :recall(courtroom, badges) = event else return true
  every badge in badges {
    before.is_waiting(badge)
      and has_returned(before, courtroom, badge)
      and after.place(badge) == :in_courtroom(courtroom)
  }
}

// A juror counts as returned by a trial only from its own `return`, and no longer than it lasts.
spec fn only_a_return_counts_as_one(event: Event, before: Room, after: Room) -> Bool {
  every courtroom: Courtroom {
    every badge: Badge {
      if has_returned(after, courtroom, badge) {
        (event is :return_jurors(from, badges) and from == courtroom and badges.has(badge))
          or (has_returned(before, courtroom, badge) and event != :next_trial(courtroom))
      }
    }
  }
}

// The room keeps no list of returns. They're those whom the trial has seen, and has neither kept,
// seated nor excused.
spec fn has_returned(room: Room, courtroom: Courtroom, badge: Badge) -> Bool {
  room.has_seen(courtroom, badge)
    and room.place(badge) != :in_courtroom(courtroom)
    and room.place(badge) != :seated(:by_closing(courtroom))
    and room.place(badge) != :excused
}

// Those who are said to be recalled are just the ones whom the line names.
spec fn names_the_recalled(event: Event, notices: [Notice]) -> Bool {
  recalled_in(notices) == recalled_by(event)
}

spec fn recalled_by(event: Event) -> [Badge] {
  if event is :recall(_, badges) { badges } else { [] }
}

spec fn recall_fills_no_request(event: Event, notices: [Notice]) -> Bool {
  event is not :recall(_, _) or panels_in(notices).is_empty()
}
