// The rules for who goes home. The claims on `Clerk` add that nobody is kept once every courtroom
// has closed.
part of clerk

// Those who are said to go home were in the room, and have gone.
spec fn releases_from_the_room(event: Event, notices: [Notice], before: Room, after: Room) -> Bool {
  every badge in released_in(notices) {
    is_ready(before, event, badge) and after.place(badge) == :released
  }
}

// Nobody is released while a request is pending, or while they're owed a chance to serve.
spec fn releases_nobody_needed(notices: [Notice], before: Room, after: Room) -> Bool {
  every badge in released_in(notices) {
    after.pending.is_empty() and (before.has_had_chance(badge) or after.open_courtrooms.is_empty())
  }
}

// Only a panel counts as that chance.
spec fn only_a_panel_is_a_chance(notices: [Notice], before: Room, after: Room) -> Bool {
  every badge: Badge {
    if after.has_had_chance(badge) {
      before.has_had_chance(badge) or is_on_any(panels_in(notices), badge)
    }
  }
}

// While a courtroom is open, jurors go home only under a reserve, and at least that many stay.
spec fn keeps_the_reserve(notices: [Notice], before: Room, after: Room) -> Bool {
  released_in(notices).is_empty()
    or after.open_courtrooms.is_empty()
    or (before.reserve is some(reserve) and after.waiting_count() >= reserve)
}
