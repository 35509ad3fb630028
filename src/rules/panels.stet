// The rules for who is on a panel.
part of clerk

// The panels in the notices are the ones that were taken: whole, and from the room.
spec fn sends_whole_panels(event: Event, notices: [Notice], before: Room, after: Room) -> Bool {
  every panel in panels_in(notices) {
    is_whole(panel) and every badge in panel.jurors {
      is_ready(before, event, badge)
        and after.place(badge) == :in_courtroom(panel.request.courtroom)
    }
  }
}

spec fn is_whole(panel: Panel) -> Bool {
  panel.jurors.size == panel.request.size and panel.jurors.all_distinct(badge => badge)
}

// No juror is on two of one line's panels.
spec fn share_nobody(panels: [Panel]) -> Bool {
  every at, panel in panels {
    every badge in panel.jurors { not is_on_any(panels[..at], badge) }
  }
}

// Each panel's jurors are ahead of a later panel's, but for any that its `more` passed over.
spec fn are_in_order(panels: [Panel], before: Room, after: Room) -> Bool {
  every at, panel in panels {
    every later in panel.jurors { are_ahead_of(panels[..at], later, before, after) }
  }
}

// They're also ahead of everybody who was in the room and wasn't sent, with the same exception.
spec fn leaves_nobody_who_was_ahead(notices: [Notice], before: Room, after: Room) -> Bool {
  every left: Badge {
    if after.is_waiting(left) or released_in(notices).has(left) {
      are_ahead_of(panels_in(notices), left, before, after)
    }
  }
}

// Only a `more` passes a juror over, and only if its trial had seen them before these panels.
spec fn are_ahead_of(panels: [Panel], other: Badge, before: Room, after: Room) -> Bool {
  every panel in panels {
    (panel.request.is_more and before.has_seen(panel.request.courtroom, other))
      or every sent in panel.jurors { is_ahead(after.ticket(sent), after.ticket(other)) }
  }
}
