// What the steps of `Clerk.handle` tell its proof, and the lemmas that it needs. The rules
// themselves are in ../rules/.
part of clerk

// The event has moved the jurors that it says to, and nothing has followed from it yet.
spec fn has_moved_jurors(now: Time, event: Event, before: Room, after: Room) -> Bool {
  keeps_check_in_times(now, event, before, after) and every badge: Badge {
    after.place(badge) == place_after(before, event, badge)
      and (not after.has_had_chance(badge) or before.has_had_chance(badge))
  }
}

// Only `next` changes who has been seen.
spec fn has_kept_trials(event: Event, before: Room, after: Room) -> Bool {
  every courtroom: Courtroom {
    if event == :next_trial(courtroom) {
      not after.seen.has(courtroom)
    } else {
      identical(after.seen.get(courtroom), before.seen.get(courtroom))
    }
  }
}

// Only the day's close leaves requests from courtrooms that have closed.
spec fn has_updated_requests(now: Time, event: Event, before: Room, after: Room) -> Bool {
  after.pending == requests_after(event, now, before)
    and (event is :close_day
      or not is_asked_by_open_courtrooms(before)
      or is_asked_by_open_courtrooms(after))
}

spec fn has_no_follow_up(notices: [Notice]) -> Bool {
  panels_in(notices).is_empty()
    and released_in(notices).is_empty()
    and turned_down_in(notices).is_empty()
}

spec fn names_no_move(notices: [Notice]) -> Bool {
  recalled_in(notices).is_empty()
    and excused_in(notices).is_empty()
    and seated_in(notices).is_empty()
}

spec fn has_nobody_to_come(room: Room) -> Bool {
  every badge: Badge { room.is_within_reach(badge) == room.is_waiting(badge) }
}

spec fn can_fill_none(room: Room) -> Bool {
  every request in room.pending { not room.can_fill_now(request) }
}

// All that comes of sending these panels, one after another.
spec fn has_sent_in_turn(panels: [Panel], before: Room, after: Room) -> Bool {
  has_sent(panels, before, after)
    and has_filled(panels, before, after)
    and has_shown(panels, before, after)
    and share_nobody(panels)
    and go_oldest_first(panels, before.pending, waiting_jurors(before), before)
    and after.pending == passed_over(before.pending, panels)
    and are_in_order(panels, before, before)
    and every left: Badge {
      if after.is_waiting(left) { are_ahead_of(panels, left, before, before) }
    }
}

// These panels have gone whole from the room to their courtrooms, and nobody else has moved.
spec fn has_sent(panels: [Panel], before: Room, after: Room) -> Bool {
  (every panel in panels {
    is_whole(panel) and every badge in panel.jurors {
      before.is_waiting(badge) and after.place(badge) == :in_courtroom(panel.request.courtroom)
    }
  })
    and every badge: Badge {
      after.ticket(badge) == before.ticket(badge)
        and (is_on_any(panels, badge) or after.jurors.get(badge) == before.jurors.get(badge))
    }
}

// These panels' requests have left the list, and no others have.
spec fn has_filled(panels: [Panel], before: Room, after: Room) -> Bool {
  every request: Request {
    before.pending.count_of(request)
      == after.pending.count_of(request) + panels.count(panel => panel.request == request)
  }
}

// These panels' jurors suited their requests, and their trials have now seen them, and nobody else.
spec fn has_shown(panels: [Panel], before: Room, after: Room) -> Bool {
  (every panel in panels {
    before.pending.has(panel.request)
      and every badge in panel.jurors { before.suits(panel.request, badge) }
  })
    and every courtroom: Courtroom {
      after.seen.has(courtroom) == (before.seen.has(courtroom) or goes_to(panels, courtroom))
        and every badge: Badge {
          after.has_seen(courtroom, badge)
            == (before.has_seen(courtroom, badge) or takes_to(panels, courtroom, badge))
        }
    }
}

spec fn waiting_jurors(room: Room) -> [Badge] {
  room.summoned.keys().filter(badge => room.is_waiting(badge))
}

proof fn the_ready_are_waiting(before: Room, event: Event, after: Room) {
  require identical(after.summoned, before.summoned)
  require every badge: Badge { after.is_waiting(badge) == is_ready(before, event, badge) }
  claim waiting_jurors(after) == ready_jurors(before, event)
}

// What the room can fill after these panels is what they left enough jurors for.
proof fn fits_as_before(panels: [Panel], before: Room, after: Room) {
  require identical(after.summoned, before.summoned)
  require has_sent(panels, before, after), has_shown(panels, before, after)
  claim every request: Request {
    after.can_fill_now(request)
      == request_order.fits(request, waiting_jurors(before), panels, before)
  } by {
    count_same(
      before.summoned.keys(),
      badge => after.is_waiting(badge) and after.suits(request, badge),
      badge => before.is_waiting(badge)
        and not is_on_any(panels, badge)
        and before.suits(request, badge),
    )
  }
}

// A room that has only lost jurors can fill no request that it couldn't before.
proof fn no_easier_to_fill(before: Room, after: Room) {
  require identical(after.summoned, before.summoned)
  require every courtroom: Courtroom {
    identical(after.seen.get(courtroom), before.seen.get(courtroom))
  }

  require every badge: Badge {
    if after.is_waiting(badge) { before.is_waiting(badge) }
  }

  claim every request: Request {
    if after.can_fill_now(request) { before.can_fill_now(request) }
  }
}
