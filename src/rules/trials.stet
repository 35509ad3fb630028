// The rules for `more`, `excuse` and `next`.
part of clerk

// A trial has seen just those who were sent on its panels, and only its own `next` ends it.
spec fn tracks_who_is_seen(event: Event, notices: [Notice], before: Room, after: Room) -> Bool {
  every courtroom: Courtroom {
    after.seen.has(courtroom)
        == ((before.seen.has(courtroom) and event != :next_trial(courtroom))
          or goes_to(panels_in(notices), courtroom))
      and every badge: Badge {
        after.has_seen(courtroom, badge)
          == ((before.has_seen(courtroom, badge) and event != :next_trial(courtroom))
            or takes_to(panels_in(notices), courtroom, badge))
      }
  }
}

spec fn goes_to(panels: [Panel], courtroom: Courtroom) -> Bool {
  any panel in panels { panel.request.courtroom == courtroom }
}

spec fn takes_to(panels: [Panel], courtroom: Courtroom, badge: Badge) -> Bool {
  any panel in panels {
    panel.request.courtroom == courtroom and panel.jurors.has(badge)
  }
}

// `more` never brings a juror whom its trial has seen.
spec fn more_brings_nobody_seen(notices: [Notice], before: Room) -> Bool {
  every panel in panels_in(notices) {
    if panel.request.is_more {
      every badge in panel.jurors { not before.has_seen(panel.request.courtroom, badge) }
    }
  }
}

// Those who are said to be excused, or seated by `next`, are just the ones who were.
spec fn names_the_excused_and_seated(notices: [Notice], before: Room, after: Room) -> Bool {
  every badge: Badge {
    excused_in(notices).has(badge) == is_newly(:excused, badge, before, after)
      and seated_in(notices).has(badge) == is_newly(:seated(:by_next), badge, before, after)
  }
}

spec fn is_newly(place: Place, badge: Badge, before: Room, after: Room) -> Bool {
  after.place(badge) == place and before.place(badge) != place
}

// Once a juror is excused or seated, they stay so, and are on no other panel.
spec fn excused_and_seated_stay_so(notices: [Notice], before: Room, after: Room) -> Bool {
  every badge: Badge {
    if before.place(badge) is some(:excused | :seated(_)) {
      after.place(badge) == before.place(badge) and not is_on_any(panels_in(notices), badge)
    }
  }
}
