// What the room's helpers tell its proofs, and the lemmas that those need.
part of room

spec fn Room.is_among(self, supply: Supply, badge: Badge) -> Bool {
  match supply {
    :in_room => @is_waiting(badge)
    :within_reach => @is_within_reach(badge)
  }
}

spec fn moved(juror: Juror, to: Place) -> Juror {
  Juror { ..juror, place: to, has_been_on_panel: juror.has_been_on_panel or to is :in_courtroom(_) }
}

spec fn count_waiting(jurors: Map<Badge, Juror>) -> Int {
  jurors.count((_, juror) => juror.place is :waiting)
}

// Whether these jurors are all different, and each of them goes into the room or out of it.
spec fn all_pass_the_door(badges: [Badge], jurors: Map<Badge, Juror>, to: Place) -> Bool {
  badges.all_distinct(badge => badge)
    and every badge in badges { (jurors.get(badge)?.place == :waiting) != (to is :waiting) }
}

// Jurors who are all different, and all pass a test, are no more than those in the pool who pass
// it.
proof fn drawn_from(drawn: [Badge], pool: [Badge], passes: fn(Badge) -> Bool) {
  require drawn.all_distinct(badge => badge)
  require every badge in drawn { pool.has(badge) and passes(badge) }
  claim drawn.size <= pool.count(passes)

  pigeonhole(drawn, badge => badge, pool.filter(passes))
}

// Two lists without repeats give the same count, if the same jurors in each pass the test.
proof fn same_count(first: [Badge], second: [Badge], passes: fn(Badge) -> Bool) {
  require first.all_distinct(badge => badge), second.all_distinct(badge => badge)
  require every badge: Badge {
    if passes(badge) { first.has(badge) == second.has(badge) }
  }

  claim first.count(passes) == second.count(passes)

  drawn_from(first.filter(passes), second, passes)
  drawn_from(second.filter(passes), first, passes)
}

// The summoned who are within reach are those of them who have checked in, and any yet to do so.
proof fn reach_adds_up(room: Room) {
  claim room.summoned.keys().count(badge => room.is_within_reach(badge))
    == room.jurors.keys().count(badge => room.is_within_reach(badge))
      + if room.is_check_in_open { room.summoned.size - room.jurors.size } else { 0 }

  summoned = room.summoned.keys()
  present = room.jurors.keys()
  same_count(summoned, present, badge => room.jurors.has(badge))
  same_count(summoned, present, badge => room.jurors.has(badge) and room.is_within_reach(badge))
  prove present.count(badge => room.jurors.has(badge)) == present.size
  prove present.count(badge => room.jurors.has(badge) and room.is_within_reach(badge))
    == present.count(badge => room.is_within_reach(badge))
}

// Those who are waiting were all summoned.
proof fn waiting_adds_up(room: Room) {
  claim room.waiting_count() == room.summoned.keys().count(badge => room.is_among(:in_room, badge))

  same_count(room.summoned.keys(), room.jurors.keys(), badge => room.is_among(:in_room, badge))
}

// Those who suit a `more` are what's left of a supply without the jurors whom its trial has seen.
proof fn unseen_adds_up(room: Room, request: Request, supply: Supply) {
  claim room.summoned.keys().count(badge => room.is_among(supply, badge))
    == room.summoned.keys()
        .count(badge => room.is_among(supply, badge) and room.suits(request, badge))
      + if request.is_more and room.seen.get(request.courtroom) is some(seen) {
        seen.keys().count(badge => room.is_among(supply, badge))
      } else {
        0
      }

  if request.is_more and room.seen.get(request.courtroom) is some(seen) {
    same_count(
      room.summoned.keys(),
      seen.keys(),
      badge => room.is_among(supply, badge) and seen.has(badge),
    )
    prove seen.keys().count(badge => room.is_among(supply, badge) and seen.has(badge))
      == seen.keys().count(badge => room.is_among(supply, badge))
  }
}

// A pool that has everybody whom a request could take now is large enough, if the room is.
proof fn pool_is_enough(room: Room, request: Request) {
  claim every pool: List<Ticket> {
    if room.can_fill_now(request) and every badge: Badge {
      if room.is_waiting(badge) and room.suits(request, badge) { pool.has(room.ticket(badge)) }
    } {
      request.size <= pool.size
    }
  } by {
    suitable =
      room.summoned.keys().filter(badge => room.is_waiting(badge) and room.suits(request, badge))
    if every badge in suitable { pool.has(room.ticket(badge)) } {
      pigeonhole(suitable, badge => room.ticket(badge), pool)
    }
  }
}

// No panel that could still be put together for a request is larger than the number of jurors
// within reach who suit it.
proof fn largest_panel(room: Room) {
  claim every panel: List<Badge> {
    every request: Request {
      if room.could_gather(panel, request) and panel.size >= request.size {
        room.could_fill(request)
      }
    }
  } by {
    if room.could_gather(panel, request) {
      drawn_from(
        panel,
        room.summoned.keys(),
        badge => room.is_within_reach(badge) and room.suits(request, badge),
      )
    }
  }
}
