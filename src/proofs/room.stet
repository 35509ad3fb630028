part of room

// Jurors who are all different, and all pass a test, are no more than those in the pool who pass
// it.
proof fn drawn_from(drawn: [Badge], pool: [Badge], passes: fn(Badge) -> Bool) {
  require drawn.all_distinct(badge => badge)
  require every badge in drawn { pool.has(badge) and passes(badge) }
  claim drawn.size <= pool.count(passes)

  pigeonhole(drawn, badge => badge, pool.filter(passes))
}

// Two lists without repeats give the same count, if the same jurors in each pass the test.
proof fn same_count(first: [Badge], second: [Badge], passes: fn(Badge) -> Bool) {
  require first.all_distinct(badge => badge), second.all_distinct(badge => badge)
  require every badge: Badge {
    if passes(badge) { first.has(badge) == second.has(badge) }
  }

  claim first.count(passes) == second.count(passes)

  drawn_from(first.filter(passes), second, passes)
  drawn_from(second.filter(passes), first, passes)
}

// The summoned who are within reach are those of them who have checked in, and any yet to do so.
proof fn reach_adds_up(room: Room) {
  claim room.summoned.keys().count(badge => room.is_within_reach(badge))
    == room.jurors.keys().count(badge => room.is_within_reach(badge))
      + if room.is_check_in_open { room.summoned.size - room.jurors.size } else { 0 }

  summoned = room.summoned.keys()
  present = room.jurors.keys()
  same_count(summoned, present, badge => room.jurors.has(badge))
  same_count(summoned, present, badge => room.jurors.has(badge) and room.is_within_reach(badge))
  prove present.count(badge => room.jurors.has(badge)) == present.size
  prove present.count(badge => room.jurors.has(badge) and room.is_within_reach(badge))
    == present.count(badge => room.is_within_reach(badge))
}

// No panel that could still be put together is larger than the number of jurors within reach.
proof fn largest_panel(room: Room) {
  claim every panel: List<Badge> {
    if room.could_gather(panel) {
      panel.size <= room.summoned.keys().count(badge => room.is_within_reach(badge))
    }
  } by {
    drawn_from(panel, room.summoned.keys(), badge => room.is_within_reach(badge))
  }
}
