// What a trial does with the jurors that it has been sent.
part of room

// Returns to the room jurors that a courtroom didn't seat: all of them, or none if the list has a
// mistake.
pub fn Room.return_jurors(edit self, courtroom: Str, badges: [Badge]) fails Refusal {
  claim succeeds == (old self).may_depart(courtroom, badges)
  claim if fails { identical(self, old self) }
  claim if succeeds { @waiting_count() == (old self).waiting_count() + badges.size }
  claim if succeeds {
    every badge: Badge {
      if badges.has(badge) {
        @is_waiting(badge)
      } else {
        @jurors.get(badge) == (old @jurors).get(badge)
      }
    }
  }

  @check_departure(courtroom, badges, :returned)
  move_jurors(edit @jurors, badges, :waiting)
}

// Sends jurors home from a courtroom for good: all of them, or none if the list has a mistake.
pub fn Room.excuse(edit self, courtroom: Str, badges: [Badge]) fails Refusal {
  claim succeeds == (old self).may_depart(courtroom, badges)
  claim if fails { identical(self, old self) }
  claim if succeeds {
    every badge: Badge {
      if badges.has(badge) {
        @place(badge) == :excused
      } else {
        @jurors.get(badge) == (old @jurors).get(badge)
      }
    }
  }

  @check_departure(courtroom, badges, :excused)
  move_jurors(edit @jurors, badges, :excused)
}

fn Room.check_departure(self, courtroom: Str, badges: [Badge], departure: Departure) {
  claim succeeds == @may_depart(courtroom, badges)

  @check_open(courtroom)
  for at, badge in badges {
    if not @is_in(courtroom, badge) { fail Refusal.not_in_this_courtroom(badge, departure) }
    if badges[..at].has(badge) { fail Refusal.listed_twice(badge, departure) }
  }
}

fn Room.is_in(self, courtroom: Str, badge: Badge) -> Bool {
  @jurors.get(badge) is some(juror) and juror.place is :in_courtroom(name) and name == courtroom
}

// Gives a courtroom back jurors that its trial has returned: all of them, or none if the list has a
// mistake. They have to be in the room, so that no other courtroom loses a juror.
pub fn Room.recall(edit self, courtroom: Str, badges: [Badge]) fails Refusal {
  claim succeeds
    == (@open_courtrooms.has(courtroom)
      and badges.all_distinct(badge => badge)
      and every badge in badges { @has_seen(courtroom, badge) and (old self).is_waiting(badge) })
  claim if fails { identical(self, old self) }
  claim if succeeds {
    every badge: Badge {
      if badges.has(badge) {
        @place(badge) == :in_courtroom(courtroom)
      } else {
        @jurors.get(badge) == (old @jurors).get(badge)
      }
    }
  }

  @check_open(courtroom)
  for at, badge in badges {
    // Whoever was on one of this trial's panels can only have got to the room by its `return`.
    is_seen = @seen.get(courtroom) is some(seen) and seen.has(badge)
    if not is_seen { fail Refusal.not_returned(badge) }
    juror = @jurors.get(badge) else panic("a trial only sees jurors who have checked in")
    if juror.place is not :waiting { fail Refusal.not_in_room(badge, juror.place) }
    if badges[..at].has(badge) { fail Refusal.recalled_twice(badge) }
  }

  move_jurors(edit @jurors, badges, :in_courtroom(courtroom))
}

// Seats the jurors that the courtroom still has, and begins its next trial. Returns the requests
// that this withdraws, and the jury in waiting order.
pub fn Room.end_trial(edit self, courtroom: Str) -> (List<Request>, List<Badge>) fails Refusal {
  claim succeeds == (@open_courtrooms.has(courtroom) and (old @seen).has(courtroom))
  claim if fails { identical(self, old self) }
  claim if succeeds { has_withdrawn(old self, self, courtroom, result.0) }

  // The jury is just those whom the courtroom had. Nobody else moves.
  claim if succeeds {
    every badge: Badge {
      result.1.has(badge) == ((old self).place(badge) == :in_courtroom(courtroom))
        and if result.1.has(badge) {
          @place(badge) == :seated(:by_next)
        } else {
          @jurors.get(badge) == (old @jurors).get(badge)
        }
    }
  }

  // The new trial has seen nobody, and other courtrooms' trials go on.
  claim if succeeds {
    every name: Courtroom {
      if name == courtroom {
        not @seen.has(name)
      } else {
        identical(@seen.get(name), (old @seen).get(name))
      }
    }
  }

  @check_open(courtroom)
  if not @seen.has(courtroom) { fail Refusal.no_panel_yet }
  held = @held_by(courtroom)
  jury = waiting_order.longest_waiting(held, held.size).map(ticket => ticket.badge)
  _ = @seen.swap_remove(courtroom)
  move_jurors(edit @jurors, jury, :seated(:by_next))
  (withdraw(edit @pending, courtroom), jury)
}

fn Room.held_by(self, courtroom: Str) -> List<Ticket> {
  claim result.all_distinct(ticket => ticket.badge)
  claim every ticket in result { @place(ticket.badge) == :in_courtroom(courtroom) }
  claim every badge: Badge {
    if @place(badge) == :in_courtroom(courtroom) { result.has(@ticket(badge)) }
  }

  @jurors.filter_map((badge, juror) => {
    if juror.place is :in_courtroom(name) and name == courtroom {
      Ticket { checked_in: juror.checked_in, badge }
    } else {
      none
    }
  })
}
