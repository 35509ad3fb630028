// The assembly room: where each juror is, and which requests are pending. It uses no ports.
import ./waiting_order { Badge, Ticket, Time, is_ahead }

// Checking in and closing are here, and the other steps are in room/, by subject.
part room/requests, room/panels, room/trials, room/releases, room/refusals
part room/terms, proofs/room

pub type Courtroom = Text
pub type PanelSize = Int where it >= 1

// A juror is in one place at a time, and stays in a courtroom until it returns, excuses or seats
// them.
pub type Place = waiting | in_courtroom(Courtroom) | released | excused | seated(Seating)

// A courtroom seats the jurors that it still has when it says `next`, and when it closes, by its
// own `done` or with the day.
pub type Seating = by_next | by_closing(Courtroom)

pub data Juror { checked_in: Time, place: Place = :waiting, has_been_on_panel: Bool = false }

pub data Request {
  courtroom: Courtroom,
  size: PanelSize,
  made: Time,
  is_more: Bool = false,  // it's only for jurors whom the courtroom's trial hasn't seen
}

// The jurors are in the order in which they were picked.
pub data Panel { request: Request, jurors: List<Badge> }

pub type Room {
  pub readonly summoned: Set<Badge>,
  pub readonly jurors: Map<Badge, Juror> = Map(),  // those who have checked in
  pub readonly pending: List<Request> = [],        // oldest first
  pub readonly is_check_in_open: Bool = true,
  pub readonly open_courtrooms: Set<Courtroom>,  // those that may still ask for or return jurors

  // The jurors whom each courtroom's trial has seen. A trial that has had no panel isn't listed.
  pub readonly seen: Map<Courtroom, Set<Badge>> = Map(),

  // How many jurors to keep for later requests. If it's none, everybody is kept.
  pub readonly reserve: Size?,
}
  claim every badge, _ in @jurors { @summoned.has(badge) }
  claim every courtroom: Courtroom {
    every badge: Badge {
      if @has_seen(courtroom, badge) { @has_had_chance(badge) }
    }
  }

  // A courtroom has only jurors whom its trial has seen.
  claim every badge: Badge {
    if @place(badge) is some(:in_courtroom(courtroom)) { @has_seen(courtroom, badge) }
  }

  // No step loses a juror, or changes their check-in time.
  claim every method {
    every badge, juror in old @jurors { @jurors.get(badge)?.checked_in == juror.checked_in }
  }

  // A juror leaves a courtroom only for the room or by being excused or seated, and nobody is
  // called back from home.
  claim every method {
    every badge, juror in old @jurors {
      juror.place is :waiting
        or @jurors.get(badge)?.place == juror.place
        or (juror.place is :in_courtroom(_)
          and @place(badge) is some(:waiting | :excused | :seated(_)))
    }
  }

  // Only the step that sends a whole panel, in waiting order, or a recall puts anybody in a
  // courtroom.
  claim every method except [send_next_panel, recall] {
    every badge, juror in @jurors {
      if juror.place is :in_courtroom(_) { (old self).place(badge) == juror.place }
    }
  }

  // Each step that moves jurors claims just whom it moves.
  claim every method except [
    check_in,
    send_next_panel,
    return_jurors,
    recall,
    excuse,
    end_trial,
    close_courtroom,
    close_day,
    release_jurors,
  ] { identical(@jurors, old @jurors) }

  // Whichever step releases a juror, no request is pending, and they have either had their chance
  // or no courtroom is left to give them one.
  claim every method {
    every badge, juror in @jurors {
      if juror.place is :released and (old @jurors).get(badge)?.place != :released {
        @pending.is_empty() and (juror.has_been_on_panel or @open_courtrooms.is_empty())
      }
    }
  }

  // Only going to a courtroom counts as a chance.
  claim every method {
    every badge, juror in @jurors {
      if juror.has_been_on_panel and not (old self).has_had_chance(badge) {
        juror.place is :in_courtroom(_)
      }
    }
  }

  // Whoever is out of reach stays so, and so a request that can't be filled now never could be.
  claim every method {
    every badge: Badge {
      if @is_within_reach(badge) { (old self).is_within_reach(badge) }
    }
  }

  // The claims above rest on the pending requests, who has been seen and what's open. Only the
  // steps named here change those, and each of them claims just how.
  claim every method except [
    request_panel,
    cancel_requests,
    end_trial,
    close_courtroom,
    turn_down_requests,
    send_next_panel,
  ] { @pending == old @pending }

  claim every method except [send_next_panel, end_trial] { identical(@seen, old @seen) }

  claim every method except [close_courtroom, close_day] {
    identical(@open_courtrooms, old @open_courtrooms)
  }

  claim every method except [close_check_in, close_day] {
    @is_check_in_open == old @is_check_in_open
  }

  claim every method {
    identical(@summoned, old @summoned) and @reserve == old @reserve
  }

pub fn Room.new(
  take summoned: Set<Badge>,
  take courtrooms: Set<Courtroom>,
  reserve: Size?,
) -> Room {
  claim result.summoned == summoned and result.is_check_in_open and result.jurors.is_empty()
  claim result.open_courtrooms == courtrooms and result.pending.is_empty()
  claim result.reserve == reserve and result.seen.is_empty()

  Room { summoned, open_courtrooms: courtrooms, reserve }
}

pub fn Room.check_in(edit self, badge: Badge, now: Time) fails Refusal {
  claim succeeds == (@is_check_in_open and @summoned.has(badge) and not (old @jurors).has(badge))
  claim if succeeds { @jurors.get(badge) == Juror { checked_in: now } }
  claim if succeeds { @waiting_count() == (old self).waiting_count() + 1 }
  claim every other: Badge {
    other == badge or @jurors.get(other) == (old @jurors).get(other)
  }

  claim if fails { identical(self, old self) }

  if not @is_check_in_open { fail Refusal.check_in_closed }
  if not @summoned.has(badge) { fail Refusal.not_summoned(badge) }
  if @jurors.has(badge) { fail Refusal.already_checked_in(badge) }
  @jurors[badge] = Juror { checked_in: now }
}

pub fn Room.close_check_in(edit self) fails Refusal {
  claim succeeds == old @is_check_in_open
  claim not @is_check_in_open
  claim if fails { identical(self, old self) }

  if not @is_check_in_open { fail Refusal.check_in_closed }
  @is_check_in_open = false
}

// The courtroom needs nobody else today, and seats the jurors that it still has. Returns the
// requests that this withdraws.
pub fn Room.close_courtroom(edit self, courtroom: Str) -> List<Request> fails Refusal {
  claim succeeds == (old @open_courtrooms).has(courtroom)
  claim if fails { identical(self, old self) }
  claim if succeeds { has_withdrawn(old self, self, courtroom, result) }

  // This courtroom closes, and no other.
  claim every name: Courtroom {
    @open_courtrooms.has(name) == ((old @open_courtrooms).has(name) and name != courtroom)
  }

  // It seats just those whom it had. Nobody else moves.
  claim if succeeds {
    every badge: Badge {
      if (old self).place(badge) == :in_courtroom(courtroom) {
        @place(badge) == :seated(:by_closing(courtroom))
      } else {
        @jurors.get(badge) == (old @jurors).get(badge)
      }
    }
  }

  @check_open(courtroom)
  @open_courtrooms.swap_remove(courtroom)

  // A trial that has had no panel has nobody to look for.
  if @seen.has(courtroom) {
    for _, edit juror in @jurors {
      if juror.place is :in_courtroom(name) and name == courtroom {
        juror.place = :seated(:by_closing(name))
      }
    }
  }

  withdraw(edit @pending, courtroom)
}

// Nobody else can arrive, be asked for or come back.
pub fn Room.close_day(edit self) {
  claim not @is_check_in_open and @open_courtrooms.is_empty()

  // Each courtroom seats just those whom it had. Nobody else moves.
  claim every badge: Badge {
    if (old self).place(badge) is some(:in_courtroom(courtroom)) {
      @place(badge) == :seated(:by_closing(courtroom))
    } else {
      @jurors.get(badge) == (old @jurors).get(badge)
    }
  }

  @is_check_in_open = false
  @open_courtrooms = Set()
  for _, edit juror in @jurors {
    if juror.place is :in_courtroom(courtroom) { juror.place = :seated(:by_closing(courtroom)) }
  }
}

fn Room.check_open(self, courtroom: Str) {
  if not @open_courtrooms.has(courtroom) { fail Refusal.courtroom_done }
}

pub fn Room.waiting_count(self) -> Int { @jurors.count((_, juror) => juror.place is :waiting) }

fn move_jurors(edit jurors: Map<Badge, Juror>, badges: [Badge], to: Place) {
  proved require every badge in badges { jurors.has(badge) }

  claim every badge: Badge {
    jurors.get(badge) == (old jurors).get(badge)
      .map(juror => if badges.has(badge) { moved(juror, to) } else { juror })
  }

  claim if all_pass_the_door(badges, old jurors, to) {
    count_waiting(jurors)
      == count_waiting(old jurors) + if to is :waiting { badges.size } else { -badges.size }
  }

  for at, moving in badges {
    invariant if all_pass_the_door(badges, old jurors, to) {
      count_waiting(jurors) == count_waiting(old jurors) + if to is :waiting { at } else { -at }
    }

    invariant every badge: Badge {
      jurors.get(badge) == (old jurors).get(badge)
        .map(juror => if badges[..at].has(badge) { moved(juror, to) } else { juror })
    }

    edit juror = jurors.get(moving) else panic("only a juror who has checked in is moved")
    juror.place = to
    if to is :in_courtroom(_) { juror.has_been_on_panel = true }
  }
}
