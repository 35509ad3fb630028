// The words in which claims describe the room. The code that they check never calls them.
part of room

// It's none if they haven't checked in.
pub spec fn Room.place(self, badge: Badge) -> Place? { @jurors.get(badge)?.place }

pub spec fn Room.is_waiting(self, badge: Badge) -> Bool {
  @jurors.get(badge) is some(juror) and juror.place is :waiting
}

pub spec fn Room.has_had_chance(self, badge: Badge) -> Bool {
  @jurors.get(badge)?.has_been_on_panel == true
}

pub spec fn Room.ticket(self, badge: Badge) -> Ticket {
  Ticket { checked_in: @jurors.get(badge)?.checked_in else 0, badge }
}

// Whether this juror is in the room, or may yet arrive or come back.
pub spec fn Room.is_within_reach(self, badge: Badge) -> Bool {
  match @jurors.get(badge) {
    none => @is_check_in_open and @summoned.has(badge)
    some(juror) => juror.place is :waiting | :in_courtroom(_)
  }
}

pub spec fn Room.has_seen(self, courtroom: Str, badge: Badge) -> Bool {
  @seen.get(courtroom) is some(seen) and seen.has(badge)
}

// Whether this request would take this juror.
pub spec fn Room.suits(self, request: Request, badge: Badge) -> Bool {
  not (request.is_more and @has_seen(request.courtroom, badge))
}

pub spec fn Room.can_fill_now(self, request: Request) -> Bool {
  request.size <= @summoned.keys().count(badge => @is_waiting(badge) and @suits(request, badge))
}

pub spec fn Room.could_fill(self, request: Request) -> Bool {
  request.size
    <= @summoned.keys().count(badge => @is_within_reach(badge) and @suits(request, badge))
}

spec fn Room.could_gather(self, panel: [Badge], request: Request) -> Bool {
  panel.all_distinct(badge => badge)
    and panel.all(badge => @is_within_reach(badge) and @suits(request, badge))
}

spec fn Room.may_depart(self, courtroom: Str, badges: [Badge]) -> Bool {
  @open_courtrooms.has(courtroom)
    and badges.all_distinct(badge => badge)
    and every badge in badges { @place(badge) == :in_courtroom(courtroom) }
}

// This courtroom's requests have left the list, and the others' are still on it, in the same order.
spec fn has_withdrawn(before: Room, after: Room, courtroom: Str, withdrawn: [Request]) -> Bool {
  withdrawn == before.pending.filter(request => request.courtroom == courtroom)
    and after.pending == before.pending.filter(request => request.courtroom != courtroom)
}
