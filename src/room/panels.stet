// Sending a panel.
part of room

// Fills the oldest request that the room has enough jurors for.
pub fn Room.send_next_panel(edit self) -> Panel? {
  // A panel is sent whenever one can be, and otherwise nobody moves.
  claim (result is none) == (old @pending).all(request => not (old self).can_fill_now(request))
  claim if result is none { identical(self, old self) }

  // The oldest request that fits leaves the list, and no other.
  claim if result is some(panel) {
    (old @pending).find_where(request => (old self).can_fill_now(request)) is some(at)
      and panel.request == (old @pending)[at]
      and @pending == (old @pending).without(at)
  }

  // It's sent whole.
  claim if result is some(panel) {
    @waiting_count() == (old self).waiting_count() - panel.request.size
      and panel.jurors.size == panel.request.size
      and panel.jurors.all_distinct(badge => badge)
  }

  // Its jurors were in the room, and so on no other panel. Nobody else moves.
  claim if result is some(panel) {
    every badge: Badge {
      if panel.jurors.has(badge) {
        (old self).is_waiting(badge)
          and @jurors.get(badge)?.place == :in_courtroom(panel.request.courtroom)
      } else {
        @jurors.get(badge) == (old @jurors).get(badge)
      }
    }
  }

  // A `more` takes nobody whom its trial has seen.
  claim if result is some(panel) {
    every badge in panel.jurors { (old self).suits(panel.request, badge) }
  }

  // That trial has now had a panel and seen its jurors, and no other has changed.
  claim if result is some(panel) {
    every courtroom: Courtroom {
      @seen.has(courtroom) == ((old @seen).has(courtroom) or courtroom == panel.request.courtroom)
        and every badge: Badge {
          @has_seen(courtroom, badge)
            == ((old self).has_seen(courtroom, badge)
              or (courtroom == panel.request.courtroom and panel.jurors.has(badge)))
        }
    }
  }

  // Nobody who is left had waited longer, unless the request wouldn't take them.
  claim if result is some(panel) {
    every sent in panel.jurors {
      every left: Badge {
        if @is_waiting(left) and (old self).suits(panel.request, left) {
          is_ahead(@ticket(sent), @ticket(left))
        }
      }
    }
  }

  // Its list is in waiting order.
  claim if result is some(panel) {
    every i in 1..panel.jurors.size {
      is_ahead(@ticket(panel.jurors[i - 1]), @ticket(panel.jurors[i]))
    }
  }

  if @pending.is_empty() { return none }
  proof waiting_adds_up(self)
  available = @waiting_count()
  at = try @pending.find_where(request => @has_enough(request, :in_room, available))
  pool = @pool_for(@pending[at])
  request = @pending.remove(at)
  picked = waiting_order.longest_waiting(pool, request.size).map(ticket => ticket.badge)
  prove every sent in picked {
    every other in pool { picked.has(other.badge) or is_ahead(@ticket(sent), other) }
  }

  @seen.get_or_insert(request.courtroom, Set()).extend(picked)
  move_jurors(edit @jurors, picked, :in_courtroom(request.courtroom))
  prove every badge: Badge { @ticket(badge) == (old self).ticket(badge) }
  prove every left: Badge {
    if @is_waiting(left) and (old self).suits(request, left) {
      pool.has((old self).ticket(left)) and not picked.has(left)
    }
  }

  Panel { request, jurors: picked }
}

// Those in the room whom this request would take.
fn Room.pool_for(self, request: Request) -> List<Ticket> {
  claim if @can_fill_now(request) { request.size <= result.size }
  claim result.all_distinct(ticket => ticket.badge)
  claim every ticket in result {
    @is_waiting(ticket.badge) and @suits(request, ticket.badge) and ticket == @ticket(ticket.badge)
  }

  claim every badge: Badge {
    if @is_waiting(badge) and @suits(request, badge) { result.has(@ticket(badge)) }
  }

  proof pool_is_enough(self, request)
  if request.is_more and @seen.get(request.courtroom) is some(seen) {
    return @pool().filter(ticket => not seen.has(ticket.badge))
  }

  @pool()
}

fn Room.pool(self) -> List<Ticket> {
  claim result.size == @waiting_count()
  claim result.all_distinct(ticket => ticket.badge)
  claim every ticket in result {
    @is_waiting(ticket.badge) and ticket == @ticket(ticket.badge)
  }

  claim every badge: Badge {
    if @is_waiting(badge) { result.has(@ticket(badge)) }
  }

  @jurors.filter_map((badge, juror) => {
    if juror.place is :waiting { Ticket { checked_in: juror.checked_in, badge } } else { none }
  })
}
