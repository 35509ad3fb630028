// Sending jurors home from the room.
part of room

// Sends home the jurors who aren't needed, the longest-waiting first, and returns their badges.
pub fn Room.release_jurors(edit self) -> List<Badge> {
  // Nobody leaves while a courtroom is waiting for a panel.
  claim @pending.is_empty() or result.is_empty()

  // Nobody who has yet to be on a panel leaves while any courtroom could still ask for them.
  claim every badge in result {
    (old self).has_had_chance(badge) or @open_courtrooms.is_empty()
  }

  // Nobody is kept once no request can come.
  claim if @pending.is_empty() and @open_courtrooms.is_empty() {
    every badge: Badge { not @is_waiting(badge) }
  }

  // While a courtroom is open, jurors leave only under a reserve, and at least that many stay.
  claim if not @open_courtrooms.is_empty() and not result.is_empty() {
    @reserve is some(reserve) and (old self).waiting_count() - result.size >= reserve
  }

  // Only those who are named leave, and they were in the room.
  claim @waiting_count() == (old self).waiting_count() - result.size
  claim result.all_distinct(badge => badge)
  claim if result.is_empty() { identical(self, old self) }
  claim every badge: Badge {
    if result.has(badge) {
      (old self).is_waiting(badge) and @jurors.get(badge)?.place == :released
    } else {
      @jurors.get(badge) == (old @jurors).get(badge)
    }
  }

  leaving = @free_to_leave().map(ticket => ticket.badge)
  move_jurors(edit @jurors, leaving, :released)
  leaving
}

fn Room.free_to_leave(self) -> List<Ticket> {
  if not @pending.is_empty() { return [] }
  if @open_courtrooms.is_empty() {
    return waiting_order.longest_waiting(@pool(), @waiting_count())
  }

  reserve = @reserve else return []
  pool = @pool()
  if pool.size <= reserve { return [] }
  returned = pool.filter(ticket => @has_been_on_panel(ticket.badge))
  waiting_order.longest_waiting(returned, min(pool.size - reserve, returned.size))
}

fn Room.has_been_on_panel(self, badge: Badge) -> Bool {
  @jurors.get(badge) is some(juror) and juror.has_been_on_panel
}
