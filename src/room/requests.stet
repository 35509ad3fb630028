// The list of pending requests, and whether there are enough jurors for each.
part of room

pub fn Room.request_panel(edit self, take request: Request) fails Refusal {
  claim succeeds == @open_courtrooms.has(request.courtroom)
  claim if succeeds { @pending == old @pending + [request] } else { identical(self, old self) }

  @check_open(request.courtroom)
  @pending.push(request)
}

// Withdraws all of a courtroom's pending requests, and returns them.
pub fn Room.cancel_requests(edit self, courtroom: Str) -> List<Request> fails Refusal {
  claim succeeds
    == (@open_courtrooms.has(courtroom)
      and (old @pending).any(request => request.courtroom == courtroom))
  claim if fails { identical(self, old self) }
  claim if succeeds { has_withdrawn(old self, self, courtroom, result) }

  @check_open(courtroom)
  canceled = withdraw(edit @pending, courtroom)
  if canceled.is_empty() { fail Refusal.nothing_to_cancel }
  canceled
}

fn withdraw(edit pending: List<Request>, courtroom: Str) -> List<Request> {
  withdrawn = pending.filter(request => request.courtroom == courtroom)
  pending.retain(request => request.courtroom != courtroom)
  withdrawn
}

// Drops the requests that can never be filled, so that nobody is kept waiting for them.
pub fn Room.turn_down_requests(edit self) -> List<Request> {
  // Each request is either kept or reported.
  claim result == (old @pending).filter(request => not (old self).could_fill(request))
  claim @pending == (old @pending).filter(request => (old self).could_fill(request))

  // Whatever panel might still be put together, it's too small for a request that's turned down.
  claim every panel: List<Badge> {
    every request in result {
      if @could_gather(panel, request) { panel.size < request.size }
    }
  }

  if @pending.is_empty() { return [] }
  proof largest_panel(self)
  largest = @largest_possible_panel()
  turned_down = @pending.filter(request => not @has_enough(request, :within_reach, largest))
  if not turned_down.is_empty() {
    @pending = @pending.filter(request => @has_enough(request, :within_reach, largest))
  }

  turned_down
}

// The largest panel that could still be sent today, if everybody who may yet arrive or come back
// did so.
fn Room.largest_possible_panel(self) -> Int {
  claim result == @summoned.keys().count(badge => @is_within_reach(badge))

  proof reach_adds_up(self)
  not_arrived = if @is_check_in_open { @summoned.size - @jurors.size } else { 0 }
  not_arrived + @jurors.count((_, juror) => juror.place.is_counted(:within_reach))
}

// The jurors to count for a request: those who could go now, or at any time today.
type Supply = in_room | within_reach

fn Place.is_counted(self, supply: Supply) -> Bool {
  match self {
    :waiting => true
    :in_courtroom(_) => supply is :within_reach
    :released | :excused | :seated(_) => false
  }
}

// Whether enough of a supply of `total` jurors suit this request.
fn Room.has_enough(self, request: Request, supply: Supply, total: Int) -> Bool {
  proved require total == @summoned.keys().count(badge => @is_among(supply, badge))
  claim if supply is :in_room { result == @can_fill_now(request) }
  claim if supply is :within_reach { result == @could_fill(request) }

  proof unseen_adds_up(self, request, supply)
  if request.size > total { return false }
  if not request.is_more { return true }
  seen = @seen.get(request.courtroom) else return true

  // This is asked of each pending request after each line, so it only counts if it has to.
  spare = total - request.size
  seen.size <= spare
    or seen.count(badge => @jurors.get(badge) is some(juror) and juror.place.is_counted(supply))
      <= spare
}
