// The assembly room: where each juror is, and which requests are pending. It uses no ports.
import ./waiting_order { Badge, Ticket, Time, is_ahead }

part room/terms, proofs/room

pub type Courtroom = Text
pub type PanelSize = Int where it >= 1

// A juror is in one place at a time, and stays in a courtroom until it returns, excuses or seats
// them.
pub type Place = waiting | in_courtroom(Courtroom) | released | excused | seated(Seating)

// A courtroom seats the jurors that it still has when it says `next`, and when it closes, by its
// own `done` or with the day.
pub type Seating = by_next | by_closing(Courtroom)

fn Place.words(self) -> Text {
  match self {
    :waiting => "is in the assembly room"
    :in_courtroom(courtroom) | :seated(:by_closing(courtroom)) => "is in {courtroom}"
    :released => "has been released"
    :excused => "has been excused"
    :seated(:by_next) => "has been seated"
  }
}

pub data Juror { checked_in: Time, place: Place = :waiting, has_been_on_panel: Bool = false }

pub data Request {
  courtroom: Courtroom,
  size: PanelSize,
  made: Time,
  is_more: Bool = false,  // it's only for jurors whom the courtroom's trial hasn't seen
}

// The jurors are in the order in which they were picked.
pub data Panel { request: Request, jurors: List<Badge> }

// How the jurors that a line names leave their courtroom.
pub table Departure | words: Str {
  returned          | "taken back"
  excused           | "excused"
}

pub type Refusal =
  | check_in_closed
  | courtroom_done
  | not_summoned(Badge)
  | already_checked_in(Badge)
  | not_in_this_courtroom(Badge, Departure)
  | listed_twice(Badge, Departure)
  | not_returned(Badge)
  | not_in_room(Badge, Place)
  | recalled_twice(Badge)
  | nothing_to_cancel
  | no_panel_yet

pub fn Refusal.message(self) -> Text {
  match self {
    :check_in_closed => "check-in has closed"
    :courtroom_done => "this courtroom is done for the day"
    :not_summoned(badge) => "badge {badge} isn't on the summons list"
    :already_checked_in(badge) => "badge {badge} has already checked in"
    :not_in_this_courtroom(badge, departure) =>
      "badge {badge} isn't in this courtroom, so nobody is {departure.words}"
    :listed_twice(badge, departure) =>
      "badge {badge} is listed twice, so nobody is {departure.words}"
    :not_returned(badge) => "badge {badge} wasn't returned by this trial, so nobody is recalled"
    :not_in_room(badge, place) => "badge {badge} {place.words()}, so nobody is recalled"
    :recalled_twice(badge) => "badge {badge} is listed twice, so nobody is recalled"
    :nothing_to_cancel => "this courtroom has no pending request"
    :no_panel_yet => "this trial has had no panel"
  }
}

pub type Room {
  pub readonly summoned: Set<Badge>,
  pub readonly jurors: Map<Badge, Juror> = Map(),  // those who have checked in
  pub readonly pending: List<Request> = [],        // oldest first
  pub readonly is_check_in_open: Bool = true,
  pub readonly open_courtrooms: Set<Courtroom>,  // those that may still ask for or return jurors

  // The jurors whom each courtroom's trial has seen. A trial that has had no panel isn't listed.
  pub readonly seen: Map<Courtroom, Set<Badge>> = Map(),

  // How many jurors to keep for later requests. If it's none, everybody is kept.
  pub readonly reserve: Size?,
}
  claim every badge, _ in @jurors { @summoned.has(badge) }
  claim every courtroom: Courtroom {
    every badge: Badge {
      if @has_seen(courtroom, badge) { @has_had_chance(badge) }
    }
  }

  // A courtroom has only jurors whom its trial has seen.
  claim every badge: Badge {
    if @place(badge) is some(:in_courtroom(courtroom)) { @has_seen(courtroom, badge) }
  }

  // No step loses a juror, or changes their check-in time.
  claim every method {
    every badge, juror in old @jurors { @jurors.get(badge)?.checked_in == juror.checked_in }
  }

  // A juror leaves a courtroom only for the room or by being excused or seated, and nobody is
  // called back from home.
  claim every method {
    every badge, juror in old @jurors {
      juror.place is :waiting
        or @jurors.get(badge)?.place == juror.place
        or (juror.place is :in_courtroom(_)
          and @place(badge) is some(:waiting | :excused | :seated(_)))
    }
  }

  // Only the step that sends a whole panel, in waiting order, or a recall puts anybody in a
  // courtroom.
  claim every method except [send_next_panel, recall] {
    every badge, juror in @jurors {
      if juror.place is :in_courtroom(_) { (old self).place(badge) == juror.place }
    }
  }

  // Each step that moves jurors claims just whom it moves.
  claim every method except [
    check_in,
    send_next_panel,
    return_jurors,
    recall,
    excuse,
    end_trial,
    close_courtroom,
    close_day,
    release_jurors,
  ] { identical(@jurors, old @jurors) }

  // Whichever step releases a juror, no request is pending, and they have either had their chance
  // or no courtroom is left to give them one.
  claim every method {
    every badge, juror in @jurors {
      if juror.place is :released and (old @jurors).get(badge)?.place != :released {
        @pending.is_empty() and (juror.has_been_on_panel or @open_courtrooms.is_empty())
      }
    }
  }

  // Only going to a courtroom counts as a chance.
  claim every method {
    every badge, juror in @jurors {
      if juror.has_been_on_panel and not (old self).has_had_chance(badge) {
        juror.place is :in_courtroom(_)
      }
    }
  }

  // Whoever is out of reach stays so, and so a request that can't be filled now never could be.
  claim every method {
    every badge: Badge {
      if @is_within_reach(badge) { (old self).is_within_reach(badge) }
    }
  }

  // The claims above rest on the pending requests, who has been seen and what's open. Only the
  // steps named here change those, and each of them claims just how.
  claim every method except [
    request_panel,
    cancel_requests,
    end_trial,
    close_courtroom,
    turn_down_requests,
    send_next_panel,
  ] { @pending == old @pending }

  claim every method except [send_next_panel, end_trial] { identical(@seen, old @seen) }

  claim every method except [close_courtroom, close_day] {
    identical(@open_courtrooms, old @open_courtrooms)
  }

  claim every method except [close_check_in, close_day] {
    @is_check_in_open == old @is_check_in_open
  }

  claim every method {
    identical(@summoned, old @summoned) and @reserve == old @reserve
  }

pub fn Room.new(
  take summoned: Set<Badge>,
  take courtrooms: Set<Courtroom>,
  reserve: Size?,
) -> Room {
  claim result.summoned == summoned and result.is_check_in_open and result.jurors.is_empty()
  claim result.open_courtrooms == courtrooms and result.pending.is_empty()
  claim result.reserve == reserve and result.seen.is_empty()

  Room { summoned, open_courtrooms: courtrooms, reserve }
}

fn Room.is_in(self, courtroom: Str, badge: Badge) -> Bool {
  @jurors.get(badge) is some(juror) and juror.place is :in_courtroom(name) and name == courtroom
}

pub fn Room.waiting_count(self) -> Int { @jurors.count((_, juror) => juror.place is :waiting) }

fn Room.pool(self) -> List<Ticket> {
  claim result.size == @waiting_count()
  claim result.all_distinct(ticket => ticket.badge)
  claim every ticket in result {
    @is_waiting(ticket.badge) and ticket == @ticket(ticket.badge)
  }

  claim every badge: Badge {
    if @is_waiting(badge) { result.has(@ticket(badge)) }
  }

  @jurors.filter_map((badge, juror) => {
    if juror.place is :waiting { Ticket { checked_in: juror.checked_in, badge } } else { none }
  })
}

// Those in the room whom this request would take.
fn Room.pool_for(self, request: Request) -> List<Ticket> {
  claim if @can_fill_now(request) { request.size <= result.size }
  claim result.all_distinct(ticket => ticket.badge)
  claim every ticket in result {
    @is_waiting(ticket.badge) and @suits(request, ticket.badge) and ticket == @ticket(ticket.badge)
  }

  claim every badge: Badge {
    if @is_waiting(badge) and @suits(request, badge) { result.has(@ticket(badge)) }
  }

  proof pool_is_enough(self, request)
  if request.is_more and @seen.get(request.courtroom) is some(seen) {
    return @pool().filter(ticket => not seen.has(ticket.badge))
  }

  @pool()
}

// The jurors to count for a request: those who could go now, or at any time today.
type Supply = in_room | within_reach

fn Place.is_counted(self, supply: Supply) -> Bool {
  match self {
    :waiting => true
    :in_courtroom(_) => supply is :within_reach
    :released | :excused | :seated(_) => false
  }
}

// Whether enough of a supply of `total` jurors suit this request.
fn Room.has_enough(self, request: Request, supply: Supply, total: Int) -> Bool {
  proved require total == @summoned.keys().count(badge => @is_among(supply, badge))
  claim if supply is :in_room { result == @can_fill_now(request) }
  claim if supply is :within_reach { result == @could_fill(request) }

  proof unseen_adds_up(self, request, supply)
  if request.size > total { return false }
  if not request.is_more { return true }
  seen = @seen.get(request.courtroom) else return true

  // This is asked of each pending request after each line, so it only counts if it has to.
  spare = total - request.size
  seen.size <= spare
    or seen.count(badge => @jurors.get(badge) is some(juror) and juror.place.is_counted(supply))
      <= spare
}

pub fn Room.check_in(edit self, badge: Badge, now: Time) fails Refusal {
  claim succeeds == (@is_check_in_open and @summoned.has(badge) and not (old @jurors).has(badge))
  claim if succeeds { @jurors.get(badge) == Juror { checked_in: now } }
  claim if succeeds { @waiting_count() == (old self).waiting_count() + 1 }
  claim every other: Badge {
    other == badge or @jurors.get(other) == (old @jurors).get(other)
  }

  claim if fails { identical(self, old self) }

  if not @is_check_in_open { fail Refusal.check_in_closed }
  if not @summoned.has(badge) { fail Refusal.not_summoned(badge) }
  if @jurors.has(badge) { fail Refusal.already_checked_in(badge) }
  @jurors[badge] = Juror { checked_in: now }
}

pub fn Room.close_check_in(edit self) fails Refusal {
  claim succeeds == old @is_check_in_open
  claim not @is_check_in_open
  claim if fails { identical(self, old self) }

  if not @is_check_in_open { fail Refusal.check_in_closed }
  @is_check_in_open = false
}

fn Room.check_open(self, courtroom: Str) {
  if not @open_courtrooms.has(courtroom) { fail Refusal.courtroom_done }
}

pub fn Room.request_panel(edit self, take request: Request) fails Refusal {
  claim succeeds == @open_courtrooms.has(request.courtroom)
  claim if succeeds { @pending == old @pending + [request] } else { identical(self, old self) }

  @check_open(request.courtroom)
  @pending.push(request)
}

// Withdraws all of a courtroom's pending requests, and returns them.
pub fn Room.cancel_requests(edit self, courtroom: Str) -> List<Request> fails Refusal {
  claim succeeds
    == (@open_courtrooms.has(courtroom)
      and (old @pending).any(request => request.courtroom == courtroom))
  claim if fails { identical(self, old self) }
  claim if succeeds { has_withdrawn(old self, self, courtroom, result) }

  @check_open(courtroom)
  canceled = withdraw(edit @pending, courtroom)
  if canceled.is_empty() { fail Refusal.nothing_to_cancel }
  canceled
}

// Seats the jurors that the courtroom still has, and begins its next trial. Returns the requests
// that this withdraws, and the jury in waiting order.
pub fn Room.end_trial(edit self, courtroom: Str) -> (List<Request>, List<Badge>) fails Refusal {
  claim succeeds == (@open_courtrooms.has(courtroom) and (old @seen).has(courtroom))
  claim if fails { identical(self, old self) }
  claim if succeeds { has_withdrawn(old self, self, courtroom, result.0) }

  // The jury is just those whom the courtroom had. Nobody else moves.
  claim if succeeds {
    every badge: Badge {
      result.1.has(badge) == ((old self).place(badge) == :in_courtroom(courtroom))
        and if result.1.has(badge) {
          @place(badge) == :seated(:by_next)
        } else {
          @jurors.get(badge) == (old @jurors).get(badge)
        }
    }
  }

  // The new trial has seen nobody, and other courtrooms' trials go on.
  claim if succeeds {
    every name: Courtroom {
      if name == courtroom {
        not @seen.has(name)
      } else {
        identical(@seen.get(name), (old @seen).get(name))
      }
    }
  }

  @check_open(courtroom)
  if not @seen.has(courtroom) { fail Refusal.no_panel_yet }
  held = @held_by(courtroom)
  jury = waiting_order.longest_waiting(held, held.size).map(ticket => ticket.badge)
  _ = @seen.swap_remove(courtroom)
  move_jurors(edit @jurors, jury, :seated(:by_next))
  (withdraw(edit @pending, courtroom), jury)
}

fn Room.held_by(self, courtroom: Str) -> List<Ticket> {
  claim result.all_distinct(ticket => ticket.badge)
  claim every ticket in result { @place(ticket.badge) == :in_courtroom(courtroom) }
  claim every badge: Badge {
    if @place(badge) == :in_courtroom(courtroom) { result.has(@ticket(badge)) }
  }

  @jurors.filter_map((badge, juror) => {
    if juror.place is :in_courtroom(name) and name == courtroom {
      Ticket { checked_in: juror.checked_in, badge }
    } else {
      none
    }
  })
}

// The courtroom needs nobody else today, and seats the jurors that it still has. Returns the
// requests that this withdraws.
pub fn Room.close_courtroom(edit self, courtroom: Str) -> List<Request> fails Refusal {
  claim succeeds == (old @open_courtrooms).has(courtroom)
  claim if fails { identical(self, old self) }
  claim if succeeds { has_withdrawn(old self, self, courtroom, result) }

  // This courtroom closes, and no other.
  claim every name: Courtroom {
    @open_courtrooms.has(name) == ((old @open_courtrooms).has(name) and name != courtroom)
  }

  // It seats just those whom it had. Nobody else moves.
  claim if succeeds {
    every badge: Badge {
      if (old self).place(badge) == :in_courtroom(courtroom) {
        @place(badge) == :seated(:by_closing(courtroom))
      } else {
        @jurors.get(badge) == (old @jurors).get(badge)
      }
    }
  }

  @check_open(courtroom)
  @open_courtrooms.swap_remove(courtroom)

  // A trial that has had no panel has nobody to look for.
  if @seen.has(courtroom) {
    for _, edit juror in @jurors {
      if juror.place is :in_courtroom(name) and name == courtroom {
        juror.place = :seated(:by_closing(name))
      }
    }
  }

  withdraw(edit @pending, courtroom)
}

fn withdraw(edit pending: List<Request>, courtroom: Str) -> List<Request> {
  withdrawn = pending.filter(request => request.courtroom == courtroom)
  pending.retain(request => request.courtroom != courtroom)
  withdrawn
}

// Nobody else can arrive, be asked for or come back.
pub fn Room.close_day(edit self) {
  claim not @is_check_in_open and @open_courtrooms.is_empty()

  // Each courtroom seats just those whom it had. Nobody else moves.
  claim every badge: Badge {
    if (old self).place(badge) is some(:in_courtroom(courtroom)) {
      @place(badge) == :seated(:by_closing(courtroom))
    } else {
      @jurors.get(badge) == (old @jurors).get(badge)
    }
  }

  @is_check_in_open = false
  @open_courtrooms = Set()
  for _, edit juror in @jurors {
    if juror.place is :in_courtroom(courtroom) { juror.place = :seated(:by_closing(courtroom)) }
  }
}

// The largest panel that could still be sent today, if everybody who may yet arrive or come back
// did so.
fn Room.largest_possible_panel(self) -> Int {
  claim result == @summoned.keys().count(badge => @is_within_reach(badge))

  proof reach_adds_up(self)
  not_arrived = if @is_check_in_open { @summoned.size - @jurors.size } else { 0 }
  not_arrived + @jurors.count((_, juror) => juror.place.is_counted(:within_reach))
}

// Drops the requests that can never be filled, so that nobody is kept waiting for them.
pub fn Room.turn_down_requests(edit self) -> List<Request> {
  // Each request is either kept or reported.
  claim result == (old @pending).filter(request => not (old self).could_fill(request))
  claim @pending == (old @pending).filter(request => (old self).could_fill(request))

  // Whatever panel might still be put together, it's too small for a request that's turned down.
  claim every panel: List<Badge> {
    every request in result {
      if @could_gather(panel, request) { panel.size < request.size }
    }
  }

  if @pending.is_empty() { return [] }
  proof largest_panel(self)
  largest = @largest_possible_panel()
  turned_down = @pending.filter(request => not @has_enough(request, :within_reach, largest))
  if not turned_down.is_empty() {
    @pending = @pending.filter(request => @has_enough(request, :within_reach, largest))
  }

  turned_down
}

// Fills the oldest request that the room has enough jurors for.
pub fn Room.send_next_panel(edit self) -> Panel? {
  // A panel is sent whenever one can be, and otherwise nobody moves.
  claim (result is none) == (old @pending).all(request => not (old self).can_fill_now(request))
  claim if result is none { identical(self, old self) }

  // The oldest request that fits leaves the list, and no other.
  claim if result is some(panel) {
    (old @pending).find_where(request => (old self).can_fill_now(request)) is some(at)
      and panel.request == (old @pending)[at]
      and @pending == (old @pending).without(at)
  }

  // It's sent whole.
  claim if result is some(panel) {
    @waiting_count() == (old self).waiting_count() - panel.request.size
      and panel.jurors.size == panel.request.size
      and panel.jurors.all_distinct(badge => badge)
  }

  // Its jurors were in the room, and so on no other panel. Nobody else moves.
  claim if result is some(panel) {
    every badge: Badge {
      if panel.jurors.has(badge) {
        (old self).is_waiting(badge)
          and @jurors.get(badge)?.place == :in_courtroom(panel.request.courtroom)
      } else {
        @jurors.get(badge) == (old @jurors).get(badge)
      }
    }
  }

  // A `more` takes nobody whom its trial has seen.
  claim if result is some(panel) {
    every badge in panel.jurors { (old self).suits(panel.request, badge) }
  }

  // That trial has now had a panel and seen its jurors, and no other has changed.
  claim if result is some(panel) {
    every courtroom: Courtroom {
      @seen.has(courtroom) == ((old @seen).has(courtroom) or courtroom == panel.request.courtroom)
        and every badge: Badge {
          @has_seen(courtroom, badge)
            == ((old self).has_seen(courtroom, badge)
              or (courtroom == panel.request.courtroom and panel.jurors.has(badge)))
        }
    }
  }

  // Nobody who is left had waited longer, unless the request wouldn't take them.
  claim if result is some(panel) {
    every sent in panel.jurors {
      every left: Badge {
        if @is_waiting(left) and (old self).suits(panel.request, left) {
          is_ahead(@ticket(sent), @ticket(left))
        }
      }
    }
  }

  // Its list is in waiting order.
  claim if result is some(panel) {
    every i in 1..panel.jurors.size {
      is_ahead(@ticket(panel.jurors[i - 1]), @ticket(panel.jurors[i]))
    }
  }

  if @pending.is_empty() { return none }
  proof waiting_adds_up(self)
  available = @waiting_count()
  at = try @pending.find_where(request => @has_enough(request, :in_room, available))
  pool = @pool_for(@pending[at])
  request = @pending.remove(at)
  picked = waiting_order.longest_waiting(pool, request.size).map(ticket => ticket.badge)
  prove every sent in picked {
    every other in pool { picked.has(other.badge) or is_ahead(@ticket(sent), other) }
  }

  @seen.get_or_insert(request.courtroom, Set()).extend(picked)
  move_jurors(edit @jurors, picked, :in_courtroom(request.courtroom))
  prove every badge: Badge { @ticket(badge) == (old self).ticket(badge) }
  prove every left: Badge {
    if @is_waiting(left) and (old self).suits(request, left) {
      pool.has(@ticket(left)) and not picked.has(left)
    }
  }

  Panel { request, jurors: picked }
}

// Returns to the room jurors that a courtroom didn't seat: all of them, or none if the list has a
// mistake.
pub fn Room.return_jurors(edit self, courtroom: Str, badges: [Badge]) fails Refusal {
  claim succeeds == (old self).may_depart(courtroom, badges)
  claim if fails { identical(self, old self) }
  claim if succeeds { @waiting_count() == (old self).waiting_count() + badges.size }
  claim if succeeds {
    every badge: Badge {
      if badges.has(badge) {
        @is_waiting(badge)
      } else {
        @jurors.get(badge) == (old @jurors).get(badge)
      }
    }
  }

  @check_departure(courtroom, badges, :returned)
  move_jurors(edit @jurors, badges, :waiting)
}

// Sends jurors home from a courtroom for good: all of them, or none if the list has a mistake.
pub fn Room.excuse(edit self, courtroom: Str, badges: [Badge]) fails Refusal {
  claim succeeds == (old self).may_depart(courtroom, badges)
  claim if fails { identical(self, old self) }
  claim if succeeds {
    every badge: Badge {
      if badges.has(badge) {
        @place(badge) == :excused
      } else {
        @jurors.get(badge) == (old @jurors).get(badge)
      }
    }
  }

  @check_departure(courtroom, badges, :excused)
  move_jurors(edit @jurors, badges, :excused)
}

fn Room.check_departure(self, courtroom: Str, badges: [Badge], departure: Departure) {
  claim succeeds == @may_depart(courtroom, badges)

  @check_open(courtroom)
  for at, badge in badges {
    if not @is_in(courtroom, badge) { fail Refusal.not_in_this_courtroom(badge, departure) }
    if badges[..at].has(badge) { fail Refusal.listed_twice(badge, departure) }
  }
}

// Gives a courtroom back jurors that its trial has returned: all of them, or none if the list has a
// mistake. They have to be in the room, so that no other courtroom loses a juror.
pub fn Room.recall(edit self, courtroom: Str, badges: [Badge]) fails Refusal {
  claim succeeds
    == (@open_courtrooms.has(courtroom)
      and badges.all_distinct(badge => badge)
      and every badge in badges { @has_seen(courtroom, badge) and (old self).is_waiting(badge) })
  claim if fails { identical(self, old self) }
  claim if succeeds {
    every badge: Badge {
      if badges.has(badge) {
        @place(badge) == :in_courtroom(courtroom)
      } else {
        @jurors.get(badge) == (old @jurors).get(badge)
      }
    }
  }

  @check_open(courtroom)
  for at, badge in badges {
    // Whoever was on one of this trial's panels can only have got to the room by its `return`.
    is_seen = @seen.get(courtroom) is some(seen) and seen.has(badge)
    if not is_seen { fail Refusal.not_returned(badge) }
    juror = @jurors.get(badge) else panic("a trial only sees jurors who have checked in")
    if juror.place is not :waiting { fail Refusal.not_in_room(badge, juror.place) }
    if badges[..at].has(badge) { fail Refusal.recalled_twice(badge) }
  }

  move_jurors(edit @jurors, badges, :in_courtroom(courtroom))
}

fn Room.has_been_on_panel(self, badge: Badge) -> Bool {
  @jurors.get(badge) is some(juror) and juror.has_been_on_panel
}

// Sends home the jurors who aren't needed, the longest-waiting first, and returns their badges.
pub fn Room.release_jurors(edit self) -> List<Badge> {
  // Nobody leaves while a courtroom is waiting for a panel.
  claim @pending.is_empty() or result.is_empty()

  // Nobody who has yet to be on a panel leaves while any courtroom could still ask for them.
  claim every badge in result {
    (old self).has_had_chance(badge) or @open_courtrooms.is_empty()
  }

  // Nobody is kept once no request can come.
  claim if @pending.is_empty() and @open_courtrooms.is_empty() {
    every badge: Badge { not @is_waiting(badge) }
  }

  // While a courtroom is open, jurors leave only under a reserve, and at least that many stay.
  claim if not @open_courtrooms.is_empty() and not result.is_empty() {
    @reserve is some(reserve) and (old self).waiting_count() - result.size >= reserve
  }

  // Only those who are named leave, and they were in the room.
  claim @waiting_count() == (old self).waiting_count() - result.size
  claim result.all_distinct(badge => badge)
  claim if result.is_empty() { identical(self, old self) }
  claim every badge: Badge {
    if result.has(badge) {
      (old self).is_waiting(badge) and @jurors.get(badge)?.place == :released
    } else {
      @jurors.get(badge) == (old @jurors).get(badge)
    }
  }

  leaving = @free_to_leave().map(ticket => ticket.badge)
  move_jurors(edit @jurors, leaving, :released)
  leaving
}

fn Room.free_to_leave(self) -> List<Ticket> {
  if not @pending.is_empty() { return [] }
  if @open_courtrooms.is_empty() {
    return waiting_order.longest_waiting(@pool(), @waiting_count())
  }

  reserve = @reserve else return []
  pool = @pool()
  if pool.size <= reserve { return [] }
  returned = pool.filter(ticket => @has_been_on_panel(ticket.badge))
  waiting_order.longest_waiting(returned, min(pool.size - reserve, returned.size))
}

fn move_jurors(edit jurors: Map<Badge, Juror>, badges: [Badge], to: Place) {
  proved require every badge in badges { jurors.has(badge) }

  claim every badge: Badge {
    jurors.get(badge) == (old jurors).get(badge)
      .map(juror => if badges.has(badge) { moved(juror, to) } else { juror })
  }

  claim if all_pass_the_door(badges, old jurors, to) {
    count_waiting(jurors)
      == count_waiting(old jurors) + if to is :waiting { badges.size } else { -badges.size }
  }

  for at, moving in badges {
    invariant if all_pass_the_door(badges, old jurors, to) {
      count_waiting(jurors) == count_waiting(old jurors) + if to is :waiting { at } else { -at }
    }

    invariant every badge: Badge {
      jurors.get(badge) == (old jurors).get(badge)
        .map(juror => if badges[..at].has(badge) { moved(juror, to) } else { juror })
    }

    edit juror = jurors.get(moving) else panic("only a juror who has checked in is moved")
    juror.place = to
    if to is :in_courtroom(_) { juror.has_been_on_panel = true }
  }
}
