// The clerk carries out each line, and all that follows from it, in the room. It uses no ports, so
// that its claims can compare the room before and after a line with the notices about it.
import ./request_order { go_oldest_first, is_on_any, passed_over }
import ./room { Courtroom, Panel, PanelSize, Place, Refusal, Request, Room, all_but }
import ./waiting_order { Badge, Time, is_ahead }

pub type Event =
  | check_in(Badge)
  | close_check_in
  | request(Courtroom, PanelSize)
  | more(Courtroom, PanelSize)
  | cancel(Courtroom)
  | return_jurors(Courtroom, List<Badge>)
  | recall(Courtroom, List<Badge>)
  | excuse(Courtroom, List<Badge>)
  | next_trial(Courtroom)
  | close_courtroom(Courtroom)
  | close_day

pub type Notice =
  | checked_in(Badge)
  | check_in_closed
  | requested(Request)
  | withdrawn(Request)
  | turned_down(Request)
  | sent(Panel)
  | returned(Courtroom, List<Badge>)
  | recalled(Courtroom, List<Badge>)
  | excused(Courtroom, List<Badge>)
  | seated(Courtroom, List<Badge>)
  | courtroom_done(Courtroom)
  | released(List<Badge>)
  | day_closed

pub type Clerk { room: Room }
  // No line leaves a request pending that the room could fill, or one that it never could.
  claim every request in @room.pending { not @room.can_fill_now(request) }
  claim every request in @room.pending { @room.could_fill(request) }

  // The reserve and the summons list are the ones that the day began with.
  claim every method { @room.reserve == (old @room).reserve }
  claim every method { identical(@room.summoned, (old @room).summoned) }

  // A courtroom that has closed has no request and no juror, and nobody is kept for it.
  claim is_asked_by_open_courtrooms(@room)
  claim every badge: Badge {
    if @room.place(badge) is some(:in_courtroom(courtroom)) { @room.open_courtrooms.has(courtroom) }
  }

  claim if @room.open_courtrooms.is_empty() {
    every badge: Badge { not @room.is_waiting(badge) }
  }

pub fn Clerk.new(
  take summoned: Set<Badge>,
  take courtrooms: Set<Courtroom>,
  reserve: Size?,
) -> Clerk {
  claim result.room == Room.new(summoned, courtrooms, reserve)

  Clerk { room: Room.new(summoned, courtrooms, reserve) }
}

// Returns what happened, in order. An event that's refused changes nothing.
pub fn Clerk.handle(edit self, now: Time, event: Event) -> List<Notice> fails Refusal {
  claim succeeds == is_valid(old @room, event)
  claim if fails { identical(self, old self) }

  // A courtroom closes only at its own word or the day's, and so does check-in.
  claim if succeeds { closes_just(event, old @room, @room) }

  // The panels in the notices are the ones that were taken: whole, and from the room.
  claim if succeeds {
    every panel in panels_in(result) {
      is_whole(panel) and every badge in panel.jurors {
        is_ready(old @room, event, badge)
          and @room.place(badge) == :in_courtroom(panel.request.courtroom)
      }
    }
  }

  // Those who are said to go home were in the room, and have gone.
  claim if succeeds {
    every badge in released_in(result) {
      is_ready(old @room, event, badge) and @room.place(badge) == :released
    }
  }

  // Those who are said to be recalled are just the ones whom the line names.
  claim if succeeds { recalled_in(result) == recalled_by(event) }

  // Those who are said to be excused, or seated by `next`, are just the ones who were.
  claim if succeeds {
    every badge: Badge {
      excused_in(result).has(badge) == is_newly(:excused, badge, old @room, @room)
        and seated_in(result).has(badge) == is_newly(:seated(:by_next), badge, old @room, @room)
    }
  }

  // Once a juror is excused or seated, they stay so, and are on no other panel.
  claim if succeeds {
    every badge: Badge {
      if (old @room).place(badge) is some(:excused | :seated(_)) {
        @room.place(badge) == (old @room).place(badge) and not is_on_any(panels_in(result), badge)
      }
    }
  }

  // `more` never brings a juror whom its trial has seen. Nor do two panels of one line share one.
  claim if succeeds {
    every panel in panels_in(result) {
      if panel.request.is_more {
        every badge in panel.jurors { not (old @room).has_seen(panel.request.courtroom, badge) }
      }
    }
  }

  claim if succeeds { share_nobody(panels_in(result)) }

  // A trial has seen just those who were sent on its panels, and only its own `next` ends it.
  claim if succeeds {
    every courtroom: Courtroom {
      @room.seen.has(courtroom)
          == (((old @room).seen.has(courtroom) and event != :next_trial(courtroom))
            or goes_to(panels_in(result), courtroom))
        and every badge: Badge {
          @room.has_seen(courtroom, badge)
            == (((old @room).has_seen(courtroom, badge) and event != :next_trial(courtroom))
              or takes_to(panels_in(result), courtroom, badge))
        }
    }
  }

  // A recall takes back every juror that it names. Each was in the room, and so on no other panel,
  // and had been returned by this trial.
  claim if succeeds and event is :recall(courtroom, badges) {
    every badge in badges {
      (old @room).is_waiting(badge)
        and has_returned(old @room, courtroom, badge)
        and @room.place(badge) == :in_courtroom(courtroom)
    }
  }

  // A juror counts as returned by a trial only from its own `return`, and no longer than it lasts.
  claim if succeeds {
    every courtroom: Courtroom {
      every badge: Badge {
        if has_returned(@room, courtroom, badge) {
          (event is :return_jurors(from, badges) and from == courtroom and badges.has(badge))
            or (has_returned(old @room, courtroom, badge) and event != :next_trial(courtroom))
        }
      }
    }
  }

  // No courtroom loses a juror but by its own line, and it seats those whom it has when it closes.
  claim if succeeds {
    every badge: Badge {
      if (old @room).place(badge) is some(:in_courtroom(courtroom)) {
        if is_closing(event, courtroom) {
          @room.place(badge) == :seated(:by_closing(courtroom))
        } else {
          @room.place(badge) == :in_courtroom(courtroom) or is_letting_go(event, courtroom)
        }
      }
    }
  }

  // A recall fills no request.
  claim if succeeds and event is :recall(_, _) { panels_in(result).is_empty() }

  // Nobody else leaves the room, or moves at all, unless the line itself moves them.
  claim if succeeds {
    every badge: Badge {
      is_on_any(panels_in(result), badge)
        or released_in(result).has(badge)
        or @room.place(badge) == place_after(old @room, event, badge)
    }
  }

  // A juror's time is that of the line that checked them in, and no other line changes it.
  claim if succeeds {
    every badge: Badge {
      @room.ticket(badge).checked_in
        == if event == :check_in(badge) { now } else { (old @room).ticket(badge).checked_in }
    }
  }

  // Each panel's jurors are ahead of a later panel's, but for any that its `more` passed over.
  claim if succeeds { are_in_order(panels_in(result), old @room, @room) }

  // They're also ahead of everybody who was in the room and wasn't sent, with the same exception.
  claim if succeeds {
    every left: Badge {
      if @room.is_waiting(left) or released_in(result).has(left) {
        are_ahead_of(panels_in(result), left, old @room, @room)
      }
    }
  }

  // Nobody is released while a request is pending, or while they're owed a chance to serve.
  claim if succeeds {
    every badge in released_in(result) {
      @room.pending.is_empty()
        and ((old @room).has_had_chance(badge) or @room.open_courtrooms.is_empty())
    }
  }

  // Only a panel counts as that chance.
  claim if succeeds {
    every badge: Badge {
      if @room.has_had_chance(badge) {
        (old @room).has_had_chance(badge) or is_on_any(panels_in(result), badge)
      }
    }
  }

  // While a courtroom is open, jurors go home only under a reserve, and at least that many stay.
  claim if succeeds
      and not @room.open_courtrooms.is_empty()
      and not released_in(result).is_empty() {
    (old @room).reserve is some(reserve) and @room.waiting_count() >= reserve
  }

  // Each request is still pending, or has one notice that says what became of it.
  claim if succeeds {
    every request: Request {
      (old @room).pending.count_of(request) + Int(asks_for(event, now, request))
        == @room.pending.count_of(request)
          + panels_in(result).count(panel => panel.request == request)
          + turned_down_in(result).count_of(request)
          + withdrawn_in(result).count_of(request)
    }
  }

  // Of the requests that fit, the oldest goes first.
  claim if succeeds {
    go_oldest_first(
      panels_in(result),
      requests_after(event, now, old @room),
      ready_jurors(old @room, event),
      old @room,
    )
  }

  // The others keep their order, so that holds for later lines too.
  claim if succeeds {
    @room.pending == all_but(
      passed_over(requests_after(event, now, old @room), panels_in(result)),
      turned_down_in(result),
    )
  }

  // Only its own courtroom withdraws a request.
  claim if succeeds { withdrawn_in(result) == withdrawn_by(event, old @room) }

  // A request that's turned down couldn't be filled, even with those whom this line releases.
  claim if succeeds {
    every request in turned_down_in(result) {
      request.size > @room.summoned.keys().count(
        badge => (@room.is_within_reach(badge) or released_in(result).has(badge))
          and @room.suits(request, badge)
      )
    }
  }

  var notices = apply(edit @room, now, event)
  spec accepted = @room
  proof if event is :recall(_, _) | :close_day { no_easier_to_fill(old @room, accepted) }
  panels = send_panels(edit @room)
  prove if event is :recall(_, _) | :close_day { panels.is_empty() }

  // Only `next` changes who had been seen, and it leaves its courtroom no request.
  proof request_order.same_order(
    panels,
    accepted.pending,
    waiting_jurors(accepted),
    accepted,
    old @room,
  )

  prove every badge: Badge {
    if @room.place(badge) is some(:in_courtroom(courtroom)) { @room.open_courtrooms.has(courtroom) }
  }

  prove if event is :close_day { @room.has_all_in_reach() }
  turned_down = @room.turn_down_requests()
  prove if event is :close_day { @room.pending.is_empty() }
  prove every request in @room.pending { @room.open_courtrooms.has(request.courtroom) }
  prove if @room.open_courtrooms.is_empty() { @room.pending.is_empty() }
  spec before_release = @room
  leaving = @room.release_jurors()
  prove every badge: Badge {
    before_release.is_within_reach(badge) == (@room.is_within_reach(badge) or leaving.has(badge))
  }

  prove every request in turned_down { not before_release.could_fill(request) }
  notices.append(follow_up_notices(panels, turned_down, leaving))
  prove panels_in(notices) == panels
  prove released_in(notices) == leaving
  prove turned_down_in(notices) == turned_down
  notices
}

fn follow_up_notices(panels: [Panel], turned_down: [Request], leaving: [Badge]) -> List<Notice> {
  claim panels_in(result) == panels
  claim released_in(result) == leaving
  claim turned_down_in(result) == turned_down
  claim withdrawn_in(result).is_empty() and recalled_in(result).is_empty()
  claim excused_in(result).is_empty() and seated_in(result).is_empty()

  var notices = panels.map(panel => Notice.sent(panel))
  notices.append(turned_down.map(request => :turned_down(request)))
  if not leaving.is_empty() { notices.push(:released(leaving)) }
  notices
}

spec fn panels_in(notices: [Notice]) -> [Panel] {
  notices.flat_map(notice => if notice is :sent(panel) { [panel] } else { [] })
}

spec fn released_in(notices: [Notice]) -> [Badge] {
  notices.flat_map(notice => if notice is :released(badges) { badges } else { [] })
}

spec fn recalled_in(notices: [Notice]) -> [Badge] {
  notices.flat_map(notice => if notice is :recalled(_, badges) { badges } else { [] })
}

spec fn excused_in(notices: [Notice]) -> [Badge] {
  notices.flat_map(notice => if notice is :excused(_, badges) { badges } else { [] })
}

spec fn seated_in(notices: [Notice]) -> [Badge] {
  notices.flat_map(notice => if notice is :seated(_, jury) { jury } else { [] })
}

spec fn turned_down_in(notices: [Notice]) -> [Request] {
  notices.flat_map(notice => if notice is :turned_down(request) { [request] } else { [] })
}

spec fn withdrawn_in(notices: [Notice]) -> [Request] {
  notices.flat_map(notice => if notice is :withdrawn(request) { [request] } else { [] })
}

spec fn is_asked_by_open_courtrooms(room: Room) -> Bool {
  every request in room.pending { room.open_courtrooms.has(request.courtroom) }
}

spec fn asks_for(event: Event, now: Time, request: Request) -> Bool {
  request.made == now
    and event
      == if request.is_more {
        Event.more(request.courtroom, request.size)
      } else {
        Event.request(request.courtroom, request.size)
      }
}

spec fn withdrawn_by(event: Event, before: Room) -> [Request] {
  match event {
    :cancel(courtroom) | :next_trial(courtroom) | :close_courtroom(courtroom) =>
      before.pending.filter(request => request.courtroom == courtroom)
    else => []
  }
}

spec fn recalled_by(event: Event) -> [Badge] {
  if event is :recall(_, badges) { badges } else { [] }
}

spec fn is_letting_go(event: Event, courtroom: Courtroom) -> Bool {
  event is :return_jurors(from, _) | :excuse(from, _) | :next_trial(from) and from == courtroom
}

spec fn is_closing(event: Event, courtroom: Courtroom) -> Bool {
  event == :close_courtroom(courtroom) or event == :close_day
}

// The pending requests once the event has been accepted, before anything follows. A new one is
// last.
spec fn requests_after(event: Event, now: Time, before: Room) -> [Request] {
  match event {
    :request(courtroom, size) => before.pending + [Request { courtroom, size, made: now }]
    :more(courtroom, size) =>
      before.pending + [Request { courtroom, size, made: now, is_more: true }]
    :cancel(courtroom) | :next_trial(courtroom) | :close_courtroom(courtroom) =>
      before.pending.filter(request => request.courtroom != courtroom)
    else => before.pending
  }
}

spec fn waiting_jurors(room: Room) -> [Badge] {
  room.summoned.keys().filter(badge => room.is_waiting(badge))
}

spec fn ready_jurors(before: Room, event: Event) -> [Badge] {
  before.summoned.keys().filter(badge => is_ready(before, event, badge))
}

// Whether this juror is in the room once the event has been accepted, before anything follows.
spec fn is_ready(before: Room, event: Event, badge: Badge) -> Bool {
  (before.is_waiting(badge) and not recalled_by(event).has(badge))
    or event == :check_in(badge)
    or (event is :return_jurors(_, badges) and badges.has(badge))
}

// Where this juror is once the event has been accepted, before anything follows.
spec fn place_after(before: Room, event: Event, badge: Badge) -> Place? {
  if is_ready(before, event, badge) { return :waiting }
  if event is :recall(courtroom, badges) and badges.has(badge) { return :in_courtroom(courtroom) }
  if event is :excuse(_, badges) and badges.has(badge) { return :excused }
  if before.place(badge) is some(:in_courtroom(courtroom)) {
    if event == :next_trial(courtroom) { return :seated(:by_next) }
    if is_closing(event, courtroom) { return :seated(:by_closing(courtroom)) }
  }

  before.place(badge)
}

// The room keeps no list of returns. They're those whom the trial has seen, and has neither kept,
// seated nor excused.
spec fn has_returned(room: Room, courtroom: Courtroom, badge: Badge) -> Bool {
  room.has_seen(courtroom, badge)
    and room.place(badge) != :in_courtroom(courtroom)
    and room.place(badge) != :seated(:by_closing(courtroom))
    and room.place(badge) != :excused
}

spec fn is_newly(place: Place, badge: Badge, before: Room, after: Room) -> Bool {
  after.place(badge) == place and before.place(badge) != place
}

spec fn is_whole(panel: Panel) -> Bool {
  panel.jurors.size == panel.request.size and panel.jurors.all_distinct(badge => badge)
}

spec fn goes_to(panels: [Panel], courtroom: Courtroom) -> Bool {
  any panel in panels { panel.request.courtroom == courtroom }
}

spec fn takes_to(panels: [Panel], courtroom: Courtroom, badge: Badge) -> Bool {
  any panel in panels {
    panel.request.courtroom == courtroom and panel.jurors.has(badge)
  }
}

spec fn share_nobody(panels: [Panel]) -> Bool {
  every at, panel in panels {
    every badge in panel.jurors { not is_on_any(panels[..at], badge) }
  }
}

// Only a `more` passes a juror over, and only if its trial had seen them before these panels.
spec fn are_ahead_of(panels: [Panel], other: Badge, before: Room, after: Room) -> Bool {
  every panel in panels {
    (panel.request.is_more and before.has_seen(panel.request.courtroom, other))
      or every sent in panel.jurors { is_ahead(after.ticket(sent), after.ticket(other)) }
  }
}

spec fn are_in_order(panels: [Panel], before: Room, after: Room) -> Bool {
  every at, panel in panels {
    every later in panel.jurors { are_ahead_of(panels[..at], later, before, after) }
  }
}

spec fn is_valid(room: Room, event: Event) -> Bool {
  match event {
    :check_in(badge) =>
      room.is_check_in_open and room.summoned.has(badge) and not room.jurors.has(badge)
    :close_check_in => room.is_check_in_open
    :request(courtroom, _) | :more(courtroom, _) | :close_courtroom(courtroom) =>
      room.open_courtrooms.has(courtroom)
    :cancel(courtroom) => room.open_courtrooms.has(courtroom)
      and room.pending.any(request => request.courtroom == courtroom)
    :return_jurors(courtroom, badges) | :excuse(courtroom, badges) => room.open_courtrooms.has(
      courtroom
    )
      and badges.all_distinct(badge => badge)
      and badges.all(badge => room.place(badge) == :in_courtroom(courtroom))
    :recall(courtroom, badges) => room.open_courtrooms.has(courtroom)
      and badges.all_distinct(badge => badge)
      and badges.all(badge => room.has_seen(courtroom, badge) and room.is_waiting(badge))
    :next_trial(courtroom) => room.open_courtrooms.has(courtroom) and room.seen.has(courtroom)
    :close_day => true
  }
}

spec fn closes_just(event: Event, before: Room, after: Room) -> Bool {
  after.is_check_in_open == (before.is_check_in_open and event is not :close_check_in | :close_day)
    and every name: Courtroom {
      after.open_courtrooms.has(name)
        == (before.open_courtrooms.has(name) and not is_closing(event, name))
    }
}

// Sends panels until the room can fill no more.
fn send_panels(edit room: Room) -> List<Panel> {
  claim every request in room.pending { not room.can_fill_now(request) }
  claim identical(room.open_courtrooms, (old room).open_courtrooms)
    and room.is_check_in_open == (old room).is_check_in_open
  claim if (old room).pending.all(request => not (old room).can_fill_now(request)) {
    result.is_empty()
  }

  claim has_sent(result, old room, room)
  claim has_filled(result, old room, room)
  claim every request in room.pending { (old room).pending.has(request) }
  claim has_shown(result, old room, room)
  claim share_nobody(result)
  claim go_oldest_first(result, (old room).pending, waiting_jurors(old room), old room)
  claim room.pending == passed_over((old room).pending, result)
  claim are_in_order(result, old room, old room)
  claim every left: Badge {
    if room.is_waiting(left) { are_ahead_of(result, left, old room, old room) }
  }

  var panels = List<Panel>()
  loop {
    invariant if (old room).pending.all(request => not (old room).can_fill_now(request)) {
      panels.is_empty() and identical(room, old room)
    }

    invariant has_sent(panels, old room, room)
    invariant has_filled(panels, old room, room)
    invariant every request in room.pending { (old room).pending.has(request) }
    invariant has_shown(panels, old room, room)
    invariant share_nobody(panels)
    invariant go_oldest_first(panels, (old room).pending, waiting_jurors(old room), old room)
    invariant room.pending == passed_over((old room).pending, panels)
    invariant are_in_order(panels, old room, old room)
    invariant every left: Badge {
      if room.is_waiting(left) { are_ahead_of(panels, left, old room, old room) }
    }

    proof fits_as_before(panels, old room, room)
    panels.push(room.send_next_panel() else return panels)
  }
}

// What the room can fill after these panels is what they left enough jurors for.
proof fn fits_as_before(panels: [Panel], before: Room, after: Room) {
  require identical(after.summoned, before.summoned)
  require has_sent(panels, before, after), has_shown(panels, before, after)
  claim every request: Request {
    after.can_fill_now(request)
      == request_order.fits(request, waiting_jurors(before), panels, before)
  } by {
    count_same(
      before.summoned.keys(),
      badge => after.is_waiting(badge) and after.suits(request, badge),
      badge => before.is_waiting(badge)
        and not is_on_any(panels, badge)
        and before.suits(request, badge),
    )
  }
}

// A room that has only lost jurors can fill no request that it couldn't before.
proof fn no_easier_to_fill(before: Room, after: Room) {
  require identical(after.summoned, before.summoned)
  require every courtroom: Courtroom {
    identical(after.seen.get(courtroom), before.seen.get(courtroom))
  }

  require every badge: Badge {
    if after.is_waiting(badge) { before.is_waiting(badge) }
  }

  claim every request: Request {
    if after.can_fill_now(request) { before.can_fill_now(request) }
  }
}

// These panels' jurors suited their requests, and their trials have now seen them, and nobody else.
spec fn has_shown(panels: [Panel], before: Room, after: Room) -> Bool {
  (every panel in panels {
    before.pending.has(panel.request)
      and every badge in panel.jurors { before.suits(panel.request, badge) }
  })
    and every courtroom: Courtroom {
      after.seen.has(courtroom) == (before.seen.has(courtroom) or goes_to(panels, courtroom))
        and every badge: Badge {
          after.has_seen(courtroom, badge)
            == (before.has_seen(courtroom, badge) or takes_to(panels, courtroom, badge))
        }
    }
}

// These panels' requests have left the list, and no others have.
spec fn has_filled(panels: [Panel], before: Room, after: Room) -> Bool {
  every request: Request {
    before.pending.count_of(request)
      == after.pending.count_of(request) + panels.count(panel => panel.request == request)
  }
}

// These panels have gone whole from the room to their courtrooms, and nobody else has moved.
spec fn has_sent(panels: [Panel], before: Room, after: Room) -> Bool {
  (every panel in panels {
    is_whole(panel) and every badge in panel.jurors {
      before.is_waiting(badge) and after.place(badge) == :in_courtroom(panel.request.courtroom)
    }
  })
    and every badge: Badge {
      after.ticket(badge) == before.ticket(badge)
        and (is_on_any(panels, badge) or after.jurors.get(badge) == before.jurors.get(badge))
    }
}

fn apply(edit room: Room, now: Time, event: Event) -> List<Notice> {
  claim succeeds == is_valid(old room, event)
  claim if fails { identical(room, old room) } else { closes_just(event, old room, room) }
  claim if succeeds {
    panels_in(result).is_empty() and released_in(result).is_empty()
  }

  claim if succeeds {
    every badge: Badge {
      room.place(badge) == place_after(old room, event, badge)
        and room.ticket(badge).checked_in
          == (if event == :check_in(badge) { now } else { (old room).ticket(badge).checked_in })
        and (not room.has_had_chance(badge) or (old room).has_had_chance(badge))
    }
  }

  claim if succeeds {
    turned_down_in(result).is_empty() and withdrawn_in(result) == withdrawn_by(event, old room)
  }

  claim if succeeds {
    every request: Request {
      (old room).pending.count_of(request) + Int(asks_for(event, now, request))
        == room.pending.count_of(request) + withdrawn_by(event, old room).count_of(request)
    }
  }

  claim if succeeds {
    room.pending == requests_after(event, now, old room)
      and waiting_jurors(room) == ready_jurors(old room, event)
  }

  claim if succeeds {
    every badge: Badge {
      excused_in(result).has(badge) == is_newly(:excused, badge, old room, room)
        and seated_in(result).has(badge) == is_newly(:seated(:by_next), badge, old room, room)
    }
  }

  claim if succeeds {
    every courtroom: Courtroom {
      if event == :next_trial(courtroom) {
        not room.seen.has(courtroom)
      } else {
        identical(room.seen.get(courtroom), (old room).seen.get(courtroom))
      }
    }
  }

  claim if succeeds { recalled_in(result) == recalled_by(event) }
  claim if event is :close_day { room.open_courtrooms.is_empty() }
  claim if succeeds and event is not :close_day and is_asked_by_open_courtrooms(old room) {
    is_asked_by_open_courtrooms(room)
  }

  match event {
    :check_in(badge) => {
      room.check_in(badge, now)
      [:checked_in(badge)]
    }
    :close_check_in => {
      room.close_check_in()
      [:check_in_closed]
    }
    :request(courtroom, size) | :more(courtroom, size) => {
      request = Request { courtroom, size, made: now, is_more: event is :more(_, _) }
      room.request_panel(request)
      [:requested(request)]
    }
    :cancel(courtroom) => withdrawals(room.cancel_requests(courtroom))
    :return_jurors(courtroom, badges) => {
      room.return_jurors(courtroom, badges)
      [:returned(courtroom, badges)]
    }
    :recall(courtroom, badges) => {
      room.recall(courtroom, badges)
      [:recalled(courtroom, badges)]
    }
    :excuse(courtroom, badges) => {
      room.excuse(courtroom, badges)
      [:excused(courtroom, badges)]
    }
    :next_trial(courtroom) => {
      (withdrawn, jury) = room.end_trial(courtroom)
      withdrawals(withdrawn) + [:seated(courtroom, jury)]
    }
    :close_courtroom(courtroom) => {
      withdrawals(room.close_courtroom(courtroom)) + [:courtroom_done(courtroom)]
    }
    :close_day => {
      room.close_day()
      [:day_closed]
    }
  }
}

fn withdrawals(requests: [Request]) -> List<Notice> { requests.map(request => :withdrawn(request)) }
