// The clerk carries out each line, and all that follows from it, in the room. It uses no ports, so
// that its claims can compare the room before and after a line with the notices about it.
import ./rules/request_order { go_oldest_first, is_on_any, passed_over }
import ./room { Courtroom, Panel, PanelSize, Place, Refusal, Request, Room }
import ./waiting_order { Badge, Time, is_ahead }

part rules/terms, rules/lines, rules/panels, rules/requests
part rules/trials, rules/recalls, rules/releases

pub type Event =
  | check_in(Badge)
  | close_check_in
  | request(Courtroom, PanelSize)
  | more(Courtroom, PanelSize)
  | cancel(Courtroom)
  | return_jurors(Courtroom, List<Badge>)
  | recall(Courtroom, List<Badge>)
  | excuse(Courtroom, List<Badge>)
  | next_trial(Courtroom)
  | close_courtroom(Courtroom)
  | close_day

pub type Notice =
  | checked_in(Badge)
  | check_in_closed
  | requested(Request)
  | withdrawn(Request)
  | turned_down(Request)
  | sent(Panel)
  | returned(Courtroom, List<Badge>)
  | recalled(Courtroom, List<Badge>)
  | excused(Courtroom, List<Badge>)
  | seated(Courtroom, List<Badge>)
  | courtroom_done(Courtroom)
  | released(List<Badge>)
  | day_closed

pub type Clerk { room: Room }
  // No line leaves a request pending that the room could fill, or one that it never could.
  claim every request in @room.pending { not @room.can_fill_now(request) }
  claim every request in @room.pending { @room.could_fill(request) }

  // The reserve and the summons list are the ones that the day began with.
  claim every method { @room.reserve == (old @room).reserve }
  claim every method { identical(@room.summoned, (old @room).summoned) }

  // A courtroom that has closed has no request and no juror, and nobody is kept for it.
  claim is_asked_by_open_courtrooms(@room)
  claim every badge: Badge {
    if @room.place(badge) is some(:in_courtroom(courtroom)) { @room.open_courtrooms.has(courtroom) }
  }

  claim if @room.open_courtrooms.is_empty() {
    every badge: Badge { not @room.is_waiting(badge) }
  }

pub fn Clerk.new(
  take summoned: Set<Badge>,
  take courtrooms: Set<Courtroom>,
  reserve: Size?,
) -> Clerk {
  claim result.room == Room.new(summoned, courtrooms, reserve)

  Clerk { room: Room.new(summoned, courtrooms, reserve) }
}

// Returns what happened, in order. An event that's refused changes nothing.
pub fn Clerk.handle(edit self, now: Time, event: Event) -> List<Notice> fails Refusal {
  // Any line, in rules/lines.stet.
  claim succeeds == is_valid(old @room, event)
  claim if fails { identical(self, old self) }
  claim if succeeds { closes_just(event, old @room, @room) }
  claim if succeeds { moves_nobody_else(event, result, old @room, @room) }
  claim if succeeds { takes_nobody_from_a_courtroom(event, old @room, @room) }
  claim if succeeds { keeps_check_in_times(now, event, old @room, @room) }

  // Panels, in rules/panels.stet.
  claim if succeeds { sends_whole_panels(event, result, old @room, @room) }
  claim if succeeds { share_nobody(panels_in(result)) }
  claim if succeeds { are_in_order(panels_in(result), old @room, @room) }
  claim if succeeds { leaves_nobody_who_was_ahead(result, old @room, @room) }

  // Requests, in rules/requests.stet.
  claim if succeeds { loses_no_request(now, event, result, old @room, @room) }
  claim if succeeds { fills_the_oldest_first(now, event, result, old @room) }
  claim if succeeds { keeps_their_order(now, event, result, old @room, @room) }
  claim if succeeds { withdraws_just_its_own(event, result, old @room) }
  claim if succeeds { turns_down_only_the_hopeless(result, @room) }

  // `more`, `excuse` and `next`, in rules/trials.stet.
  claim if succeeds { tracks_who_is_seen(event, result, old @room, @room) }
  claim if succeeds { more_brings_nobody_seen(result, old @room) }
  claim if succeeds { names_the_excused_and_seated(result, old @room, @room) }
  claim if succeeds { excused_and_seated_stay_so(result, old @room, @room) }

  // Recalls, in rules/recalls.stet.
  claim if succeeds { recalls_its_own_returns(event, old @room, @room) }
  claim if succeeds { only_a_return_counts_as_one(event, old @room, @room) }
  claim if succeeds { names_the_recalled(event, result) }
  claim if succeeds { recall_fills_no_request(event, result) }

  // Going home, in rules/releases.stet.
  claim if succeeds { releases_from_the_room(event, result, old @room, @room) }
  claim if succeeds { releases_nobody_needed(result, old @room, @room) }
  claim if succeeds { only_a_panel_is_a_chance(result, old @room, @room) }
  claim if succeeds { keeps_the_reserve(result, old @room, @room) }

  var notices = apply(edit @room, now, event)
  spec accepted = @room
  proof if event is :recall(_, _) | :close_day { no_easier_to_fill(old @room, accepted) }
  panels = send_panels(edit @room)
  prove if event is :recall(_, _) | :close_day { panels.is_empty() }

  // Only `next` changes who had been seen, and it leaves its courtroom no request.
  proof request_order.same_order(
    panels,
    accepted.pending,
    waiting_jurors(accepted),
    accepted,
    old @room,
  )

  prove every badge: Badge {
    if @room.place(badge) is some(:in_courtroom(courtroom)) { @room.open_courtrooms.has(courtroom) }
  }

  prove if event is :close_day {
    every badge: Badge { @room.is_within_reach(badge) == @room.is_waiting(badge) }
  }

  turned_down = @room.turn_down_requests()
  prove if event is :close_day { @room.pending.is_empty() }
  prove every request in @room.pending { @room.open_courtrooms.has(request.courtroom) }
  prove if @room.open_courtrooms.is_empty() { @room.pending.is_empty() }
  spec before_release = @room
  leaving = @room.release_jurors()
  prove every badge: Badge {
    before_release.is_within_reach(badge) == (@room.is_within_reach(badge) or leaving.has(badge))
  }

  prove every request in turned_down { not before_release.could_fill(request) }
  notices.append(follow_up_notices(panels, turned_down, leaving))
  prove panels_in(notices) == panels
  prove released_in(notices) == leaving
  prove turned_down_in(notices) == turned_down
  notices
}

fn follow_up_notices(panels: [Panel], turned_down: [Request], leaving: [Badge]) -> List<Notice> {
  claim panels_in(result) == panels
  claim released_in(result) == leaving
  claim turned_down_in(result) == turned_down
  claim withdrawn_in(result).is_empty() and recalled_in(result).is_empty()
  claim excused_in(result).is_empty() and seated_in(result).is_empty()

  var notices = panels.map(panel => Notice.sent(panel))
  notices.append(turned_down.map(request => :turned_down(request)))
  if not leaving.is_empty() { notices.push(:released(leaving)) }
  notices
}

spec fn waiting_jurors(room: Room) -> [Badge] {
  room.summoned.keys().filter(badge => room.is_waiting(badge))
}

// Sends panels until the room can fill no more.
fn send_panels(edit room: Room) -> List<Panel> {
  claim every request in room.pending { not room.can_fill_now(request) }
  claim identical(room.open_courtrooms, (old room).open_courtrooms)
    and room.is_check_in_open == (old room).is_check_in_open
  claim if (old room).pending.all(request => not (old room).can_fill_now(request)) {
    result.is_empty()
  }

  claim has_sent(result, old room, room)
  claim has_filled(result, old room, room)
  claim has_shown(result, old room, room)
  claim share_nobody(result)
  claim go_oldest_first(result, (old room).pending, waiting_jurors(old room), old room)
  claim room.pending == passed_over((old room).pending, result)
  claim are_in_order(result, old room, old room)
  claim every left: Badge {
    if room.is_waiting(left) { are_ahead_of(result, left, old room, old room) }
  }

  var panels = List<Panel>()
  loop {
    invariant if (old room).pending.all(request => not (old room).can_fill_now(request)) {
      panels.is_empty() and identical(room, old room)
    }

    invariant has_sent(panels, old room, room)
    invariant has_filled(panels, old room, room)
    invariant has_shown(panels, old room, room)
    invariant share_nobody(panels)
    invariant go_oldest_first(panels, (old room).pending, waiting_jurors(old room), old room)
    invariant room.pending == passed_over((old room).pending, panels)
    invariant are_in_order(panels, old room, old room)
    invariant every left: Badge {
      if room.is_waiting(left) { are_ahead_of(panels, left, old room, old room) }
    }

    proof fits_as_before(panels, old room, room)
    panels.push(room.send_next_panel() else return panels)
  }
}

// What the room can fill after these panels is what they left enough jurors for.
proof fn fits_as_before(panels: [Panel], before: Room, after: Room) {
  require identical(after.summoned, before.summoned)
  require has_sent(panels, before, after), has_shown(panels, before, after)
  claim every request: Request {
    after.can_fill_now(request)
      == request_order.fits(request, waiting_jurors(before), panels, before)
  } by {
    count_same(
      before.summoned.keys(),
      badge => after.is_waiting(badge) and after.suits(request, badge),
      badge => before.is_waiting(badge)
        and not is_on_any(panels, badge)
        and before.suits(request, badge),
    )
  }
}

// A room that has only lost jurors can fill no request that it couldn't before.
proof fn no_easier_to_fill(before: Room, after: Room) {
  require identical(after.summoned, before.summoned)
  require every courtroom: Courtroom {
    identical(after.seen.get(courtroom), before.seen.get(courtroom))
  }

  require every badge: Badge {
    if after.is_waiting(badge) { before.is_waiting(badge) }
  }

  claim every request: Request {
    if after.can_fill_now(request) { before.can_fill_now(request) }
  }
}

// These panels' jurors suited their requests, and their trials have now seen them, and nobody else.
spec fn has_shown(panels: [Panel], before: Room, after: Room) -> Bool {
  (every panel in panels {
    before.pending.has(panel.request)
      and every badge in panel.jurors { before.suits(panel.request, badge) }
  })
    and every courtroom: Courtroom {
      after.seen.has(courtroom) == (before.seen.has(courtroom) or goes_to(panels, courtroom))
        and every badge: Badge {
          after.has_seen(courtroom, badge)
            == (before.has_seen(courtroom, badge) or takes_to(panels, courtroom, badge))
        }
    }
}

// These panels' requests have left the list, and no others have.
spec fn has_filled(panels: [Panel], before: Room, after: Room) -> Bool {
  every request: Request {
    before.pending.count_of(request)
      == after.pending.count_of(request) + panels.count(panel => panel.request == request)
  }
}

// These panels have gone whole from the room to their courtrooms, and nobody else has moved.
spec fn has_sent(panels: [Panel], before: Room, after: Room) -> Bool {
  (every panel in panels {
    is_whole(panel) and every badge in panel.jurors {
      before.is_waiting(badge) and after.place(badge) == :in_courtroom(panel.request.courtroom)
    }
  })
    and every badge: Badge {
      after.ticket(badge) == before.ticket(badge)
        and (is_on_any(panels, badge) or after.jurors.get(badge) == before.jurors.get(badge))
    }
}

fn apply(edit room: Room, now: Time, event: Event) -> List<Notice> {
  claim succeeds == is_valid(old room, event)
  claim if fails { identical(room, old room) } else { closes_just(event, old room, room) }
  claim if succeeds {
    panels_in(result).is_empty() and released_in(result).is_empty()
  }

  claim if succeeds {
    every badge: Badge {
      room.place(badge) == place_after(old room, event, badge)
        and room.ticket(badge).checked_in
          == (if event == :check_in(badge) { now } else { (old room).ticket(badge).checked_in })
        and (not room.has_had_chance(badge) or (old room).has_had_chance(badge))
    }
  }

  claim if succeeds {
    turned_down_in(result).is_empty() and withdrawn_in(result) == withdrawn_by(event, old room)
  }

  claim if succeeds {
    room.pending == requests_after(event, now, old room)
      and waiting_jurors(room) == ready_jurors(old room, event)
  }

  claim if succeeds {
    every badge: Badge {
      excused_in(result).has(badge) == is_newly(:excused, badge, old room, room)
        and seated_in(result).has(badge) == is_newly(:seated(:by_next), badge, old room, room)
    }
  }

  claim if succeeds {
    every courtroom: Courtroom {
      if event == :next_trial(courtroom) {
        not room.seen.has(courtroom)
      } else {
        identical(room.seen.get(courtroom), (old room).seen.get(courtroom))
      }
    }
  }

  claim if succeeds { recalled_in(result) == recalled_by(event) }
  claim if succeeds and event is not :close_day and is_asked_by_open_courtrooms(old room) {
    is_asked_by_open_courtrooms(room)
  }

  match event {
    :check_in(badge) => {
      room.check_in(badge, now)
      [:checked_in(badge)]
    }
    :close_check_in => {
      room.close_check_in()
      [:check_in_closed]
    }
    :request(courtroom, size) | :more(courtroom, size) => {
      request = Request { courtroom, size, made: now, is_more: event is :more(_, _) }
      room.request_panel(request)
      [:requested(request)]
    }
    :cancel(courtroom) => withdrawals(room.cancel_requests(courtroom))
    :return_jurors(courtroom, badges) => {
      room.return_jurors(courtroom, badges)
      [:returned(courtroom, badges)]
    }
    :recall(courtroom, badges) => {
      room.recall(courtroom, badges)
      [:recalled(courtroom, badges)]
    }
    :excuse(courtroom, badges) => {
      room.excuse(courtroom, badges)
      [:excused(courtroom, badges)]
    }
    :next_trial(courtroom) => {
      (withdrawn, jury) = room.end_trial(courtroom)
      withdrawals(withdrawn) + [:seated(courtroom, jury)]
    }
    :close_courtroom(courtroom) => {
      withdrawals(room.close_courtroom(courtroom)) + [:courtroom_done(courtroom)]
    }
    :close_day => {
      room.close_day()
      [:day_closed]
    }
  }
}

fn withdrawals(requests: [Request]) -> List<Notice> { requests.map(request => :withdrawn(request)) }
