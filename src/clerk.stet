// The clerk carries out each line, and all that follows from it, in the room. It uses no ports, so
// that its claims can compare the room before and after a line with the notices about it.
import ./rules/request_order { go_oldest_first, is_on_any, passed_over, same_order }
import ./room { Courtroom, Panel, PanelSize, Place, Refusal, Request, Room }
import ./waiting_order { Badge, Time, is_ahead }

// What's claimed of each line, by subject, and what it takes to prove that.
part rules/terms, rules/lines, rules/panels, rules/requests
part rules/trials, rules/recalls, rules/releases, proofs/clerk

pub type Event =
  | check_in(Badge)
  | close_check_in
  | request(Courtroom, PanelSize)
  | more(Courtroom, PanelSize)
  | cancel(Courtroom)
  | return_jurors(Courtroom, List<Badge>)
  | recall(Courtroom, List<Badge>)
  | excuse(Courtroom, List<Badge>)
  | next_trial(Courtroom)
  | close_courtroom(Courtroom)
  | close_day

pub type Notice =
  | checked_in(Badge)
  | check_in_closed
  | requested(Request)
  | withdrawn(Request)
  | turned_down(Request)
  | sent(Panel)
  | returned(Courtroom, List<Badge>)
  | recalled(Courtroom, List<Badge>)
  | excused(Courtroom, List<Badge>)
  | seated(Courtroom, List<Badge>)
  | courtroom_done(Courtroom)
  | released(List<Badge>)
  | day_closed

pub type Clerk { room: Room }
  // No line leaves a request pending that the room could fill, or one that it never could.
  claim every request in @room.pending { not @room.can_fill_now(request) }
  claim every request in @room.pending { @room.could_fill(request) }

  // The reserve and the summons list are the ones that the day began with.
  claim every method { @room.reserve == (old @room).reserve }
  claim every method { identical(@room.summoned, (old @room).summoned) }

  // A courtroom that has closed has no request and no juror, and nobody is kept for it.
  claim is_asked_by_open_courtrooms(@room)
  claim is_held_by_open_courtrooms(@room)
  claim if @room.open_courtrooms.is_empty() {
    every badge: Badge { not @room.is_waiting(badge) }
  }

pub fn Clerk.new(
  take summoned: Set<Badge>,
  take courtrooms: Set<Courtroom>,
  reserve: Size?,
) -> Clerk {
  claim result.room == Room.new(summoned, courtrooms, reserve)

  Clerk { room: Room.new(summoned, courtrooms, reserve) }
}

// Returns what happened, in order. An event that's refused changes nothing.
pub fn Clerk.handle(edit self, now: Time, event: Event) -> List<Notice> fails Refusal {
  // Any line, in rules/lines.stet.
  claim succeeds == is_valid(old @room, event)
  claim if fails { identical(self, old self) }
  claim if succeeds { closes_just(event, old @room, @room) }
  claim if succeeds { moves_nobody_else(event, result, old @room, @room) }
  claim if succeeds { takes_nobody_from_a_courtroom(event, old @room, @room) }
  claim if succeeds { keeps_check_in_times(now, event, old @room, @room) }

  // Panels, in rules/panels.stet.
  claim if succeeds { sends_whole_panels(event, result, old @room, @room) }
  claim if succeeds { share_nobody(panels_in(result)) }
  claim if succeeds { are_in_order(panels_in(result), old @room, @room) }
  claim if succeeds { leaves_nobody_who_was_ahead(result, old @room, @room) }

  // Requests, in rules/requests.stet.
  claim if succeeds { loses_no_request(now, event, result, old @room, @room) }
  claim if succeeds { fills_the_oldest_first(now, event, result, old @room) }
  claim if succeeds { keeps_their_order(now, event, result, old @room, @room) }
  claim if succeeds { withdraws_just_its_own(event, result, old @room) }
  claim if succeeds { turns_down_only_the_hopeless(result, @room) }

  // `more`, `excuse` and `next`, in rules/trials.stet.
  claim if succeeds { tracks_who_is_seen(event, result, old @room, @room) }
  claim if succeeds { more_brings_nobody_seen(result, old @room) }
  claim if succeeds { names_the_excused_and_seated(result, old @room, @room) }
  claim if succeeds { excused_and_seated_stay_so(result, old @room, @room) }

  // Recalls, in rules/recalls.stet.
  claim if succeeds { recalls_its_own_returns(event, old @room, @room) }
  claim if succeeds { only_a_return_counts_as_one(event, old @room, @room) }
  claim if succeeds { names_the_recalled(event, result) }
  claim if succeeds { recall_fills_no_request(event, result) }

  // Going home, in rules/releases.stet.
  claim if succeeds { releases_from_the_room(event, result, old @room, @room) }
  claim if succeeds { releases_nobody_needed(result, old @room, @room) }
  claim if succeeds { only_a_panel_is_a_chance(result, old @room, @room) }
  claim if succeeds { keeps_the_reserve(result, old @room, @room) }

  var notices = apply(edit @room, now, event)
  spec accepted = @room
  panels = send_panels(edit @room)
  spec after_panels = @room
  turned_down = @room.turn_down_requests()
  spec before_release = @room
  leaving = @room.release_jurors()
  notices.append(follow_up_notices(panels, turned_down, leaving))

  proof {
    // The panels. Only `next` changes who had been seen, and it leaves its courtroom no request.
    the_ready_are_waiting(old @room, event, accepted)
    if event is :recall(_, _) | :close_day { no_easier_to_fill(old @room, accepted) }
    prove if event is :recall(_, _) | :close_day { panels.is_empty() }
    same_order(panels, accepted.pending, waiting_jurors(accepted), accepted, old @room)
    prove is_held_by_open_courtrooms(after_panels)

    // The requests that are left.
    prove if event is :close_day { has_nobody_to_come(after_panels) }
    prove if event is :close_day { before_release.pending.is_empty() }
    prove is_asked_by_open_courtrooms(before_release)
    prove if before_release.open_courtrooms.is_empty() { before_release.pending.is_empty() }
    prove every badge: Badge {
      before_release.is_within_reach(badge) == (@room.is_within_reach(badge) or leaving.has(badge))
    }

    prove every request in turned_down { not before_release.could_fill(request) }

    // The notices.
    prove panels_in(notices) == panels
    prove released_in(notices) == leaving
    prove turned_down_in(notices) == turned_down
  }

  notices
}

// Does what the event itself says, and nothing that follows from it.
fn apply(edit room: Room, now: Time, event: Event) -> List<Notice> {
  claim succeeds == is_valid(old room, event)
  claim if fails { identical(room, old room) }
  claim if succeeds { closes_just(event, old room, room) }
  claim if succeeds { has_moved_jurors(now, event, old room, room) }
  claim if succeeds { has_kept_trials(event, old room, room) }
  claim if succeeds { has_updated_requests(now, event, old room, room) }
  claim if succeeds { has_no_follow_up(result) }
  claim if succeeds { withdraws_just_its_own(event, result, old room) }
  claim if succeeds { names_the_recalled(event, result) }
  claim if succeeds { names_the_excused_and_seated(result, old room, room) }

  match event {
    :check_in(badge) => {
      room.check_in(badge, now)
      [:checked_in(badge)]
    }
    :close_check_in => {
      room.close_check_in()
      [:check_in_closed]
    }
    :request(courtroom, size) | :more(courtroom, size) => {
      request = Request { courtroom, size, made: now, is_more: event is :more(_, _) }
      room.request_panel(request)
      [:requested(request)]
    }
    :cancel(courtroom) => withdrawals(room.cancel_requests(courtroom))
    :return_jurors(courtroom, badges) => {
      room.return_jurors(courtroom, badges)
      [:returned(courtroom, badges)]
    }
    :recall(courtroom, badges) => {
      room.recall(courtroom, badges)
      [:recalled(courtroom, badges)]
    }
    :excuse(courtroom, badges) => {
      room.excuse(courtroom, badges)
      [:excused(courtroom, badges)]
    }
    :next_trial(courtroom) => {
      (withdrawn, jury) = room.end_trial(courtroom)
      withdrawals(withdrawn) + [:seated(courtroom, jury)]
    }
    :close_courtroom(courtroom) => {
      withdrawals(room.close_courtroom(courtroom)) + [:courtroom_done(courtroom)]
    }
    :close_day => {
      room.close_day()
      [:day_closed]
    }
  }
}

fn withdrawals(requests: [Request]) -> List<Notice> {
  claim withdrawn_in(result) == requests and has_no_follow_up(result) and names_no_move(result)

  requests.map(request => :withdrawn(request))
}

// Sends panels until the room can fill no more.
fn send_panels(edit room: Room) -> List<Panel> {
  claim can_fill_none(room)
  claim if can_fill_none(old room) { result.is_empty() }
  claim has_sent_in_turn(result, old room, room)
  claim identical(room.open_courtrooms, (old room).open_courtrooms)
    and room.is_check_in_open == (old room).is_check_in_open

  var panels = List<Panel>()
  loop {
    invariant if can_fill_none(old room) { panels.is_empty() and identical(room, old room) }
    invariant has_sent_in_turn(panels, old room, room)

    proof fits_as_before(panels, old room, room)
    panels.push(room.send_next_panel() else return panels)
  }
}

fn follow_up_notices(panels: [Panel], turned_down: [Request], leaving: [Badge]) -> List<Notice> {
  claim panels_in(result) == panels
  claim released_in(result) == leaving
  claim turned_down_in(result) == turned_down
  claim withdrawn_in(result).is_empty() and names_no_move(result)

  var notices = panels.map(panel => Notice.sent(panel))
  notices.append(turned_down.map(request => :turned_down(request)))
  if not leaving.is_empty() { notices.push(:released(leaving)) }
  notices
}
