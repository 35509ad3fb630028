// The clerk carries out each line, and all that follows from it, in the room. It uses no ports, so
// that its claims can compare the room before and after a line with the notices about it.
import ./room { Courtroom, Panel, PanelSize, Refusal, Request, Room }
import ./waiting_order { Badge, Time }

pub type Event =
  | check_in(Badge)
  | close_check_in
  | request(Courtroom, PanelSize)
  | cancel(Courtroom)
  | give_back(Courtroom, List<Badge>)
  | close_courtroom(Courtroom)
  | close_day

pub type Notice =
  | checked_in(Badge)
  | check_in_closed
  | requested(Request)
  | withdrawn(Request)
  | turned_down(Request)
  | sent(Panel)
  | returned(Courtroom, List<Badge>)
  | courtroom_done(Courtroom)
  | released(List<Badge>)
  | day_closed

pub type Clerk { room: Room }
  // No line leaves a request pending that the room could fill, or one that it never could.
  claim every request in @room.pending { request.size > @room.waiting_count() }
  claim every request in @room.pending { @room.could_fill(request) }

pub fn Clerk.new(
  take summoned: Set<Badge>,
  take courtrooms: Set<Courtroom>,
  reserve: Size?,
) -> Clerk {
  Clerk { room: Room.new(summoned, courtrooms, reserve) }
}

// Returns what happened, in order. An event that's refused changes nothing.
pub fn Clerk.handle(edit self, now: Time, event: Event) -> List<Notice> fails Refusal {
  claim succeeds == is_valid(old @room, event)
  claim if fails { identical(self, old self) }

  // A courtroom closes only at its own word or the day's, and so does check-in.
  claim if succeeds { closes_just(event, old @room, @room) }

  var notices = apply(edit @room, now, event)
  notices.append(send_panels(edit @room).map(panel => :sent(panel)))
  notices.append(@room.turn_down_requests().map(request => :turned_down(request)))
  leaving = @room.release_jurors()
  if not leaving.is_empty() { notices.push(:released(leaving)) }
  notices
}

spec fn is_valid(room: Room, event: Event) -> Bool {
  match event {
    :check_in(badge) =>
      room.is_check_in_open and room.summoned.has(badge) and not room.jurors.has(badge)
    :close_check_in => room.is_check_in_open
    :request(courtroom, _) | :close_courtroom(courtroom) => room.open_courtrooms.has(courtroom)
    :cancel(courtroom) => room.open_courtrooms.has(courtroom)
      and room.pending.any(request => request.courtroom == courtroom)
    :give_back(courtroom, badges) => room.open_courtrooms.has(courtroom)
      and badges.all_distinct(badge => badge)
      and badges.all(badge => room.place(badge) == :in_courtroom(courtroom))
    :close_day => true
  }
}

spec fn closes_just(event: Event, before: Room, after: Room) -> Bool {
  after.is_check_in_open == (before.is_check_in_open and event is not :close_check_in | :close_day)
    and every name: Courtroom {
      after.open_courtrooms.has(name)
        == (before.open_courtrooms.has(name)
          and event != :close_courtroom(name)
          and event != :close_day)
    }
}

// Sends panels until the room can fill no more.
fn send_panels(edit room: Room) -> List<Panel> {
  claim every request in room.pending { request.size > room.waiting_count() }
  claim identical(room.open_courtrooms, (old room).open_courtrooms)
    and room.is_check_in_open == (old room).is_check_in_open

  var panels = List<Panel>()
  while room.send_next_panel() is some(panel) { panels.push(panel) }
  panels
}

fn apply(edit room: Room, now: Time, event: Event) -> List<Notice> {
  claim succeeds == is_valid(old room, event)
  claim if fails { identical(room, old room) } else { closes_just(event, old room, room) }

  match event {
    :check_in(badge) => {
      room.check_in(badge, now)
      [:checked_in(badge)]
    }
    :close_check_in => {
      room.close_check_in()
      [:check_in_closed]
    }
    :request(courtroom, size) => {
      request = Request { courtroom, size, made: now }
      room.request_panel(request)
      [:requested(request)]
    }
    :cancel(courtroom) => withdrawals(room.cancel_requests(courtroom))
    :give_back(courtroom, badges) => {
      room.take_back(courtroom, badges)
      [:returned(courtroom, badges)]
    }
    :close_courtroom(courtroom) => {
      withdrawals(room.close_courtroom(courtroom)) + [:courtroom_done(courtroom)]
    }
    :close_day => {
      room.close_day()
      [:day_closed]
    }
  }
}

fn withdrawals(requests: [Request]) -> List<Notice> { requests.map(request => :withdrawn(request)) }
