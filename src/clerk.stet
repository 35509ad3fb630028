// The clerk carries out each line, and all that follows from it, in the room. It uses no ports, so
// that its claims can compare the room before and after a line with the notices about it.
import ./room { Courtroom, Panel, PanelSize, Refusal, Request, Room }
import ./waiting_order { Badge, Time }

pub type Event =
  | check_in(Badge)
  | close_check_in
  | request(Courtroom, PanelSize)
  | cancel(Courtroom)
  | give_back(Courtroom, List<Badge>)
  | close_courtroom(Courtroom)
  | close_day

pub type Notice =
  | checked_in(Badge)
  | check_in_closed
  | requested(Request)
  | withdrawn(Request)
  | turned_down(Request)
  | sent(Panel)
  | returned(Courtroom, List<Badge>)
  | courtroom_done(Courtroom)
  | released(List<Badge>)
  | day_closed

pub type Clerk { room: Room }

pub fn Clerk.new(
  take summoned: Set<Badge>,
  take courtrooms: Set<Courtroom>,
  reserve: Size?,
) -> Clerk {
  Clerk { room: Room.new(summoned, courtrooms, reserve) }
}

// Returns what happened, in order. An event that's refused changes nothing.
pub fn Clerk.handle(edit self, now: Time, event: Event) -> List<Notice> fails Refusal {
  var notices = apply(edit @room, now, event)
  while @room.send_next_panel() is some(panel) { notices.push(:sent(panel)) }
  for request in @room.turn_down_requests() { notices.push(:turned_down(request)) }
  leaving = @room.release_jurors()
  if not leaving.is_empty() { notices.push(:released(leaving)) }
  notices
}

fn apply(edit room: Room, now: Time, event: Event) -> List<Notice> {
  match event {
    :check_in(badge) => {
      room.check_in(badge, now)
      [:checked_in(badge)]
    }
    :close_check_in => {
      room.close_check_in()
      [:check_in_closed]
    }
    :request(courtroom, size) => {
      request = Request { courtroom, size, made: now }
      room.request_panel(request)
      [:requested(request)]
    }
    :cancel(courtroom) => withdrawals(room.cancel_requests(courtroom))
    :give_back(courtroom, badges) => {
      room.take_back(courtroom, badges)
      [:returned(courtroom, badges)]
    }
    :close_courtroom(courtroom) => {
      withdrawals(room.close_courtroom(courtroom)) + [:courtroom_done(courtroom)]
    }
    :close_day => {
      room.close_day()
      [:day_closed]
    }
  }
}

fn withdrawals(requests: [Request]) -> List<Notice> { requests.map(request => :withdrawn(request)) }
