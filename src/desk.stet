// The clerks' desk, through which every task changes the room. It keeps a journal of what happened.
import tasks
import ./room { Courtroom, Panel, PanelSize, Request, Room }
import ./waiting_order { Badge, Time }

pub type Event =
  | check_in(Badge)
  | close_check_in
  | request(Courtroom, PanelSize)
  | cancel(Courtroom)
  | give_back(Courtroom, List<Badge>)
  | close_courtroom(Courtroom)
  | close_day

pub type Notice =
  | checked_in(Badge)
  | check_in_closed
  | requested(Request)
  | withdrawn(Request)
  | turned_down(Request)
  | sent(Panel)
  | returned(Courtroom, List<Badge>)
  | courtroom_done(Courtroom)
  | released(List<Badge>)
  | day_closed

pub data Entry { time: Time, notice: Notice }

pub shared port Assembly = Room {
  check_in,
  close_check_in,
  request_panel,
  cancel_requests,
  take_back,
  close_courtroom,
  close_day,
  send_next_panel,
  turn_down_requests,
  release_jurors,
}

pub shared port Journal = Entries { add, size, latest_time, starting_at }

const entry_added = tasks.Notify.new()

pub type Entries { entries: List<Entry> = [] }

pub fn Entries.new() -> Entries { Entries {} }

fn Entries.add(edit self, time: Time, take notice: Notice) {
  @entries.push(Entry { time, notice })
  entry_added.wake_all()
}

fn Entries.size(self) -> Size { @entries.size }

fn Entries.latest_time(self) -> Time { @entries.last()?.time else 0 }

fn Entries.starting_at(self, first: Size) -> List<Entry> { copy @entries[first..] }

// Waits for entries beyond the first `seen`, and returns them, or none if the task is canceled.
// They never stop partway through an event's.
pub fn wait_for_entries(seen: Size) -> List<Entry>? {
  if not entry_added.wait_until(forever, () => Journal.size() > seen) { return none }
  Journal.starting_at(seen)
}

// Carries out an event and all that follows from it, as one step: no other task sees a panel that
// has been taken from the room but not recorded. An event that's refused changes nothing.
pub fn submit(time: Time, event: Event) {
  atomic Assembly {
    // The day's time never runs backward, whatever the caller's clock does.
    now = max(time, Journal.latest_time())
    apply(now, event)

    while Assembly.send_next_panel() is some(panel) { Journal.add(now, :sent(panel)) }
    for request in Assembly.turn_down_requests() { Journal.add(now, :turned_down(request)) }
    leaving = Assembly.release_jurors()
    if not leaving.is_empty() { Journal.add(now, :released(leaving)) }
  }
}

// Turns down what's pending, and sends home everybody who is in the room.
pub fn close_day(time: Time) {
  submit(time, :close_day) catch _ { panic("that's never refused") }
}

fn apply(now: Time, event: Event) {
  match event {
    :check_in(badge) => {
      Assembly.check_in(badge, now)
      Journal.add(now, :checked_in(badge))
    }
    :close_check_in => {
      Assembly.close_check_in()
      Journal.add(now, :check_in_closed)
    }
    :request(courtroom, size) => {
      request = Request { courtroom, size, made: now }
      Assembly.request_panel(request)
      Journal.add(now, :requested(request))
    }
    :cancel(courtroom) => {
      for request in Assembly.cancel_requests(courtroom) { Journal.add(now, :withdrawn(request)) }
    }
    :give_back(courtroom, badges) => {
      Assembly.take_back(courtroom, badges)
      Journal.add(now, :returned(courtroom, badges))
    }
    :close_courtroom(courtroom) => {
      for request in Assembly.close_courtroom(courtroom) { Journal.add(now, :withdrawn(request)) }
      Journal.add(now, :courtroom_done(courtroom))
    }
    :close_day => {
      Assembly.close_day()
      Journal.add(now, :day_closed)
    }
  }
}
