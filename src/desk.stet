// The clerks' desk, through which every task changes the room. It keeps a journal of what happened.
import tasks
import ./clerk { Clerk, Event, Notice }
import ./waiting_order { Time }

pub data Entry { time: Time, notice: Notice }

pub shared port Assembly = Clerk { handle }
pub shared port Journal = Entries { add, size, latest_time, starting_at }

const entry_added = tasks.Notify.new()

pub type Entries { entries: List<Entry> = [] }
  // Nothing that has been recorded is changed or lost.
  claim every method { (old @entries).is_prefix_of(@entries) }

pub fn Entries.new() -> Entries {
  claim result.entries.is_empty()

  Entries {}
}

fn Entries.add(edit self, time: Time, take notices: List<Notice>) {
  claim @entries == old @entries + notices.map(notice => Entry { time, notice })

  for notice in take notices { @entries.push(Entry { time, notice }) }
  entry_added.wake_all()
}

fn Entries.size(self) -> Size { @entries.size }

fn Entries.latest_time(self) -> Time {
  claim if @entries.last() is some(entry) { result == entry.time }

  @entries.last()?.time else 0
}

fn Entries.starting_at(self, first: Size) -> List<Entry> {
  claim result == @entries[first..]

  copy @entries[first..]
}

// Waits for entries beyond the first `seen`, and returns them, or none if the task is canceled.
// They never stop partway through an event's.
pub fn wait_for_entries(seen: Size) -> List<Entry>? {
  if not entry_added.wait_until(forever, () => Journal.size() > seen) { return none }
  Journal.starting_at(seen)
}

// Carries out an event and all that follows from it, as one step: no other task sees a panel that
// has been taken from the room but not recorded. An event that's refused changes nothing.
pub fn submit(time: Time, event: Event) {
  // The clerk gets this event once. The day's time never runs backward, whatever the caller's
  // clock does.
  claim Assembly.handle.calls.size == 1
  claim before Assembly.handle(now, handled) {
    handled == event and last Journal.latest_time returned latest and now == max(time, latest)
  }

  // What's recorded is just what the clerk did, once. A refusal is passed on, and isn't recorded.
  claim before Journal.add(recorded_at, recorded) {
    last Assembly.handle(now, _) returned notices and recorded == notices and recorded_at == now
  }

  claim succeeds == Assembly.handle returned _
  claim if succeeds { Journal.add.calls.size == 1 } else { Journal.add never called }

  atomic Assembly {
    now = max(time, Journal.latest_time())
    Journal.add(now, Assembly.handle(now, event))
  }
}

// Turns down what's pending, and sends home everybody who is in the room.
pub fn close_day(time: Time) {
  submit(time, :close_day) catch _ { panic("that's never refused") }
}
