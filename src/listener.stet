// Reads the live feeds into the inbox, with a task for each. They have a thread to themselves, so
// that a swipe is timed at once, however long the clerk takes over another line.
import cores
import tasks
import ./feed { Feed, FeedIndex }
import ./inbox { FeedEnd, Inbox, Item }
import ./intake { LineCounter }
import ./live_input { Input }
import ./messages
import ./named_pipe { Trouble }
import ./splitter { Line }

// A feed isn't read while it's more than this many lines ahead of the clerk. A swipe is only timed
// once it's read, so the badge reader's lead is more than a day's swipes.
const courtroom_lead = 100
const badge_reader_lead = 100_000

pub unique type Listener { feed_index: FeedIndex, source: Feed, input: Input, counter: LineCounter }

pub fn Listener.new(feed_index: FeedIndex, take source: Feed, take input: Input) -> Listener {
  Listener { feed_index, source, input, counter: LineCounter.new(feed_index) }
}

// A thread can't change what it captures, so it takes its listeners from here.
locked port Handover = Listeners { take_all }

type Listeners { all: List<Listener> }

fn Listeners.take_all(edit self) -> List<Listener> { replace(edit @all, []) }

// Returns once every feed has ended, or soon after the task is canceled.
pub fn listen_to_all(take all: List<Listener>) {
  with Handover = Listeners { all } {
    // Core 0 is the caller's, and is left to its other tasks.
    cores.each(2, core => {
      if core == 0 { return }
      var listeners = Handover.take_all()
      tasks.each(edit listeners, (_, listener) => listener.listen())
    })
  }
}

// A feed is still read after its `done`, so that a late line gets an answer and doesn't leave its
// writer hanging.
fn Listener.listen(edit self) {
  end = @read_to_end() catch e {
    if e.reason is :canceled { FeedEnd.stopped } else { FeedEnd.failed("{e}") }
  }

  rest = @input.take_rest()
  Inbox.add(@feed_index, @to_items(rest) + [:end(end)])
}

fn Listener.read_to_end(edit self) -> FeedEnd {
  feed_index = @feed_index
  name = @source.name_and_path()
  while @wait_to_read() {
    lines = @input.read_lines(trouble => warn(feed_index, name, trouble)) else break
    items = @to_items(lines)
    if not items.is_empty() { Inbox.add(feed_index, items) }
  }

  if tasks.is_canceled() { :stopped } else { :ran_out }
}

fn warn(feed_index: FeedIndex, name: Str, trouble: Trouble) {
  Inbox.add(feed_index, [:warning("{name} {trouble.message}, so it can't be read for now")])
}

// Returns false if the task is canceled.
fn Listener.wait_to_read(self) -> Bool {
  match @source.sender {
    :badge_reader => inbox.wait_for_clerk(@feed_index, badge_reader_lead)
    :courtroom(_) => {
      inbox.wait_for_clerk(@feed_index, courtroom_lead)
      messages.wait_for_printer(@feed_index)
    }
  }

  tasks.yield_now()
}

fn Listener.to_items(edit self, take lines: List<Line>) -> List<Item> {
  var items = List<Item>()
  for line in take lines {
    if @counter.add(line) is some(origin) { items.push(:line(origin, line)) }
  }

  items
}
