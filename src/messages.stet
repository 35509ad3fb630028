// Keeps a live day's refusals and warnings until standard error takes them, so that no feed has to
// wait for whoever reads it.
import exec
import net
import printf
import tasks

// Messages are kept in memory, which a flood of mistakes could otherwise use up.
const most_per_courtroom = 1_000_000

// A pipe takes this much in one piece, so the log can't land in the middle of a message.
const bytes_per_write = 4096

const message_added = tasks.Notify.new()
const room_made = tasks.Notify.new()

pub locked port Messages = Outbox { add, take_some, is_empty, count_about }

// A feed is known by its position in the day's list.
data Message { feed: Int, line: Text }

pub type Outbox { waiting: Deque<Message> = Deque(), counts: Map<Int, Int> = Map() }

pub fn Outbox.new() -> Outbox { Outbox {} }

fn Outbox.add(edit self, feed: Int, text: Str) {
  @waiting.push_back(Message { feed, line: "panels: {printf.replace_control_chars(text)}\n" })
  @counts.increment(feed)
  message_added.wake_all()
}

// Returns the oldest messages, as many as fit in one write, and at least one.
fn Outbox.take_some(edit self) -> Text? {
  var lines = try @take_one()
  while @waiting.first() is some(next) and lines.size + next.line.size <= bytes_per_write {
    lines.add(@take_one() else panic("there's a first"))
  }

  lines
}

fn Outbox.take_one(edit self) -> Text? {
  Message { feed, line } = try @waiting.pop_front()
  edit count = @counts.get(feed) else panic("it was counted as it was added")
  count -= 1
  if count == most_per_courtroom { room_made.wake_all() }
  line
}

fn Outbox.is_empty(self) -> Bool { @waiting.is_empty() }

fn Outbox.count_about(self, feed: Int) -> Int { @counts.get(feed) else 0 }

// Waits while too many of the messages that are kept are about this courtroom's feed.
pub fn wait_for_room(feed: Int) {
  _ = room_made.wait_until(forever, () => Messages.count_about(feed) <= most_per_courtroom)
}

// Standard error, opened so that a write to it holds up only its own task. Where the system won't
// allow that, a write holds up every task.
pub data Printer { stream: net.ConnId? }

pub fn Printer.open() -> Printer {
  Printer { stream: if Exec.standard_stream(:error) is :ok(stream) { stream } else { none } }
}

// Prints messages as they're added, until the task is canceled.
pub fn Printer.keep_printing(self) {
  while message_added.wait_until(forever, () => not Messages.is_empty()) { @print_all() }
}

// Prints every message that's kept, however long that takes. One that can't be written is dropped,
// since there's nowhere left to say so.
pub fn Printer.print_all(self) {
  tasks.uncanceled(forever, () => {
    while Messages.take_some() is some(lines) {
      if @stream is some(stream) { _ = Net.write(stream, lines) } else { _ = Stderr.write(lines) }
    }
  })
}
