// What the command says on standard error. A live day's refusals and warnings are kept until that
// takes them, so that no feed has to wait for whoever reads it.
import exec
import io
import net
import printf
import tasks
import ./feed { FeedIndex }

pub const command_name = "panels"

fn signed(text: Str) -> Text { "{command_name}: {text}" }

// This holds up every task until standard error takes the message.
pub fn print_now(text: Str) { io.print_error(signed(text)) }

// Messages are kept in memory, which a flood of mistakes could otherwise use up.
const most_per_courtroom = 1_000_000

// One write for each message would be slower than a flood of mistakes.
const bytes_per_write = 4096

const message_added = tasks.Notify.new()
const printer_caught_up = tasks.Notify.new()

pub locked port Messages = Outbox { add, take_some, is_empty, count_about }

data Message { feed_index: FeedIndex, line: Text }

pub type Outbox { waiting: Deque<Message> = Deque(), counts: Map<FeedIndex, Int> = Map() }

pub fn Outbox.new() -> Outbox { Outbox {} }

fn Outbox.add(edit self, feed_index: FeedIndex, text: Str) {
  line = signed(printf.replace_control_chars(text)) + "\n"
  @waiting.push_back(Message { feed_index, line })
  @counts.increment(feed_index)
  message_added.wake_all()
}

// Returns the oldest messages, as many as fit in one write, and at least one.
fn Outbox.take_some(edit self) -> Text? {
  var lines = try @take_one()
  while @waiting.first() is some(next) and lines.size + next.line.size <= bytes_per_write {
    lines.add(@take_one() else panic("there's a first"))
  }

  lines
}

fn Outbox.take_one(edit self) -> Text? {
  Message { feed_index, line } = try @waiting.pop_front()
  edit count = @counts.get(feed_index) else panic("it was counted as it was added")
  count -= 1
  if count == most_per_courtroom { printer_caught_up.wake_all() }
  line
}

fn Outbox.is_empty(self) -> Bool { @waiting.is_empty() }

fn Outbox.count_about(self, feed_index: FeedIndex) -> Int { @counts.get(feed_index) else 0 }

// Waits while too many of the messages that are kept are about this courtroom's feed.
pub fn wait_for_printer(feed_index: FeedIndex) {
  _ = printer_caught_up.wait_until(
    forever,
    () => Messages.count_about(feed_index) <= most_per_courtroom,
  )
}

// The way to standard error. If the log goes to the same place, the two share standard output,
// whose writes take turns and so keep their lines whole. Only `blocking` holds up other tasks, and
// it's for when the system refuses a stream.
pub type Printer = with_the_log | own_stream(net.ConnId) | blocking

pub fn Printer.open() -> Printer {
  is_shared = io.is_same_file("/dev/stdout", "/dev/stderr") catch _ { false }
  if is_shared { return :with_the_log }
  if Exec.standard_stream(:error) is :ok(stream) { :own_stream(stream) } else { :blocking }
}

// Prints messages as they're added, until the task is canceled.
pub fn Printer.keep_printing(self) {
  while message_added.wait_until(forever, () => not Messages.is_empty()) { @print_all() }
}

// Prints every message that's kept, however long that takes.
pub fn Printer.print_all(self) {
  tasks.uncanceled(forever, () => {
    while Messages.take_some() is some(lines) { @write(lines) }
  })
}

// What can't be written is dropped, since there's nowhere left to say so.
fn Printer.write(self, lines: Str) {
  match self {
    :with_the_log => io.write_stdout(lines) catch _ {}
    :own_stream(stream) => _ = Net.write(stream, lines)
    :blocking => _ = Stderr.write(lines)
  }
}
