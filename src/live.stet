// Runs the day as it happens, with a task for each feed.
import sockets
import tasks
import ./day_clock { DayClock, Today }
import ./desk
import ./feed { Feed, Input }
import ./feed_lines
import ./messages { Messages, Outbox, Printer }
import ./pipe_lock { NameLocks }
import ./splitter { Line }

// The feeds that haven't yet said `done` or come to their end.
shared port Unfinished = FeedSet { has, remove, is_empty }

type FeedSet { positions: Set<Int> }

fn FeedSet.has(self, position: Int) -> Bool { @positions.has(position) }

fn FeedSet.remove(edit self, position: Int) { @positions.swap_remove(position) }

fn FeedSet.is_empty(self) -> Bool { @positions.is_empty() }

unique type Listener { source: Feed, input: Input, line_number: Int = 0, is_clean: Bool = true }

// Runs until every feed has finished or a signal arrives, and then closes the day. Returns whether
// every line was accepted.
pub fn run(feeds: [Feed], edit locks: [NameLocks]) -> Bool {
  printer = Printer.open()
  with Messages = Outbox.new() {
    is_clean = tasks.cancel_when(() => run_feeds(feeds, edit locks), () => printer.keep_printing())
    printer.print_all()
    is_clean
  }
}

fn run_feeds(feeds: [Feed], edit locks: [NameLocks]) -> Bool {
  // Nothing here prints, which would hold up a feed for as long as nobody reads the output.
  claim never uses Stdout
  claim never uses Stderr
  claim never uses network.io

  locations = Frozen.of(feeds.map(source => source.location()))
  var listeners = feed.opening_order(feeds).map(at => Listener {
    source: feeds[at],
    input: feeds[at].open_live(edit locks[at], locations),
  })

  positions = Set.of(List.filled_by(feeds.size, at => at))
  with Today = DayClock.start(), Unfinished = FeedSet { positions } {
    _ = sockets.until_signal([:int, :term, :hup], 5s, () => {
      tasks.each(edit listeners, (position, listener) => listener.listen(position))
    })

    desk.close_day(Today.now())
  }

  listeners.all(listener => listener.is_clean)
}

// A feed is still read after its `done`, so that a late line gets an answer and doesn't leave its
// writer hanging. One that ends without `done` may have crashed, so nobody is sent home over it.
fn Listener.listen(edit self, position: Int) {
  while not Unfinished.is_empty() {
    lines = @next_lines(position) else break
    for line in lines { @handle(position, line) }
  }

  rest = @input.take_rest()
  for line in rest { @handle(position, line) }
  Unfinished.remove(position)
  if Unfinished.is_empty() { tasks.cancel_siblings() }
}

fn Listener.next_lines(edit self, position: Int) -> List<Line>? {
  if @source.sender is :courtroom(_) { messages.wait_for_room(position) }
  lines = @source.next_live_lines(edit @input, warning => Messages.add(position, warning)) catch e {
    if e.reason is not :canceled {
      Messages.add(position, "{e}")
      @is_clean = false
    }

    return none
  }

  if lines is none and Unfinished.has(position) and not tasks.is_canceled() {
    Messages.add(
      position,
      "{@source.name()} has ended without `done`, so nothing more is read from it",
    )
  }

  lines
}

fn Listener.handle(edit self, position: Int, line: Line) {
  @line_number += 1
  if feed_lines.is_blank_or_comment(line.text) { return }
  if line.is_cut_off { return @leave_out(position, "no line ending") }
  event = feed_lines.parse_live(@source.sender, line.text) catch mistake {
    return @leave_out(position, mistake.message)
  }

  desk.submit(Today.now(), event) catch refusal { return @leave_out(position, refusal.message()) }
  if event is :close_check_in | :close_courtroom(_) { Unfinished.remove(position) }
}

fn Listener.leave_out(edit self, position: Int, why: Str) {
  Messages.add(position, @source.complaint(@line_number, why))
  @is_clean = false
}
