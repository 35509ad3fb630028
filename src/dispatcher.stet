// Takes the inbox's lines to the desk in the order they were read, except that a courtroom which
// has sent more than fits in one turn has to wait for the others.
import tasks
import ./feed { Feed, FeedIndex }
import ./feed_lines
import ./inbox { FeedEnd, Inbox, Item }
import ./intake { Complaints, Intake, Origin }
import ./messages { Messages }
import ./splitter { Line }
import ./waiting_order { Time }

const courtroom_turn = 10ms

// After a signal, how long the summary waits for the courtrooms' lines that have been read.
const time_to_catch_up = 3s

type Dispatcher {
  feeds: [Feed],
  intake: Intake,
  backlogs: List<Deque<Item>>,
  // the feeds that have a backlog, in the order of their next turns
  behind: Deque<FeedIndex> = Deque(),
  unfinished: Set<FeedIndex>,  // those that haven't yet said `done` or come to their end
  still_read: Set<FeedIndex>,  // those that haven't come to their end
  deadline: MonotonicTime? = none,
}

// Runs until every feed has finished or the task is canceled. It then calls `stop_reading`, and
// answers all that had been read. Returns whether every line was accepted.
pub fn run(feeds: [Feed], stop_reading: fn()) -> Bool {
  all_feeds = Set.of(feed.indexes(feeds))
  var day = Dispatcher {
    feeds,
    intake: Intake.new(feeds),
    backlogs: feeds.map(_ => Deque<Item>()),
    unfinished: all_feeds,
    still_read: all_feeds,
  }

  with Complaints = Queued {} {
    while not day.unfinished.is_empty() and not tasks.is_canceled() { day.do_round() }
    stop_reading()
    day.deadline = Clock.monotonic() + time_to_catch_up
    tasks.uncanceled(forever, () => {
      while not day.still_read.is_empty() { day.do_round() }
    })
  }

  day.intake.is_clean
}

type Queued {}

Queued is Complaints {
  fn add(self, feed_index: FeedIndex, text: Str) { Messages.add(feed_index, text) }
}

// Gives a turn to each batch that's new, and then to one feed that's behind. No line gets a later
// time than a swipe that has yet to be carried out, which would make the desk move that one too.
fn Dispatcher.do_round(edit self) {
  if @behind.is_empty() { inbox.wait_for_batch() }
  tasks.uncanceled(forever, () => {
    (batches, now) = Inbox.take_all()
    for batch in take batches {
      was_behind = not @backlogs[batch.feed_index].is_empty()
      for item in take batch.items { @backlogs[batch.feed_index].push_back(item) }
      if not was_behind { @take_turn(batch.feed_index, batch.time) }
    }

    if @behind.pop_front() is some(feed_index) { @take_turn(feed_index, now) }
  })
}

// The badge reader's turn has no limit, so that its swipes keep the time when they were read.
fn Dispatcher.take_turn(edit self, feed_index: FeedIndex, time: Time) {
  turn_ends = Clock.monotonic() + courtroom_turn
  var count = 0
  while @backlogs[feed_index].pop_front() is some(item) {
    match item {
      :line(origin, line) => @handle(origin, time, line)
      :warning(text) => Messages.add(feed_index, text)
      :end(end) => @note_end(feed_index, end)
    }

    count += 1
    _ = tasks.yield_now()  // for the printers, and for a signal
    if @is_courtroom(feed_index) and Clock.monotonic() >= turn_ends { break }
  }

  Inbox.settle(feed_index, count)
  if not @backlogs[feed_index].is_empty() { @behind.push_back(feed_index) }
}

fn Dispatcher.is_courtroom(self, feed_index: FeedIndex) -> Bool {
  @feeds[feed_index].sender is :courtroom(_)
}

fn Dispatcher.handle(edit self, origin: Origin, time: Time, line: Line) {
  feed_index = origin.feed_index
  if line.is_cut_off { return @intake.leave_out(origin, "no line ending") }
  event = feed_lines.parse_live(@feeds[feed_index].sender, line.text) catch mistake {
    return @intake.leave_out(origin, mistake.message)
  }

  if @is_courtroom(feed_index) and @deadline is some(deadline) and Clock.monotonic() > deadline {
    return @intake.leave_out(origin, "the day closed before its turn")
  }

  if @intake.submit(origin, time, event) and event is :close_check_in | :close_courtroom(_) {
    @unfinished.swap_remove(feed_index)
  }
}

// A feed that ends without `done` may have crashed, so nobody is sent home over it.
fn Dispatcher.note_end(edit self, feed_index: FeedIndex, end: FeedEnd) {
  name = @feeds[feed_index].name()
  match end {
    :ran_out => if @unfinished.has(feed_index) {
      Messages.add(feed_index, "{name} has ended without `done`, so nothing more is read from it")
    }
    :failed(why) => @intake.complain(feed_index, why)
    :stopped => {}
  }

  @unfinished.swap_remove(feed_index)
  @still_read.swap_remove(feed_index)
}
