// What becomes of a feed's lines on their way to the desk, in a replay and a live day alike. Each
// is numbered, and unless it's blank or a comment, it's either carried out or reported.
import ./clerk { Event }
import ./desk
import ./feed { Feed, FeedIndex }
import ./feed_lines
import ./splitter { Line }
import ./waiting_order { Time }

// Where a line came from.
pub data Origin { feed_index: FeedIndex, line_number: Int }

// Counts one feed's lines.
pub type LineCounter { feed_index: FeedIndex, count: Int = 0 }

pub fn LineCounter.new(feed_index: FeedIndex) -> LineCounter { LineCounter { feed_index } }

// Returns none for a blank line or a comment, which is counted and goes no further.
pub fn LineCounter.add(edit self, line: Line) -> Origin? {
  @count += 1
  if feed_lines.is_blank_or_comment(line.text) { return none }
  Origin { feed_index: @feed_index, line_number: @count }
}

// A replay prints these at once, and a live day queues them.
pub port Complaints {
  add(feed_index: FeedIndex, text: Str)
}

pub type Intake {
  feeds: [Feed],
  pub readonly is_clean: Bool = true,  // nothing has been left out
}

pub fn Intake.new(feeds: [Feed]) -> Intake { Intake { feeds } }

// Returns whether the desk accepted the line's event.
pub fn Intake.submit(edit self, origin: Origin, time: Time, event: Event) -> Bool {
  desk.submit(time, event) catch refusal {
    @leave_out(origin, refusal.message())
    return false
  }

  true
}

pub fn Intake.leave_out(edit self, origin: Origin, why: Str) {
  name = @feeds[origin.feed_index].name()
  @complain(origin.feed_index, "{name}, line {origin.line_number}: {why}")
}

// Reports that something in this feed has been left out.
pub fn Intake.complain(edit self, feed_index: FeedIndex, text: Str) {
  Complaints.add(feed_index, text)
  @is_clean = false
}
