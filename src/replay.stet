// Runs a recorded day, in which every line begins with its time.
import ./clerk { Event }
import ./desk
import ./feed { Feed, FeedIndex }
import ./feed_lines
import ./intake { Complaints, Intake, LineCounter, Origin }
import ./messages
import ./stream { Stream }
import ./waiting_order { Time }

data TimedEvent { origin: Origin, time: Time, event: Event }

// Returns whether every line was accepted.
pub fn run(feeds: [Feed]) -> Bool {
  with Complaints = PrintedAtOnce {} {
    var day = Intake.new(feeds)
    var events = read_events(feeds, edit day), last_accepted: Time = 0
    events.sort_by(timed => timed.turn())
    for timed in events {
      if day.submit(timed.origin, timed.time, timed.event) { last_accepted = timed.time }
    }

    desk.close_day(last_accepted)
    day.is_clean
  }
}

fn read_events(feeds: [Feed], edit day: Intake) -> List<TimedEvent> {
  var events = List<TimedEvent>()
  for feed_index, source in feeds {
    var reader = Stream.open(source), counter = LineCounter.new(feed_index)
    while reader.read_lines() is some(lines) {
      for line in lines {
        origin = counter.add(line) else continue
        (time, event) = feed_lines.parse_timed(source.sender, line.text) catch mistake {
          day.leave_out(origin, mistake.message)
          continue
        }

        events.push(TimedEvent { origin, time, event })
      }
    }
  }

  events
}

// Check-ins come first in their second, by badge number, so that a pending request breaks their tie
// as a later one would. Other lines keep the order in which they were read.
fn TimedEvent.turn(self) -> (Time, Int, Int) {
  if @event is :check_in(badge) { (@time, 0, badge) } else { (@time, 1, 0) }
}

// A recorded line brings its own time, so it does no harm if printing has to wait.
type PrintedAtOnce {}

PrintedAtOnce is Complaints {
  fn add(self, _feed_index: FeedIndex, text: Str) { messages.print_now(text) }
}
