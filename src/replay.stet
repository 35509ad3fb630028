// Runs a recorded day, in which every line begins with its time.
import io
import ./clerk { Event }
import ./desk
import ./feed { Feed, FeedIndex }
import ./feed_lines
import ./stream { Stream }
import ./waiting_order { Time }

data TimedEvent { time: Time, feed_index: FeedIndex, number: Int, event: Event }

// Returns whether every line was accepted.
pub fn run(feeds: [Feed]) -> Bool {
  var events = List<TimedEvent>(), is_clean = true
  for feed_index, source in feeds {
    var reader = Stream.open(source), number = 0
    while reader.read_lines() is some(more) {
      for line in more {
        number += 1
        if feed_lines.is_blank_or_comment(line.text) { continue }
        (time, event) = feed_lines.parse_timed(source.sender, line.text) catch mistake {
          complain(source, number, mistake.message)
          is_clean = false
          continue
        }

        events.push(TimedEvent { time, feed_index, number, event })
      }
    }
  }

  events.sort_by(timed => timed.turn())
  var last_accepted: Time = 0
  for timed in events {
    desk.submit(timed.time, timed.event) catch refusal {
      complain(feeds[timed.feed_index], timed.number, refusal.message())
      is_clean = false
      continue
    }

    last_accepted = timed.time
  }

  desk.close_day(last_accepted)
  is_clean
}

// A recorded line brings its own time, so it does no harm if this has to wait.
fn complain(source: Feed, line_number: Int, why: Str) {
  io.print_error("panels: {source.complaint(line_number, why)}")
}

// Check-ins come first in their second, by badge number, so that a pending request breaks their tie
// as a later one would. Other lines keep the order in which they were read.
fn TimedEvent.turn(self) -> (Time, Int, Int) {
  if @event is :check_in(badge) { (@time, 0, badge) } else { (@time, 1, 0) }
}
