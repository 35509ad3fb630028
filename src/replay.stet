// Runs a recorded day, in which every line begins with its time.
import io
import ./clerk { Event }
import ./desk
import ./feed { Feed }
import ./feed_lines
import ./waiting_order { Time }

data Line { time: Time, feed: Size, number: Int, event: Event }

// Returns whether every line was accepted.
pub fn run(feeds: [Feed]) -> Bool {
  var lines = List<Line>(), is_clean = true
  for at, source in feeds {
    var stream = source.open(), number = 0
    while stream.read_lines() is some(more) {
      for line in more {
        number += 1
        if feed_lines.is_blank_or_comment(line.text) { continue }
        (time, event) = feed_lines.parse_timed(source.sender, line.text) catch mistake {
          complain(source, number, mistake.message)
          is_clean = false
          continue
        }

        lines.push(Line { time, feed: at, number, event })
      }
    }
  }

  lines.sort_by(line => line.turn())
  var last_accepted: Time = 0
  for line in lines {
    desk.submit(line.time, line.event) catch refusal {
      complain(feeds[line.feed], line.number, refusal.message())
      is_clean = false
      continue
    }

    last_accepted = line.time
  }

  desk.close_day(last_accepted)
  is_clean
}

// A recorded line brings its own time, so it does no harm if this has to wait.
fn complain(source: Feed, line_number: Int, why: Str) {
  io.print_error("panels: {source.complaint(line_number, why)}")
}

// Check-ins come first in their second, by badge number, so that a pending request breaks their tie
// as a later one would. Other lines keep the order in which they were read.
fn Line.turn(self) -> (Time, Int, Int) {
  if @event is :check_in(badge) { (@time, 0, badge) } else { (@time, 1, 0) }
}
