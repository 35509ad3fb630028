// A feed is the file or pipe that the badge reader or one courtroom writes to.
import io
import ./feed_lines { Sender }

// With no path, it's standard input.
pub data Feed { sender: Sender, path: Path? }

pub fn Feed.open(self) -> io.Reader { io.reader_or_stdin(@path) }

// Says why a line was left out.
pub fn Feed.complain(self, line_number: Int, message: Str) {
  name = match @sender {
    :badge_reader => "badge reader"
    :courtroom(courtroom) => courtroom
  }

  io.print_error("panels: {name}, line {line_number}: {message}")
}
