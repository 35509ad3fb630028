// A feed is the file or pipe that the badge reader or one courtroom writes to.
import io
import tasks
import ./feed_lines { Sender }

// With no path, it's standard input.
pub data Feed { sender: Sender, path: Path? }

pub fn Feed.open(self) -> io.Reader { io.reader_or_stdin(@path) }

// Reads the next line, or returns none at the feed's end. A named pipe has no end: once its writer
// has left, this waits for another, so that each line can come from its own `echo`.
pub fn Feed.next_live_line(self, edit reader: io.Reader) -> List<u8>? {
  loop {
    if reader.read_line() is some(line) { return line }
    path = try @path
    if not is_named_pipe(path) { return none }
    was_silent = reader.position() == 0

    // The new reader opens before the old one closes, so the pipe keeps what's written in between.
    reader = io.reader(path)

    // This keeps a pipe that always ends at once from taking the whole core.
    if was_silent and tasks.sleep(50ms) is not :woke { return none }
  }
}

// A pipe that's inherited, as from a shell's `<(…)`, can never get another writer.
fn is_named_pipe(path: Path) -> Bool {
  is_inherited =
    ["/dev/fd/", "/dev/stdin", "/proc/"].any(start => path.display().starts_with(start))
  not is_inherited and io.stat(path)?.kind == :pipe
}

pub fn Feed.name(self) -> Str {
  match @sender {
    :badge_reader => "badge reader"
    :courtroom(courtroom) => courtroom
  }
}

// Says why a line was left out.
pub fn Feed.complain(self, line_number: Int, message: Str) {
  io.print_error("panels: {@name()}, line {line_number}: {message}")
}
