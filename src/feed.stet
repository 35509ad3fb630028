// A feed is the file or pipe that the badge reader or one courtroom writes to.
import cli
import io
import tasks
import ./feed_lines { Sender }

// With no file, it's standard input.
pub data Feed { sender: Sender, file: cli.File? }

pub fn Feed.path(self) -> Path? { @file?.path() }

// Returns the first two feeds that are one file or pipe, whatever their paths. It opens none of
// them.
pub fn find_same(feeds: [Feed]) -> (Feed, Feed)? {
  var seen = Map<(Int, Int), Feed>()
  for source in feeds {
    stat = source.stat() else continue
    if seen.get((stat.device, stat.inode)) is some(first) { return (first, source) }
    seen[(stat.device, stat.inode)] = source
  }

  none
}

// It's none if the feed can't be examined. Opening it will say why.
fn Feed.stat(self) -> io.Stat? {
  io.stat(@path() else "/dev/stdin") catch _ { none }
}

pub fn Feed.open(self) -> io.Reader { io.reader_or_stdin(@path()) }

// Reads the next line, or returns none at the feed's end. A named pipe has no end: once its writer
// has left, this waits for another, so that each line can come from its own `echo`.
pub fn Feed.next_live_line(self, edit reader: io.Reader) -> List<u8>? {
  loop {
    if reader.read_line() is some(line) { return line }
    path = try @path()
    if not is_named_pipe(path) { return none }
    was_silent = reader.position() == 0

    // The new reader opens before the old one closes, so the pipe keeps what's written in between.
    reader = io.reader(path)

    // This keeps a pipe that always ends at once from taking the whole core.
    if was_silent and tasks.sleep(50ms) is not :woke { return none }
  }
}

// A pipe that's inherited, as from a shell's `<(…)`, can never get another writer.
fn is_named_pipe(path: Path) -> Bool {
  is_inherited =
    ["/dev/fd/", "/dev/stdin", "/proc/"].any(start => path.display().starts_with(start))
  not is_inherited and io.stat(path)?.kind == :pipe
}

pub fn Feed.name(self) -> Str {
  match @sender {
    :badge_reader => "badge reader"
    :courtroom(courtroom) => courtroom
  }
}

pub fn Feed.name_and_path(self) -> Text {
  file = @file else return "{@name()} (standard input)"
  "{@name()} (\"{file.text()}\")"
}

// Says why a line was left out.
pub fn Feed.complain(self, line_number: Int, message: Str) {
  io.print_error("panels: {@name()}, line {line_number}: {message}")
}
