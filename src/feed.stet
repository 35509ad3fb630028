// A feed is the file or pipe that the badge reader or one courtroom writes to.
import cli
import file_details
import io
import tasks
import ./feed_lines { Sender }
import ./pipe_lock { NameLocks }

// With no file, it's standard input.
pub data Feed { sender: Sender, file: cli.File? }

pub fn Feed.path(self) -> Path? { @file?.path() }

// Returns the first two feeds that are one file or pipe, whatever their paths. It opens none of
// them.
pub fn find_same(feeds: [Feed]) -> (Feed, Feed)? {
  var seen = Map<(Int, Int), Feed>()
  for source in feeds {
    stat = source.stat() else continue
    if seen.get((stat.device, stat.inode)) is some(first) { return (first, source) }
    seen[(stat.device, stat.inode)] = source
  }

  none
}

// It's none if the feed can't be examined. Opening it will say why.
fn Feed.stat(self) -> io.Stat? {
  io.stat(@path() else "/dev/stdin") catch _ { none }
}

pub data InUse { source: Text }

pub InUse is Shown {
  fn text(self) -> Text { "{@source} is in use by another run" }
}

// A run that has just been killed may take a moment to lose its locks.
const lock_wait = 250ms

// Locks the names of the feeds that are pipes, without opening any. Returns each feed's locks.
pub fn lock_names(feeds: [Feed]) -> List<NameLocks> {
  var locks = feeds.map(_ => NameLocks.new())

  // Every run goes in this order, so of two that start together, one gets all that it needs.
  real_paths = feeds.map(source => source.real_path() else "")
  for at in List.filled_by(feeds.size, at => at).sorted_by(at => real_paths[at][..]) {
    source = feeds[at]
    path = source.path() else continue
    if source.stat()?.kind == :pipe and not locks[at].try_lock(path, lock_wait) {
      fail InUse { source: source.name_and_path() }
    }
  }

  locks
}

fn Feed.real_path(self) -> Text? {
  io.real_path(try @path()) catch _ { none }
}

// Opening a pipe lets a waiting writer go ahead, and its line is lost if the run then stops. So the
// feeds that might stop it go first: any that isn't a pipe, and then pipes that have other names.
pub fn in_opening_order(feeds: [Feed]) -> List<Feed> {
  turns = feeds.map(source => (source.turn_to_open(), source))
  turns.sorted_by(((turn, _)) => turn).map(((_, source)) => source)
}

fn Feed.turn_to_open(self) -> Int {
  path = @path() else return 0
  details = file_details.metadata(path, follow: true) catch _ { none }
  if details?.kind != :pipe { 0 } else if details?.links != 1 { 1 } else { 2 }
}

// If the feed is a named pipe, returns a handle that keeps other runs from reading it.
pub fn Feed.lock_pipe(self) -> io.File? {
  path = try @path()
  if not is_named_pipe(path) { return none }
  pipe = io.open(path)
  if not pipe_lock.try_lock_pipe(pipe) { fail InUse { source: @name_and_path() } }
  pipe
}

pub fn Feed.open(self) -> io.Reader { io.reader_or_stdin(@path()) }

// Reads the next line, or returns none at the feed's end. A named pipe has no end: once its writer
// has left, this waits for another, so that each line can come from its own `echo`.
pub fn Feed.next_live_line(self, edit reader: io.Reader) -> List<u8>? {
  loop {
    if reader.read_line() is some(line) { return line }
    path = try @path()
    if not is_named_pipe(path) { return none }
    was_silent = reader.position() == 0

    // The new reader opens before the old one closes, so the pipe keeps what's written in between.
    reader = io.reader(path)

    // This keeps a pipe that always ends at once from taking the whole core.
    if was_silent and tasks.sleep(50ms) is not :woke { return none }
  }
}

// A pipe that's inherited, as from a shell's `<(…)`, can never get another writer.
fn is_named_pipe(path: Path) -> Bool {
  not pipe_lock.is_inherited(path) and io.stat(path)?.kind == :pipe
}

pub fn Feed.name(self) -> Str {
  match @sender {
    :badge_reader => "badge reader"
    :courtroom(courtroom) => courtroom
  }
}

pub fn Feed.name_and_path(self) -> Text {
  file = @file else return "{@name()} (standard input)"
  "{@name()} (\"{file.text()}\")"
}

// Says why a line was left out.
pub fn Feed.complain(self, line_number: Int, message: Str) {
  io.print_error("panels: {@name()}, line {line_number}: {message}")
}
