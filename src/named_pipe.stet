// Reads a named pipe by its name. It has no end: one writer may follow another, so that each line
// can come from its own `echo`, and a new pipe may take the name.
import file_details
import io
import tasks
import ./pipe_lock { NameLocks }
import ./splitter { Line, Splitter }

// Together, these have to stay well under the two seconds that README.md promises.
const time_between_looks = 250ms
const time_to_replace = 1s

pub table Trouble | message: Str {
  missing         | "is missing"
  not_a_pipe      | "isn't a pipe"
  unreadable      | "can't be opened"
  in_use          | "is in use by another feed or run"
}

pub fn is_named_pipe(path: Path) -> Bool { not is_inherited(path) and io.stat(path)?.kind == :pipe }

// A pipe that's inherited, as from a shell's `<(…)`, can never get another writer.
fn is_inherited(path: Path) -> Bool {
  ["/dev/fd/", "/dev/stdin", "/proc/"].any(start => path.display().starts_with(start))
}

// A path that can't be examined, such as a loop of links, leads to nothing that could be read.
fn file_at(path: Path) -> io.Stat? {
  io.stat(path) catch _ { none }
}

fn leads_to(path: Path, file: io.Stat) -> Bool { file_at(path)?.is_same_file(file) == true }

pub unique type NamedPipe {
  path: Path,
  locks: NameLocks,
  all_feeds: Frozen<List<Path>>,
  pipes: List<Pipe> = [],  // the one with the name, and older ones that may still have writers
  outage: Outage = :over,
}

type Outage = over | since(MonotonicTime) | reported

// Returns none if another run has the pipe. The locks are those on the path's names.
pub fn NamedPipe.open(
  path: Path,
  take locks: NameLocks,
  take all_feeds: Frozen<List<Path>>,
) -> NamedPipe? {
  NamedPipe { path, locks, all_feeds, pipes: [try Pipe.of(io.open(path))] }
}

// Waits for more lines, and returns none only if the task is canceled. Calls `warn` once for each
// spell without a pipe.
pub fn NamedPipe.read_lines(edit self, warn: fn(Trouble)) -> List<Line>? {
  loop {
    for edit pipe in @pipes {
      if not pipe.lines.is_empty() { return replace(edit pipe.lines, []) }
    }

    if tasks.is_canceled() { return none }
    match @follow_name() catch _ { Trouble.unreadable } {
      none => @outage = :over
      some(trouble) => if @is_time_to_warn() { warn(trouble) }
    }

    @wait_for_any_pipe()
  }
}

// Returns all that has been read and not yet returned, for when the reading stops.
pub fn NamedPipe.take_rest(edit self) -> List<Line> {
  var rest = List<Line>()
  for edit pipe in @pipes {
    rest.append(replace(edit pipe.lines, []) + pipe.splitter.cut_off())
  }

  rest
}

fn NamedPipe.is_time_to_warn(edit self) -> Bool {
  if @outage is :over { @outage = :since(Clock.monotonic()) }
  :since(start) = @outage else return false
  if Clock.monotonic() - start < time_to_replace { return false }
  @outage = :reported
  true
}

// Gets ready to read the pipe that has the name now, and lets go of those that are finished with.
fn NamedPipe.follow_name(edit self) -> Trouble? {
  named = file_at(@path)
  for edit pipe in @pipes { pipe.note_holder_of_name(named) }
  @pipes.retain(pipe => pipe.has_name or pipe.may_have_writer(@all_feeds))

  if (named else return :missing).kind != :pipe { return :not_a_pipe }
  if @pipes.first_where(pipe => pipe.has_name) is some(pipe) {
    if pipe.state is not :writers_left { return none }
  } else if not @locks.try_lock(@path, 0s) {
    return :in_use
  }

  // The name may have changed hands again, so this goes by what was opened.
  file = io.open(@path)
  opened = file.stat()
  if opened.kind != :pipe { return :not_a_pipe }
  if @pipes.find_where(pipe => pipe.stat.is_same_file(opened)) is some(at) {
    @pipes[at].state = :awaiting_writer(file)
  } else if @all_feeds.any(path => is_inherited(path) and leads_to(path, opened)) {
    return :in_use  // Those hold no locks.
  } else {
    @pipes.push(Pipe.of(file) else return :in_use)
  }

  none
}

// Returns once something has been read, or it's time for another look at the name.
fn NamedPipe.wait_for_any_pipe(edit self) {
  if @pipes.is_empty() {
    _ = tasks.sleep(time_between_looks)
    return
  }

  tasks.limit_waits(time_between_looks, () => tasks.each(edit @pipes, (_, pipe) => {
    pipe.read() catch io.Error { reason: :busy | :canceled, .. } {}  // These lose nothing.

    // The others get a turn first, so that a busy pipe can't keep them from being read.
    _ = tasks.sleep(0s)
    tasks.cancel_siblings()
  }))
}

// One pipe. Its file stays open between writers, which keeps its lock and whatever they've written.
unique type Pipe {
  file: io.File,
  stat: io.Stat,
  offset: Size = 0,
  has_name: Bool = true,
  state: State = :unused,
  splitter: Splitter = Splitter.new(),
  lines: List<Line> = [],
}

// A handle that has seen a writer ends at once whenever there's none, but a fresh one waits for the
// next. So the pipe's own handle tells when it's finished with, and a fresh one does the waiting.
type State = unused | reading | writers_left | awaiting_writer(io.File)

// Returns none if somebody else has the pipe.
fn Pipe.of(take file: io.File) -> Pipe? {
  if not pipe_lock.try_lock_pipe(file) { return none }
  Pipe { stat: file.stat(), file }
}

fn Pipe.note_holder_of_name(edit self, named: io.Stat?) {
  had_name = replace(edit @has_name, named?.is_same_file(@stat) == true)

  // A writer may have opened it just before it lost the name, so it's read to its end once more.
  if had_name and not @has_name and @state is not :unused { @state = :reading }
}

// Nothing shows whether an unused pipe has a writer who has yet to speak. So it's taken to, unless
// it has been moved to another feed's name.
fn Pipe.may_have_writer(self, all_feeds: [Path]) -> Bool {
  if @state is not :unused { return @state is not :writers_left }
  file_details.metadata_of(@file).links == 0 or not all_feeds.any(path => leads_to(path, @stat))
}

// Waits for more bytes, or for the writers to leave. That cuts off a line that they left
// unfinished.
fn Pipe.read(edit self) {
  if @next_chunk() is some(chunk) {
    @lines.append(@splitter.add(chunk))
    @state = :reading
  } else {
    @lines.append(@splitter.cut_off())
    @state = :writers_left
  }
}

fn Pipe.next_chunk(edit self) -> List<u8>? {
  :awaiting_writer(fresh) = @state else return @file.next_at(edit @offset)
  var start: Size = 0
  chunk = fresh.next_at(edit start)

  // This keeps a pipe that always ends at once from taking the whole core.
  if chunk is none { _ = tasks.sleep(50ms) }
  chunk
}
