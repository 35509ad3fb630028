// A feed is the file or pipe that the badge reader or one courtroom writes to.
import cli
import file_details
import io
import ./feed_lines { Sender }
import ./named_pipe { NamedPipe }
import ./pipe_lock { NameLocks }
import ./splitter { Line, Splitter }

// With no file, it's standard input.
pub data Feed { sender: Sender, file: cli.File? }

// A feed's position in the day's list, which begins with the badge reader.
pub type FeedIndex = Size

pub fn indexes(feeds: [Feed]) -> List<FeedIndex> { List.filled_by(feeds.size, index => index) }

pub fn Feed.path(self) -> Path? { @file?.path() }

// A path that leads to the feed, even if it's standard input.
pub fn Feed.location(self) -> Path { @path() else "/dev/stdin" }

// Returns the first two feeds that are one file or pipe, whatever their paths. It opens none of
// them.
pub fn find_same(feeds: [Feed]) -> (Feed, Feed)? {
  var seen = Map<(Int, Int), Feed>()
  for source in feeds {
    stat = source.stat() else continue
    if seen.get((stat.device, stat.inode)) is some(first) { return (first, source) }
    seen[(stat.device, stat.inode)] = source
  }

  none
}

// It's none if the feed can't be examined. Opening it will say why.
fn Feed.stat(self) -> io.Stat? {
  io.stat(@location()) catch _ { none }
}

pub data InUse { source: Text }

pub InUse is Shown {
  fn text(self) -> Text { "{@source} is in use by another run" }
}

// A run that has just been killed may take a moment to lose its locks.
const lock_wait = 250ms

// Locks the names of the feeds that are pipes, without opening any. Returns each feed's locks.
pub fn lock_names(feeds: [Feed]) -> List<NameLocks> {
  var locks = feeds.map(_ => NameLocks.new())

  // Every run goes in this order, so of two that start together, one gets all that it needs.
  real_paths = feeds.map(source => source.real_path() else "")
  for feed_index in indexes(feeds).sorted_by(feed_index => real_paths[feed_index][..]) {
    source = feeds[feed_index]
    path = source.path() else continue
    if source.stat()?.kind == :pipe and not locks[feed_index].try_lock(path, lock_wait) {
      fail InUse { source: source.name_and_path() }
    }
  }

  locks
}

fn Feed.real_path(self) -> Text? {
  io.real_path(try @path()) catch _ { none }
}

// Opening a pipe lets a waiting writer go ahead, and its line is lost if the run then stops. So the
// feeds that might stop it go first: any that isn't a pipe, and then pipes that have other names.
pub fn opening_order(feeds: [Feed]) -> List<FeedIndex> {
  turns = feeds.map(source => source.turn_to_open())
  indexes(feeds).sorted_by(feed_index => turns[feed_index])
}

fn Feed.turn_to_open(self) -> Int {
  path = @path() else return 0
  details = file_details.metadata(path, follow: true) catch _ { none }
  if details?.kind != :pipe { 0 } else if details?.links != 1 { 1 } else { 2 }
}

// A feed that's read once, to its end.
pub unique type Stream {
  reader: io.Reader,
  splitter: Splitter = Splitter.new(),
  has_ended: Bool = false,
}

pub fn Feed.open(self) -> Stream { Stream { reader: io.reader_or_stdin(@path()) } }

// Reads some more, and returns the lines that end there. It's none once there are no more.
pub fn Stream.read_lines(edit self) -> List<Line>? {
  if @has_ended { return none }
  if @reader.next() is some(chunk) { return @splitter.add(chunk) }
  @has_ended = true
  @splitter.finish()
}

// Where a live feed's lines come from. Only a named pipe has no end.
pub type Input = named(NamedPipe) | once(Stream)

// Returns all that has been read and not yet returned, for when the reading stops.
pub fn Input.take_rest(edit self) -> List<Line> {
  match edit self {
    :once(stream) => stream.splitter.cut_off()
    :named(pipe) => pipe.take_rest()
  }
}

// A named pipe takes over the feed's locks, since they have to follow its name.
pub fn Feed.open_live(self, edit locks: NameLocks, all_feeds: Frozen<List<Path>>) -> Input {
  if @path() is some(path) and named_pipe.is_named_pipe(path) {
    pipe = NamedPipe.open(path, replace(edit locks, NameLocks.new()), all_feeds)
    return :named(take pipe else fail InUse { source: @name_and_path() })
  }

  :once(@open())
}

// Reads the next lines, or returns none at the feed's end.
pub fn Feed.next_live_lines(self, edit input: Input, warn: fn(Text)) -> List<Line>? {
  match edit input {
    :once(stream) => stream.read_lines()
    :named(pipe) => pipe.read_lines(
      trouble => warn("{@name_and_path()} {trouble.message}, so it can't be read for now")
    )
  }
}

pub fn Feed.name(self) -> Str {
  match @sender {
    :badge_reader => "badge reader"
    :courtroom(courtroom) => courtroom
  }
}

pub fn Feed.name_and_path(self) -> Text {
  file = @file else return "{@name()} (standard input)"
  "{@name()} (\"{file.text()}\")"
}

// Says why a line was left out.
pub fn Feed.complaint(self, line_number: Int, why: Str) -> Text {
  "{@name()}, line {line_number}: {why}"
}
