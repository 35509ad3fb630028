// Opens and reads a live day's feeds, whether or not they're named pipes.
import file_details
import ./feed { Feed, FeedIndex }
import ./feed_locks { InUse }
import ./named_pipe { NamedPipe, Trouble }
import ./pipe_lock { NameLocks }
import ./splitter { Line }
import ./stream { Stream }

// Opening a pipe lets a waiting writer go ahead, and its line is lost if the run then stops. So the
// feeds that might stop it go first, in the order of these cases.
type OpeningTurn = not_a_pipe | pipe_with_other_names | pipe_with_one_name

pub fn opening_order(feeds: [Feed]) -> List<FeedIndex> {
  turns = feeds.map(source => opening_turn(source))
  feed.indexes(feeds).sorted_by(feed_index => Int(turns[feed_index]))
}

fn opening_turn(source: Feed) -> OpeningTurn {
  path = source.path() else return :not_a_pipe
  details = file_details.metadata(path, follow: true) catch _ { none }
  if details?.kind != :pipe { return :not_a_pipe }
  if details?.links == 1 { :pipe_with_one_name } else { :pipe_with_other_names }
}

// Where a live feed's lines come from. Only a named pipe has no end.
pub type Input = named(NamedPipe) | once(Stream)

// A named pipe takes over the feed's locks, since they have to follow its name.
pub fn Input.open(source: Feed, edit locks: NameLocks, all_feeds: Frozen<List<Path>>) -> Input {
  if source.path() is some(path) and named_pipe.is_named_pipe(path) {
    pipe = NamedPipe.open(path, replace(edit locks, NameLocks.new()), all_feeds)
    return :named(take pipe else fail InUse { source: source.name_and_path() })
  }

  :once(Stream.open(source))
}

// Reads the next lines, or returns none at the feed's end.
pub fn Input.read_lines(edit self, warn: fn(Trouble)) -> List<Line>? {
  match edit self {
    :once(once) => once.read_lines()
    :named(pipe) => pipe.read_lines(warn)
  }
}

// Returns all that has been read and not yet returned, for when the reading stops.
pub fn Input.take_rest(edit self) -> List<Line> {
  match edit self {
    :once(once) => once.take_rest()
    :named(pipe) => pipe.take_rest()
  }
}
