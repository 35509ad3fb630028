// A feed is the file or pipe that the badge reader or one courtroom writes to.
import cli
import io
import ./feed_lines { Sender }

// With no file, it's standard input.
pub data Feed { sender: Sender, file: cli.File? }

// A feed's position in the day's list, which begins with the badge reader.
pub type FeedIndex = Size

pub fn indexes(feeds: [Feed]) -> List<FeedIndex> { List.filled_by(feeds.size, index => index) }

pub fn Feed.name(self) -> Str {
  match @sender {
    :badge_reader => "badge reader"
    :courtroom(courtroom) => courtroom
  }
}

pub fn Feed.name_and_path(self) -> Text {
  file = @file else return "{@name()} (standard input)"
  "{@name()} (\"{file.text()}\")"
}

pub fn Feed.path(self) -> Path? { @file?.path() }

// A path that leads to the feed, even if it's standard input.
pub fn Feed.location(self) -> Path { @path() else "/dev/stdin" }

// Returns the first two feeds that are one file or pipe, whatever their paths. It opens none of
// them.
pub fn find_same(feeds: [Feed]) -> (Feed, Feed)? {
  var seen = Map<(Int, Int), Feed>()
  for source in feeds {
    stat = source.stat() else continue
    if seen.get((stat.device, stat.inode)) is some(first) { return (first, source) }
    seen[(stat.device, stat.inode)] = source
  }

  none
}

// It's none if the feed can't be examined. Opening it will say why.
pub fn Feed.stat(self) -> io.Stat? {
  io.stat(@location()) catch _ { none }
}
