// Keeps other runs off the day's named pipes, from before any is opened.
import io
import ./feed { Feed }
import ./pipe_lock { NameLocks }

pub data InUse { source: Text }

pub InUse is Shown {
  fn text(self) -> Text { "{@source} is in use by another run" }
}

// A run that has just been killed may take a moment to lose its locks.
const lock_wait = 250ms

// Locks the names of the feeds that are pipes, without opening any. Returns each feed's locks.
pub fn lock_names(feeds: [Feed]) -> List<NameLocks> {
  var locks = feeds.map(_ => NameLocks.new())

  // Every run goes in this order, so of two that start together, one gets all that it needs.
  real_paths = feeds.map(source => real_path(source) else "")
  for feed_index in feed.indexes(feeds).sorted_by(feed_index => real_paths[feed_index][..]) {
    source = feeds[feed_index]
    path = source.path() else continue
    if source.stat()?.kind == :pipe and not locks[feed_index].try_lock(path, lock_wait) {
      fail InUse { source: source.name_and_path() }
    }
  }

  locks
}

fn real_path(source: Feed) -> Text? {
  io.real_path(try source.path()) catch _ { none }
}
