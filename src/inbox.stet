// Carries what the live feeds have said from the thread that reads them to the one that acts on it,
// and gives it its time on the way in.
import tasks
import ./day_clock { DayClock }
import ./feed { FeedIndex }
import ./intake { Origin }
import ./splitter { Line }
import ./waiting_order { Time }

// A feed's last item is its `end`.
pub type Item = line(Origin, Line) | warning(Text) | end(FeedEnd)

pub type FeedEnd = ran_out | stopped | failed(Text)

// What was read from one feed at one time.
pub data Batch { feed_index: FeedIndex, time: Time, items: List<Item> }

const batch_added = tasks.Notify.new()
const caught_up = tasks.Notify.new()

// The clock is read under the lock, so batches are in order of time.
pub locked port Inbox = Tray { add, take_all, now, is_empty, settle, unsettled }

pub type Tray {
  clock: DayClock,
  batches: List<Batch> = [],
  unsettled_items: List<Int>,  // for each feed, those that have been added but not yet acted on
}

pub fn Tray.new(take clock: DayClock, feed_count: Size) -> Tray {
  Tray { clock, unsettled_items: List.filled(feed_count, 0) }
}

fn Tray.add(edit self, feed_index: FeedIndex, take items: List<Item>) {
  @unsettled_items[feed_index] += items.size
  @batches.push(Batch { feed_index, time: @now(), items })
  batch_added.wake_all()
}

// Also returns a time that's no earlier than these batches', and no later than any other's will be.
fn Tray.take_all(edit self) -> (List<Batch>, Time) { (replace(edit @batches, []), @now()) }

fn Tray.now(edit self) -> Time { @clock.now() }

fn Tray.is_empty(self) -> Bool { @batches.is_empty() }

// Notes that this many more of a feed's items have been acted on.
fn Tray.settle(edit self, feed_index: FeedIndex, count: Int) {
  @unsettled_items[feed_index] -= count
  caught_up.derive(feed_index).wake_all()
}

fn Tray.unsettled(self, feed_index: FeedIndex) -> Int { @unsettled_items[feed_index] }

// Waits until there's a batch to take, or the task is canceled.
pub fn wait_for_batch() {
  _ = batch_added.wait_until(forever, () => not Inbox.is_empty())
}

// Waits until the feed is at most this many items ahead of the clerk, or the task is canceled.
pub fn wait_for_clerk(feed_index: FeedIndex, most_items: Int) {
  _ = caught_up.derive(feed_index)
    .wait_until(forever, () => Inbox.unsettled(feed_index) <= most_items)
}
