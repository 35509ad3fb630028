import random
import system { FakeEnv }
import ./clerk { Clerk }
import ./day_clock { DayClock }
import ./desk { Assembly, Entries, Journal }
import ./inbox { Tray }
import ./messages { Outbox }
import ./waiting_order { Badge }

// A machine so slow that time passes whenever it's looked at, so a turn fits only a line or two.
locked type SlowClock { moment: Moment, steady: MonotonicTime }

SlowClock is Clock {
  fn now(self) -> Moment { @moment }

  fn monotonic(edit self) -> MonotonicTime {
    @steady += 7ms
    @steady
  }

  fn monotonic_micros(self) -> Int { panic("nothing here asks") }
}

with Env = FakeEnv { vars: Map.of_pairs([("TZ", "UTC")]) }

const lines_per_feed = 60

// Adds a feed's lines in batches of any size. Returns the times just before and after each was
// added.
fn send(feed_index: FeedIndex, seed: u32, prefix: Str) -> List<(Time, Time)> {
  var rng = random.new(Int(seed) + feed_index), times = List<(Time, Time)>()
  while times.size < lines_per_feed {
    count = min(1 + rng.below(20), lines_per_feed - times.size)
    items = List.filled_by(count, at => {
      line_number = times.size + at + 1
      line = Line { text: "{prefix}{line_number}".into_bytes() }
      Item.line(Origin { feed_index, line_number }, line)
    })

    before = Inbox.now()
    Inbox.add(feed_index, items)
    times.grow_by(count, (before, Inbox.now()))
    _ = tasks.sleep(Duration.from_ms(rng.below(3)))
  }

  Inbox.add(feed_index, [:end(:stopped)])
  times
}

test "feeds that send at once have each line answered once, and swipes keep their times" (
  seed: u32,
) {
  numbers = List.filled_by(lines_per_feed, at => at + 1)
  senders: List<feed_lines.Sender> = [:badge_reader, :courtroom("a"), :courtroom("b")]
  feeds = senders.map(sender => Feed { sender, file: none })
  clerk = Clerk.new(Set.of<Badge>(numbers.map(n => n)), Set.of<Text>(["a", "b"]), none)
  clock = DayClock.start()
  with Clock = SlowClock { moment: Clock.now(), steady: Clock.monotonic() } {
    with Assembly = clerk,
        Journal = Entries.new(),
        Messages = Outbox.new(),
        Inbox = Tray.new(clock, 3) {
      (is_clean, sent) = simulate(
        only: [],
        () => tasks.all(
          () => run(feeds, () => {}),
          () => tasks.map_index(
            3,
            feed_index => send(feed_index, seed, if feed_index == 0 { "" } else { "request " }),
          ),
        ),
      )

      entries = Journal.starting_at(0)
      swipes = entries.filter(entry => entry.notice is :checked_in(_))
      expect is_clean and Messages.is_empty() and swipes.size == lines_per_feed
      for at, (before, after) in sent[0] {
        expect swipes[at].notice == :checked_in(at + 1) and before <= swipes[at].time <= after
      }

      requests =
        entries.filter_map(entry => if entry.notice is :requested(one) { one } else { none })
      for name in ["a", "b"] {
        expect requests.filter(one => one.courtroom == name).map(one => Int(one.size)) == numbers
      }
    }
  }
}
