// Runs the day as it happens. One thread reads the feeds, and this one acts on their lines.
import io
import sockets
import tasks
import ./day_clock { DayClock }
import ./desk
import ./dispatcher
import ./feed { Feed }
import ./inbox { Inbox, Tray }
import ./listener { Listener }
import ./live_input { Input }
import ./messages { Messages, Outbox, Printer }
import ./pipe_lock { NameLocks }

// Runs until every feed has finished or a signal arrives, and then closes the day. Returns whether
// every line was accepted.
pub fn run(feeds: [Feed], edit locks: [NameLocks]) -> Bool {
  printer = Printer.open()
  with Messages = Outbox.new() {
    is_clean = tasks.cancel_when(() => run_feeds(feeds, edit locks), () => printer.keep_printing())
    printer.print_all()
    is_clean
  }
}

fn run_feeds(feeds: [Feed], edit locks: [NameLocks]) -> Bool {
  // Nothing here prints, which would hold up a feed for as long as nobody reads the output.
  claim never uses Stdout
  claim never uses Stderr
  claim never uses Log except [io.File.lock]  // That logs only in a wait with no end, unlike ours.
  claim never uses network.io

  locations = Frozen.of(feeds.map(source => source.location()))
  var listeners = live_input.opening_order(feeds).map(feed_index => {
    source = feeds[feed_index]
    Listener.new(feed_index, source, Input.open(source, edit locks[feed_index], locations))
  })

  with Inbox = Tray.new(DayClock.start(), feeds.size) {
    // With a grace period, a signal during a slow line could kill the run and lose its summary.
    (is_clean, _) = sockets.until_signal([:int, :term, :hup], forever, () => {
      (_, were_all_accepted) = tasks.all(
        () => listener.listen_to_all(replace(edit listeners, [])),
        () => dispatcher.run(feeds, stop_reading: () => tasks.cancel_siblings()),
      )

      were_all_accepted
    })

    desk.close_day(Inbox.now())
    is_clean
  }
}
