// panels SUMMONS COURTROOM... [--badges FILE] [--reserve N] [--replay]
import cli
import io
import printf
import tasks
import ./clerk { Clerk }
import ./desk { Assembly, Entries, Journal }
import ./feed { Feed }
import ./feed_locks
import ./live
import ./messages
import ./pipe_lock { NameLocks }
import ./replay
import ./report { Report }
import ./room { Courtroom }
import ./summons { Names }

// The room and the journal change only together, so that submit's claims cover the whole day.
claim never uses Assembly except [desk.submit]
claim never uses Journal.add except [desk.submit]

// The limits let it edit anywhere, but it only makes empty files and takes locks.
claim never uses files except [files.read, io.open_to_write, io.File.lock, Disk.lock]

// Checks in jurors, sends panels to courtrooms, and says who may go home.
data Options {
  summons: cli.File,           // a CSV file with the columns badge and name
  courtrooms: CourtroomFiles,  // each courtroom's feed, which gives it its name
  badges: cli.File?,           // the badge reader's feed, if it isn't standard input
  reserve: Size?,              // let unseated jurors go home early, so long as N jurors stay
  replay: Bool,                // run a recorded day, whose lines begin with their times
}

type CourtroomFiles = List<cli.File> where it.size > 0

Options is cli.Cli {
  summons as "SUMMONS"
  courtrooms as "COURTROOM"
  badges as "--badges FILE"
  reserve as "--reserve N"
}

table Exit       | code: u8 {
  clean          | 0
  lines_left_out | 1
  bad_input      | 2
  output_lost    | 3
}

type Stop { exit: Exit, message: Text }

fn read_summons(file: cli.File) -> Names {
  text = io.read_text(file.path()) catch e { fail Stop { exit: :bad_input, message: "{e}" } }
  summons.parse(text) catch e {
    fail Stop { exit: :bad_input, message: "\"{file.text()}\": {e}" }
  }
}

fn courtroom_name(file: cli.File) -> Courtroom {
  (before, after) = file.text().cut_last('/')
  printf.replace_control_chars(after else before)
}

fn Options.feeds(self) -> List<Feed> {
  var feeds: List<Feed> = [Feed { sender: :badge_reader, file: @badges }]
  for file in @courtrooms {
    feeds.push(Feed { sender: :courtroom(courtroom_name(file)), file })
  }

  feeds
}

// Prints the log as it grows, and the summary once the day has closed. As this is a task of its
// own, a slow reader doesn't delay check-ins.
fn print_day(names: Names) {
  // Each read of the journal begins where the last one ended.
  claim before Journal.starting_at(first) {
    first == Journal.starting_at.calls.sum(call => call.result?.size else 0)
  }

  // All that's read goes to the report, once, and all that the report makes of it is written.
  claim before Report.add_all(_, added) {
    last Journal.starting_at returned entries and added == entries
  }

  claim if succeeds { Report.add_all.calls.size == Journal.starting_at.calls.size }
  claim after Report.add_all(_, _) returned lines { io.write_stdout(lines.join("")) called }
  claim if succeeds { io.write_stdout never failed }

  // It goes on until it has read the day's close, or its wait is canceled.
  claim if succeeds {
    desk.wait_for_entries returned none
      or any Journal.starting_at(_) returned entries {
        entries.any(entry => entry.notice is :day_closed)
      }
  }

  var day = Report.new(names), printed = 0
  while desk.wait_for_entries(printed) is some(entries) {
    printed += entries.size
    io.write_stdout(day.add_all(entries).join(""))
    if entries.any(entry => entry.notice is :day_closed) { return io.write_stdout(day.summary()) }
  }
}

fn run_day(feeds: [Feed], edit locks: [NameLocks], is_replay: Bool) -> Exit {
  is_clean = (if is_replay { replay.run(feeds) } else { live.run(feeds, edit locks) }) catch e {
    fail Stop { exit: :bad_input, message: "{e}" }
  }

  if is_clean { :clean } else { :lines_left_out }
}

fn run(options: Options) -> Exit {
  feeds = options.feeds()
  if feed.find_same(feeds) is some((first, second)) {
    both = "{first.name_and_path()} and {second.name_and_path()}"
    fail Stop { exit: :bad_input, message: "{both} are the same file or pipe" }
  }

  courtrooms = Set.of(options.courtrooms.map(file => courtroom_name(file)))
  if courtrooms.size < options.courtrooms.size {
    fail Stop { exit: :bad_input, message: "two courtrooms' feeds have the same name" }
  }

  var locks = feed_locks.lock_names(feeds) catch e {
    fail Stop { exit: :bad_input, message: "{e}" }
  }

  names = read_summons(options.summons)
  assembly = Clerk.new(Set.of(names.keys()), courtrooms, options.reserve)
  with Assembly = assembly, Journal = Entries.new() {
    (exit, _) = tasks.all(
      () => run_day(feeds, edit locks, options.replay),
      () => print_day(names) catch e {
        fail Stop { exit: :output_lost, message: "output was lost: {e}" }
      },
    )

    exit
  }
}

fn main() -> u8 {
  options = cli.read<Options>(messages.command_name, reject_repeats: true) catch e {
    return cli.report(e)
  }

  exit = run(options) catch stop {
    messages.print_now(stop.message)
    stop.exit
  }

  exit.code
}
