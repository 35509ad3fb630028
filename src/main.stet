// panels SUMMONS COURTROOM... [--badges FILE] [--reserve N]
import cli
import io
import printf
import ./desk { Assembly, Entries, Journal }
import ./feed { Feed }
import ./replay
import ./report { Report }
import ./room { Courtroom, Room }
import ./summons { Names }

// Checks in jurors, sends panels to courtrooms, and says who may go home.
data Options {
  summons: cli.File,           // a CSV file with the columns badge and name
  courtrooms: CourtroomFiles,  // each courtroom's feed, which gives it its name
  badges: cli.File?,           // the badge reader's feed, if it isn't standard input
  reserve: Size?,              // let unseated jurors go home early, so long as N jurors stay
}

type CourtroomFiles = List<cli.File> where it.size > 0

Options is cli.Cli {
  summons as "SUMMONS"
  courtrooms as "COURTROOM"
  badges as "--badges FILE"
  reserve as "--reserve N"
}

table Exit       | code: u8 {
  clean          | 0
  lines_left_out | 1
  bad_input      | 2
  output_lost    | 3
}

fn stop(exit: Exit, message: Str) -> u8 {
  io.print_error("panels: {message}")
  exit.code
}

fn courtroom_name(file: cli.File) -> Courtroom {
  (before, after) = file.text().cut_last('/')
  printf.replace_control_chars(after else before)
}

fn Options.feeds(self) -> List<Feed> {
  var feeds: List<Feed> = [Feed { sender: :badge_reader, path: @badges?.path() }]
  for file in @courtrooms {
    feeds.push(Feed { sender: :courtroom(courtroom_name(file)), path: file.path() })
  }

  feeds
}

fn print_day(take names: Names) {
  var day = Report.new(names)
  io.write_stdout(Journal.starting_at(0).map(entry => day.add(entry)).join(""))
  io.write_stdout(day.summary())
}

fn main() -> u8 {
  options = cli.read<Options>("panels") catch e { return cli.report(e) }
  courtrooms = Set.of(options.courtrooms.map(file => courtroom_name(file)))
  if courtrooms.size < options.courtrooms.size {
    return cli.report(cli.invalid("panels", "two courtrooms' feeds have the same name"))
  }

  text = io.read_text(options.summons.path()) catch e { return stop(:bad_input, "{e.unquoted()}") }
  names = summons.parse(text) catch e { return stop(:bad_input, "{options.summons.text()}: {e}") }
  with Assembly = Room.new(Set.of(names.keys()), courtrooms, options.reserve),
      Journal = Entries.new() {
    is_clean = replay.run(options.feeds()) catch e { return stop(:bad_input, "{e.unquoted()}") }
    print_day(names) catch e { return stop(:output_lost, "output was lost: {e}") }
    if is_clean { Exit.clean.code } else { Exit.lines_left_out.code }
  }
}
