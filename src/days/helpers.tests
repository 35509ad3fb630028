// The tests in this folder run whole days through the real main, and share these helpers.
import server/scenarios { CommandResult, read_file_bytes, run_command, write_file }
import ../main { with_example }

const first_names = ["Ada", "Ben", "Carla", "Dev", "Elif", "Frank", "Grace", "Hugo"]

// Runs a test's commands beside a summons.csv for this many jurors, from badge 101 up.
pub fn with_jurors(count: Size, scene: fn()) {
  with_example(() => {
    rows = List.filled_by(count, at => "{101 + at},{first_names.get(at) else "Juror"}\n")
    write_file("summons.csv", "badge,name\n{rows.join("")}")
    scene()
  })
}

// Writes a recorded badge feed, in which the first `count` jurors check in a minute apart.
pub fn write_swipes(count: Size) {
  swipes = List.filled_by(count, at => "08:{at.zero_pad(2)} {101 + at}\n")
  write_file("badges", "{swipes.join("")}08:45 done\n")
}

// Replays the file `badges` with these courtrooms and options. It has to make no difference whether
// that comes by name or on standard input.
pub fn replay_day(arguments: Str) -> CommandResult {
  day = run_command("--replay summons.csv {arguments} --badges badges")
  badges = read_file_bytes("badges") else panic("the test wrote it")
  expect run_command("--replay summons.csv {arguments}", input: badges) == day
  day
}

const reports = embed "../../test/reports/"

// All that a day should print, from test/reports/NAME.out.
pub fn expected_report(name: Str) -> Text {
  (_, report) = reports.first_where(((file, _)) => file == "{name}.out") else panic("it's there")
  report.utf8_lossy()
}

// The same words on one line, with a single space between them.
pub fn squeezed(text: Str) -> Text { text.words().list().join(" ") }

// A day's log, squeezed, without the summary that follows it.
pub fn squeezed_log(day: CommandResult) -> Text {
  squeezed(day.stdout.cut_text("\nTime in the room").0)
}

pub const not_a_command: Str = "expected `request SIZE`, `more SIZE`, `return BADGE...`, `recall BADGE...`, `excuse BADGE...`, `cancel`, `next` or `done`"
