// These tests run the real main on a simulated machine.
import random
import server/scenarios {
  CommandResult, becomes_true, move_clock, read_file_bytes, run_command, start_command, wait,
  write_file,
}
import ./clerk { Event }
import ./desk { Entry }
import ./model { Reserve, courtrooms, new_model, random_event, summoned }
import ./model_report

const example = embed "../example/"

const not_a_command: Str = "expected `request SIZE`, `more SIZE`, `return BADGE...`, `recall BADGE...`, `excuse BADGE...`, `cancel`, `next` or `done`"

// Runs a test's commands beside the files in example/.
fn with_example(scene: fn()) { scenarios.run(main, autostart: false, files: example, scene) }

const first_names = ["Ada", "Ben", "Carla", "Dev", "Elif", "Frank", "Grace", "Hugo"]

// Runs a test's commands beside a summons.csv for this many jurors, from badge 101 up.
fn with_jurors(count: Size, scene: fn()) {
  with_example(() => {
    rows = List.filled_by(count, at => "{101 + at},{first_names.get(at) else "Juror"}\n")
    write_file("summons.csv", "badge,name\n{rows.join("")}")
    scene()
  })
}

// Writes a recorded badge feed, in which the first `count` jurors check in a minute apart.
fn write_swipes(count: Size) {
  swipes = List.filled_by(count, at => "08:{at.zero_pad(2)} {101 + at}\n")
  write_file("badges", "{swipes.join("")}08:45 done\n")
}

// Replays the file `badges` with these courtrooms and options. It has to make no difference whether
// that comes by name or on standard input.
fn replay_day(arguments: Str) -> CommandResult {
  day = run_command("--replay summons.csv {arguments} --badges badges")
  badges = read_file_bytes("badges") else panic("the test wrote it")
  expect run_command("--replay summons.csv {arguments}", input: badges) == day
  day
}

const reports = embed "../test/reports/"

// All that a day should print, from test/reports/NAME.out.
fn expected_report(name: Str) -> Text {
  (_, report) = reports.first_where(((file, _)) => file == "{name}.out") else panic("it's there")
  report.utf8_lossy()
}

// The same words on one line, with a single space between them.
fn squeezed(text: Str) -> Text { text.words().list().join(" ") }

// A day's log, squeezed, without the summary that follows it.
fn squeezed_log(day: CommandResult) -> Text {
  squeezed(day.stdout.cut_text("\nTime in the room").0)
}

test "the example day" with scenarios {
  with_example(() => {
    expect run_command("summons.csv dept-4 dept-7 --badges badges --replay")
      == CommandResult { stdout: expected_report("example") }
  })
}

// Returns the feed that an event comes from, and its line there.
fn feed_line(event: Event) -> (Text, Text) {
  match event {
    :check_in(badge) => ("badges", "{badge}")
    :close_check_in => ("badges", "done")
    :request(courtroom, size) => (courtroom, "request {size}")
    :more(courtroom, size) => (courtroom, "more {size}")
    :cancel(courtroom) => (courtroom, "cancel")
    :return_jurors(courtroom, badges) =>
      (courtroom, "return {badges.map(one => "{one}").join(" ")}")
    :recall(courtroom, badges) => (courtroom, "recall {badges.map(one => "{one}").join(" ")}")
    :excuse(courtroom, badges) => (courtroom, "excuse {badges.map(one => "{one}").join(" ")}")
    :next_trial(courtroom) => (courtroom, "next")
    :close_courtroom(courtroom) => (courtroom, "done")
    :close_day => panic("no line closes the day")
  }
}

// The events of one second, in the order in which NOTES.md says that they run.
fn in_turn(events: [Event]) -> List<Event> {
  var ordered = List<Event>()
  for badge in 0..10 {
    ordered.extend(events.filter(event => event == :check_in(badge)))
  }

  for name in ["badges", "a", "b", "c"] {
    ordered.extend(events.filter(event => event is not :check_in(_) and feed_line(event).0 == name))
  }

  ordered
}

test "a recorded day prints just what the plain version does" (seed: u32, reserve: Reserve?)
    with scenarios {
  var rng = random.new(seed), model = new_model(reserve), now = 8 * 3600, left_out = 0
  var entries = List<Entry>(), feeds = Map<Text, List<Text>>()
  for _ in 0..25 {
    now += 1 + rng.below(400)
    var events = List<Event>()
    while events.is_empty() or rng.below(2) == 0 {
      event = random_event(edit rng, model)
      if event is not :return_jurors(_, []) | :recall(_, []) | :excuse(_, []) { events.push(event) }
    }

    // Each second's lines go anywhere in their feed.
    for name in ["badges", "a", "b", "c"] {
      lines = events.map(event => feed_line(event)).filter(((from, _)) => from == name)
      edit seconds = feeds.get_or_insert(name, [])
      text = lines.map(((_, line)) => "{model_report.clock(now)} {line}\n").join("")
      seconds.insert(rng.below(seconds.size + 1), text)
    }

    for event in in_turn(events) {
      match model.step(now, event) {
        some(notices) => entries.extend(notices.map(notice => Entry { time: now, notice }))
        none => left_out += 1
      }
    }
  }

  // All that's expected comes from the lines that were accepted, so the others can have no effect.
  end = entries.last()?.time else 0
  closing = model.step(end, :close_day) else panic("that's never refused")
  entries.extend(closing.map(notice => Entry { time: end, notice }))

  with_example(() => {
    rows = summoned.reversed().map(badge => "{badge},{model_report.name(badge)}\n")
    write_file("summons.csv", "badge,name\n{rows.join("")}")
    for name, seconds in feeds { write_file(name, seconds.join("")) }
    option = reserve.map(size => "--reserve {size}") else ""
    day = replay_day("{courtrooms.join(" ")} {option}")
    expect day.stdout.lines().map(line => squeezed(line)) == model_report.lines(entries)
    expect day.stderr.lines().size == left_out and day.exit_code == min(left_out, 1)
  })
}

test "a pending request breaks a tie by badge number, in whatever order it's recorded"
    with scenarios {
  with_jurors(3, () => {
    write_file("badges", "09:00 103\n09:00 102\n")
    write_file("a", "08:00 request 1\n")
    expect squeezed_log(replay_day("a")).contains("Panel 1 goes to a: 102 ")
  })
}

test "a juror who is returned goes home at once if the reserve is met" with scenarios {
  with_jurors(8, () => {
    write_file("badges", "08:00 101\n08:01 102\n")
    write_file("a", "09:00 request 1\n10:00 return 101\n12:00 done\n")
    write_file("b", "")
    expect squeezed_log(replay_day("a b --reserve 1"))
      .contains("10:00:00 1 juror may go home: 101 ")
    expect squeezed_log(replay_day("a b --reserve 2")).contains("12:00:00 2 jurors may go home")
  })
}

test "a reserve of 21 is kept" with scenarios {
  with_jurors(24, () => {
    write_swipes(24)
    write_file("a", "09:00 request 4\n10:00 return 101 102 103 104\n11:00 done\n")
    write_file("b", "08:00 done\n")
    day = replay_day("a b --reserve 21")
    log = squeezed_log(day)
    expect day.exit_code == 0
    expect log.contains("10:00:00 3 jurors may go home: 101 Ada 102 Ben 103 Carla 11:00")
    expect log.contains("11:00:00 21 jurors may go home: 104 Dev ")
  })
}

fn return_line(first: Int, last: Int) -> Text {
  "return {List.filled_by(last + 1 - first, at => "{first + at}").join(" ")}"
}

test "a request for 21 goes before a newer one for 2, if the room can fill either" with scenarios {
  with_jurors(23, () => {
    write_swipes(23)
    write_file("a", "09:00 request 22\n10:00 {return_line(102, 122)}\n12:30 done\n")
    write_file("b", "09:10 request 21\n11:00 {return_line(103, 122)}\n12:00 done\n")
    write_file("c", "09:20 request 2\n12:10 done\n")
    day = replay_day("a b c")
    log = squeezed_log(day)
    expect day.exit_code == 0
    expect log.contains("10:00:00 Panel 2 goes to b: 102 Ben ")
    expect log.contains("11:00:00 Panel 3 goes to c: 103 Carla 104 Dev 12:00:00")
  })
}

test "a small request passes one that doesn't fit yet, even if that's then turned down"
    with scenarios {
  with_jurors(5, () => {
    write_swipes(5)
    write_file("a", "09:00 request 3\n10:00 return 102 103\n10:05 done\n")
    write_file("b", "09:10 request 4\n12:00 done\n")
    write_file("c", "09:20 request 2\n11:00 return 105\n11:05 done\n")
    day = replay_day("a b c")
    log = squeezed_log(day)
    expect day.exit_code == 0
    expect log.contains("09:20:00 Panel 2 goes to c: 104 Dev 105 Elif 10:00:00")
    expect log.contains("11:05:00 b's request for 4 jurors is turned down")
  })
}

test "a bad line is reported and left out, and the day goes on" with scenarios {
  with_jurors(8, () => {
    write_file("badges", "08:00 101\n\n08:01 101\n08:02 999\n102\n")
    write_file("a", "09:00 request 0\n09:01 request 1\n")
    write_file("b", "09:30 return 101\n09:31 cancel\n")
    day = replay_day("a b")
    expect day.exit_code == 1 and squeezed_log(day).contains("Panel 1 goes to a: 101 ")
    expect day.stderr.lines() == [
      "panels: badge reader, line 5: expected a time first, such as 08:30 or 08:30:15",
      "panels: a, line 1: a panel's size has to be a whole number, 1 or more",
      "panels: badge reader, line 3: badge 101 has already checked in",
      "panels: badge reader, line 4: badge 999 isn't on the summons list",
      "panels: b, line 1: badge 101 isn't in this courtroom, so nobody is taken back",
      "panels: b, line 2: this courtroom has no pending request",
    ]
  })
}

test "a late swipe, and a return that lists a juror twice, are refused" with scenarios {
  with_jurors(8, () => {
    write_file("badges", "08:00 101\n08:30 done\n08:31 102\n")
    write_file("a", "09:00 request 1\n09:30 return 101 101\n")
    day = replay_day("a")
    expect day.exit_code == 1 and not day.stdout.contains("returns")
    expect day.stderr.lines() == [
      "panels: badge reader, line 3: check-in has closed",
      "panels: a, line 2: badge 101 is listed twice, so nobody is taken back",
    ]
  })
}

test "a stray swipe at night doesn't keep the jurors in the room until then" with scenarios {
  with_jurors(8, () => {
    write_file("badges", "08:00 101\n08:01 102\n23:00 {each("999", "101", "x")}\n")
    write_file("a", "09:00 request 1\n")
    day = replay_day("a")
    expect day.exit_code == 1
    expect squeezed_log(day).ends_with("09:00:00 1 juror may go home: 102 Ben")
  })
}

fn refusal(message: Str) -> CommandResult {
  CommandResult { exit_code: 2, stderr: "panels: {message}\n" }
}

test "the day doesn't begin if its files are wrong" with scenarios {
  with_example(() => {
    write_file("twice.csv", "badge,name\n1,Ada\n1,Bo\n")
    expect run_command("twice.csv dept-4") == refusal(`"twice.csv": badge 1 is listed twice`)
    expect run_command("none.csv dept-4") == refusal(`"none.csv": no such file or folder`)
    expect run_command("summons.csv dept-4 dept-9 {each("", "--replay")}")
      == refusal(`"dept-9": no such file or folder`)
    expect run_command("summons.csv dept-4 ./dept-4")
      == refusal(`dept-4 ("dept-4") and dept-4 ("./dept-4") are the same file or pipe`)
    write_file("annex/dept-4", "")
    expect run_command("summons.csv dept-4 annex/dept-4").stderr.contains("the same name")
    expect run_command("summons.csv").exit_code == 2
    expect run_command("summons.csv dept-4 --reserve -1").exit_code == 2
  })
}

test "a second `--badges` or `--reserve` is refused by name" with scenarios {
  with_example(() => {
    write_file("north", "08:00 101\n")
    write_file("south", "08:05 102\n")
    write_file("dept-1", "09:00 request 1\n")
    (name, options) = each(
      ("--badges", "--badges north --badges south"),
      ("--badges", "--badges=north --reserve 1 --badges north"),
      ("--reserve", "--badges north --reserve 2 --reserve 0"),
      ("--reserve", "--reserve 2 --badges north --reserve=2"),
    )
    expect run_command("{each("", "--replay")} summons.csv dept-1 {options}")
      == refusal("{name} was given twice (see --help)")
  })
}

test "a second `--replay` loses nothing, and is allowed" with scenarios {
  with_example(() => {
    expect run_command("--replay summons.csv dept-4 dept-7 --badges badges --replay")
      == CommandResult { stdout: expected_report("example") }
  })
}

test "a file can't be the badge reader's feed and a courtroom's too" with scenarios {
  with_example(() => {
    write_file("dept-1", "08:00 101\n09:00 request 1\n10:00 done\n")
    expect run_command("--replay summons.csv dept-1 --badges dept-1")
      == refusal(`badge reader ("dept-1") and dept-1 ("dept-1") are the same file or pipe`)

    write_file("feeds/dept-1", "done\n")
    write_file("feeds/dept-2", "done\n")
    badges = "./feeds/../feeds/dept-2"
    expect run_command("summons.csv feeds/dept-1 feeds/dept-2 --badges {badges}") == refusal(
      "badge reader (\"{badges}\") and dept-2 (\"feeds/dept-2\") are the same file or pipe"
    )
  })
}

test "separate files with equal text are separate feeds" with scenarios {
  with_jurors(8, () => {
    write_swipes(3)
    for name in ["a", "b"] { write_file(name, "09:00 request 1\n10:00 done\n") }
    day = replay_day("a b")
    expect day.exit_code == 0 and day.stderr == ""
    expect squeezed_log(day).contains("Panel 1 goes to a: 101 ")
    expect squeezed_log(day).contains("Panel 2 goes to b: 102 ")
  })
}

test "a live day prints each panel as it's sent, and a signal closes it" with scenarios {
  with_jurors(8, () => {
    write_file("a", "request 2\nrequest 2\n")
    day = start_command("summons.csv a")
    day.type_text("105\n")
    wait(10m)
    day.type_text("101\n103\n")
    expect becomes_true(1s, () => day.stdout().contains("Panel 1 goes to a:"))
    expect day.exit_code() is none and not day.stdout().contains("go home")

    wait(20m)
    day.signal(each(:int, :term, :hup))
    expect day.wait_for_exit(1s) == 0
    words = squeezed(day.stdout())
    expect words.contains("09:10:00 Panel 1 goes to a: 105 Elif 101 Ada 09:10:00 103")
    expect words.contains("09:30:00 a's request for 2 jurors is turned down")
    expect words.contains("103 Carla 09:10:00 0:20:00 0 released at 09:30:00")
  })
}

test "a live day ends when every feed has said `done` or ended" with scenarios {
  with_jurors(8, () => {
    write_file("a", "# No trial today.\nrequest\ndone\nrequest 1\n")
    day = start_command("summons.csv a")
    wait(1s)
    day.type_text("101\n")
    expect becomes_true(1s, () => day.stdout().contains("1 juror may go home"))
    says_done = each(true, false)
    if says_done { day.type_text("done\n") } else { day.close_input() }
    expect day.wait_for_exit(1s) == 1 and day.stdout().contains("Summary")
    var messages: List<Text> = [
      "panels: a, line 2: {not_a_command}",
      "panels: a, line 4: this courtroom is done for the day",
    ]

    if not says_done {
      messages.push(
        "panels: badge reader has ended without `done`, so nothing more is read from it"
      )
    }

    expect day.stderr().lines().map(line => copy line) == messages
  })
}

test "the clerk is told that a plain file has ended, so later lines aren't lost unseen"
    with scenarios {
  with_jurors(8, () => {
    write_file("a", "")
    day = start_command("summons.csv a")
    day.type_text("101\n")
    wait(1m)
    expect day.stderr() == "panels: a has ended without `done`, so nothing more is read from it\n"

    write_file("a", "request 1\n")
    wait(1m)
    day.type_text("done\n")
    expect day.wait_for_exit(1s) == 0 and not day.stdout().contains("asks for")
  })
}

test "setting the clock back doesn't put a newcomer first" with scenarios {
  with_jurors(8, () => {
    write_file("a", "request 2\n")
    day = start_command("summons.csv a")
    day.type_text("108\n")
    wait(1m)
    move_clock(-1h)
    day.type_text("101\ndone\n")
    expect day.wait_for_exit(1s) == 0
    expect squeezed(day.stdout()).contains("09:01:00 Panel 1 goes to a: 108 Hugo 101")
  })
}

test "correcting a clock that ran fast doesn't put a newcomer first" with scenarios {
  with_jurors(8, () => {
    write_file("a", "request 3\n")
    day = start_command("summons.csv a")
    wait(1m)
    move_clock(1h)
    day.type_text("105\n")
    wait(1m)
    move_clock(-1h)
    day.type_text("108\n")
    wait(20m)
    day.type_text("101\ndone\n")
    expect day.wait_for_exit(1s) == 0
    words = squeezed(day.stdout())
    expect words.contains("Panel 1 goes to a: 105 Elif 108 Hugo 101 Ada")
    expect words.contains("108 Hugo 10:02:00 0:20:00 1 seated in a")
  })
}

// Returns the time of each line in the log that ends with these words, in seconds.
fn times_of(log: Str, ending: Str) -> List<Int> {
  log.lines().filter(line => line.ends_with(ending)).map(line => {
    fields = line.cut(' ').0.split(':').map(field => field.to_int() else panic("it's a time"))
    fields[0] * 3600 + fields[1] * 60 + fields[2]
  })
}

test "whatever is done to the clock, jurors go in the order they swiped, and no wait is cut short" (
  seed: u32,
) with scenarios {
  var rng = random.new(seed), badges = List.filled_by(8, at => 101 + at)
  rng.shuffle(edit badges)
  pauses = badges.map(_ => 1 + rng.below(120))
  clock_moves = badges.map(_ => rng.below(3) * (rng.below(7201) - 3600))
  with_jurors(8, () => {
    write_file("a", "request 8\n")
    day = start_command("summons.csv a")
    for at, badge in badges {
      wait(Duration.from_seconds(pauses[at]))
      move_clock(Duration.from_seconds(clock_moves[at]))
      day.type_text("{badge}\n")
      expect becomes_true(1s, () => times_of(day.stdout(), "checks in").size == at + 1)
    }

    day.type_text("done\n")
    expect day.wait_for_exit(1s) == 0
    log = day.stdout()
    panel = log.lines().filter(line => line.starts_with("            "))
    expect panel.filter_map(line => line.words().first()?.to_int()) == badges
    times = times_of(log, "checks in")
    for at in 1..8 { expect times[at] - times[at - 1] >= pauses[at] }
  })
}

test "a live day counts the hours that the machine slept, and goes on past midnight"
    with scenarios {
  with_jurors(8, () => {
    write_file("a", "")
    day = start_command("summons.csv a")
    day.type_text("108\n")
    wait(1m)
    move_clock(16h)
    day.type_text("101\ndone\n")
    expect day.wait_for_exit(1s) == 0
    words = squeezed(day.stdout())
    expect words.contains("25:01:00 101 Ada checks in")
    expect words.contains("108 Hugo 09:00:00 16:01:00 0 released at 25:01:00")
  })
}

test "the day stops if nobody can read its panels" with scenarios {
  with_jurors(8, () => {
    write_file("a", "")
    day = start_command("summons.csv a")
    day.close_output()
    day.type_text("101\n")
    expect day.wait_for_exit(1m) == 3 and day.stderr().contains("output was lost")
  })
}

test "excused jurors go home for good, and one wrong badge excuses nobody" with scenarios {
  with_jurors(6, () => {
    write_file(
      "badges",
      """
        08:00 101
        08:01 102
        08:02 103
        08:03 104
        08:04 105
        10:30 103
        10:45 done
        """,
    )
    write_file(
      "dept-1",
      """
        09:00 request 4
        09:50 excuse 101 105
        09:51 excuse 102 102
        10:00 excuse 104 103
        10:05 return 103
        10:10 return 102
        11:00 done
        11:10 excuse 101
        """,
    )
    write_file("dept-2", "09:10 request 5\n09:20 request 2\n11:30 done\n")

    day = replay_day("dept-1 dept-2")
    expect day.stdout == expected_report("excuse")
    expect day.exit_code == 1
    expect day.stderr.lines() == [
      "panels: dept-1, line 2: badge 105 isn't in this courtroom, so nobody is excused",
      "panels: dept-1, line 3: badge 102 is listed twice, so nobody is excused",
      "panels: dept-1, line 5: badge 103 isn't in this courtroom, so nobody is taken back",
      "panels: badge reader, line 6: badge 103 has already checked in",
      "panels: dept-1, line 8: this courtroom is done for the day",
    ]
  })
}

test "`more` passes over those whom its trial has seen, and they keep their place" with scenarios {
  with_jurors(8, () => {
    write_file(
      "badges",
      """
        08:00 101
        08:01 102
        08:02 103
        08:03 104
        08:04 108
        08:05 107
        08:05 106
        08:06 105
        08:45 done
        """,
    )
    write_file(
      "dept-1",
      """
        09:00 request 4
        10:00 return 102 103 104
        10:05 more 2
        10:20 request 1
        11:00 done
        """,
    )
    write_file("dept-2", "10:10 more 2\n11:30 done\n")

    day = replay_day("dept-1 dept-2")
    expect day.stdout == expected_report("more")
    expect day.exit_code == 0 and day.stderr == ""
  })
}

test "a `more` waits for unseen jurors, and nobody is released meanwhile" with scenarios {
  with_jurors(7, () => {
    write_swipes(7)
    write_file("dept-1", "09:00 request 4\n09:30 more 3\n10:00 return 102 103 104\n12:00 done\n")
    write_file("dept-2", "09:10 request 2\n11:00 return 105 106\n11:05 done\n")
    write_file("dept-3", "10:10 request 1\n10:20 request 4\n11:30 cancel\n11:45 done\n")

    day = replay_day("dept-1 dept-2 dept-3 --reserve 0")
    expect day.stdout == expected_report("more_waits")
    expect day.exit_code == 0 and day.stderr == ""
  })
}

test "who is unseen is judged as the panel is sent, and too few turn it down" with scenarios {
  with_jurors(6, () => {
    write_file("badges", "08:00 101\n08:01 102\n09:20 103\n09:40 104\n09:50 105\n10:30 done\n")
    write_file(
      "dept-1",
      """
        09:00 more 3
        09:05 request 2
        09:10 return 101 102
        10:10 more 1
        10:15 more 2
        11:00 done
        """,
    )

    day = replay_day("dept-1")
    expect day.stdout == expected_report("more_turned_down")
    expect day.exit_code == 0 and day.stderr == ""
  })
}

test "`next` seats the jury for good, and begins a trial that has seen nobody" with scenarios {
  with_jurors(6, () => {
    write_file(
      "badges",
      """
        08:00 103
        08:01 101
        08:02 102
        08:03 104
        08:04 105
        08:05 106
        08:45 done
        """,
    )
    write_file(
      "dept-1",
      """
        09:00 request 4
        10:00 return 102 104
        10:05 more 2
        10:10 next
        10:11 next
        10:15 return 101
        10:16 excuse 103
        10:20 more 1
        12:00 done
        """,
    )
    write_file(
      "dept-2",
      """
        09:30 request 1
        10:07 request 4
        10:08 request 5
        11:00 return 105
        11:30 request 1
        11:45 done
        """,
    )

    day = replay_day("dept-1 dept-2")
    expect day.stdout == expected_report("next")
    expect day.exit_code == 1
    expect day.stderr.lines() == [
      "panels: dept-1, line 5: this trial has had no panel",
      "panels: dept-1, line 6: badge 101 isn't in this courtroom, so nobody is taken back",
      "panels: dept-1, line 7: badge 103 isn't in this courtroom, so nobody is excused",
    ]
  })
}

test "a wrong `more`, `excuse` or `next` changes nothing, and a trial may seat nobody"
    with scenarios {
  with_jurors(3, () => {
    write_file("badges", "08:00 101\n08:01 102\n")
    write_file(
      "dept-1",
      """
        08:30 next
        08:31 more 0
        08:32 more
        08:33 excuse
        09:00 more 2
        09:10 more 1
        09:20 cancel
        10:00 return 101 102
        10:01 next 2
        10:05 next
        10:10 more 1
        10:20 more 2
        """,
    )

    day = replay_day("dept-1")
    expect day.stdout == expected_report("mistakes")
    expect day.exit_code == 1
    expect day.stderr.lines() == [
      "panels: dept-1, line 2: a panel's size has to be a whole number, 1 or more",
      "panels: dept-1, line 3: {not_a_command}",
      "panels: dept-1, line 4: {not_a_command}",
      "panels: dept-1, line 9: {not_a_command}",
      "panels: dept-1, line 1: this trial has had no panel",
    ]
  })
}

test "the reserve counts jurors whom a trial has seen, so a `more` within it can fail"
    with scenarios {
  with_jurors(6, () => {
    write_swipes(6)
    write_file(
      "dept-1",
      """
        09:00 request 5
        10:00 return 102 103 104 105
        10:05 more 2
        10:10 more 1
        10:30 excuse 106
        11:00 next
        11:05 more 2
        12:00 done
        """,
    )

    day = replay_day("dept-1 --reserve 3")
    expect day.stdout == expected_report("reserve")
    expect day.exit_code == 0 and day.stderr == ""
  })
}

test "a live day takes `more`, `excuse` and `next`, and stays open after them" with scenarios {
  with_jurors(3, () => {
    write_file("badges", "101\n102\n103\ndone\n")
    write_file("a", "request 2\nreturn 101\nmore 1\nexcuse 103\nnext\nmore 1\ndone\n")
    day = run_command("summons.csv a --badges badges")
    expect day.exit_code == 0 and day.stderr == ""
    words = squeezed(day.stdout)
    expect words.contains("101 Ada 09:00:00 0:00:00 2 seated in a, trial 2")
    expect words.contains("102 Ben 09:00:00 0:00:00 1 seated in a, trial 1")
    expect words.contains("103 Carla 09:00:00 0:00:00 1 excused at 09:00:00")
  })
}

test "each courtroom numbers its own trials, however many it has" with scenarios {
  with_jurors(6, () => {
    write_file("badges", "08:00 101\n08:00 102\n08:00 103\n08:00 104\n08:00 105\n08:00 106\n")
    write_file("a", "{"09:00 more 1\n09:00 next\n".repeat(3)}11:00 more 1\n")
    write_file("b", "10:00 more 1\n10:00 next\n12:00 more 1\n12:00 done\n")
    day = replay_day("a b")
    expect day.exit_code == 0 and day.stdout.contains("a seats 1 juror for trial 3:")
    expect day.stdout.lines().filter_map(line => line.cut_text("seated in ").1)
      == ["a, trial 1", "a, trial 2", "a, trial 3", "b, trial 1", "a, trial 4", "b, trial 2"]
  })
}

test "a recall takes back a return, and isn't counted as a panel" with scenarios {
  with_jurors(8, () => {
    write_swipes(6)
    write_file(
      "dept-1",
      """
        09:00 request 4
        10:00 return 102 104
        10:02 recall 104
        10:03 return 103
        11:00 done
        """,
    )

    day = replay_day("dept-1")
    expect day.stdout == expected_report("recall")
    expect day.exit_code == 0 and day.stderr == ""
  })
}

test "a recall doesn't wait for a pending request, and its jurors keep their times" with scenarios {
  with_jurors(8, () => {
    write_swipes(6)
    write_file(
      "dept-1",
      """
        09:00 request 4
        09:40 return 102 103
        09:45 recall 103 102
        10:30 return 104 103 102
        11:00 done
        """,
    )
    write_file("dept-2", "09:30 request 5\n11:30 done\n")

    day = replay_day("dept-1 dept-2")
    expect day.stdout == expected_report("recall_pending")
    expect day.exit_code == 0 and day.stderr == ""
  })
}

test "a recall that's wrong, malformed or after `done` recalls nobody" with scenarios {
  with_jurors(8, () => {
    write_swipes(6)
    write_file(
      "dept-1",
      """
        09:00 request 3
        10:00 return 102 103
        10:10 recall 102 106
        10:11 recall 102 101
        10:12 recall 102 102
        10:13 recall 102 105
        10:14 recall
        10:15 recall 102 x
        10:20 recall 103
        11:00 done
        11:05 recall 102
        """,
    )
    write_file("dept-2", "09:10 request 2\n10:05 return 105\n11:30 done\n")

    day = replay_day("dept-1 dept-2")
    expect day.stdout == expected_report("recall_mistakes")
    expect day.exit_code == 1
    expect day.stderr.lines() == [
      "panels: dept-1, line 7: {not_a_command}",
      "panels: dept-1, line 8: a badge has to be a whole number",
      "panels: dept-1, line 3: badge 106 wasn't returned by this trial, so nobody is recalled",
      "panels: dept-1, line 4: badge 101 is in dept-1, so nobody is recalled",
      "panels: dept-1, line 5: badge 102 is listed twice, so nobody is recalled",
      "panels: dept-1, line 6: badge 105 wasn't returned by this trial, so nobody is recalled",
      "panels: dept-1, line 11: this courtroom is done for the day",
    ]
  })
}

test "`next` seats a recalled juror, and the new trial can't undo the last one's returns"
    with scenarios {
  with_jurors(8, () => {
    write_swipes(6)
    write_file(
      "dept-1",
      """
        09:00 request 4
        10:00 return 101 103 104
        10:01 recall 101
        10:30 next
        10:35 recall 103
        11:00 request 1
        11:20 return 103
        11:25 recall 103
        12:00 done
        """,
    )

    day = replay_day("dept-1")
    expect day.stdout == expected_report("recall_next")
    expect day.exit_code == 1
    expect day.stderr.lines()
      == ["panels: dept-1, line 5: badge 103 wasn't returned by this trial, so nobody is recalled"]
  })
}

test "nobody is recalled from home, and a recalled juror may be excused" with scenarios {
  with_jurors(8, () => {
    write_swipes(6)
    write_file(
      "dept-1",
      """
        09:00 request 4
        09:30 excuse 101
        10:00 return 102 103 104
        10:05 recall 102
        10:06 recall 101
        10:10 recall 104
        10:20 excuse 104
        11:00 done
        """,
    )

    day = replay_day("dept-1 --reserve 4")
    expect day.stdout == expected_report("recall_gone")
    expect day.exit_code == 1
    expect day.stderr.lines() == [
      "panels: dept-1, line 4: badge 102 has been released, so nobody is recalled",
      "panels: dept-1, line 5: badge 101 has been excused, so nobody is recalled",
    ]
  })
}

test "`more` passes over a juror who was recalled and returned again" with scenarios {
  with_jurors(8, () => {
    write_swipes(6)
    write_file(
      "dept-1",
      """
        09:00 request 4
        09:30 return 102 103
        09:35 more 2
        09:50 recall 102
        10:00 return 102 105
        10:10 recall 103
        10:20 more 1
        10:30 request 1
        11:00 done
        """,
    )

    day = replay_day("dept-1")
    expect day.stdout == expected_report("recall_more")
    expect day.exit_code == 0 and day.stderr == ""
  })
}

test "a juror whom another courtroom has, or has seated, can't be recalled" with scenarios {
  with_jurors(8, () => {
    write_swipes(6)
    write_file(
      "dept-1",
      """
        09:00 request 4
        10:00 return 102 103 104
        10:01 recall 103
        10:31 recall 103
        10:41 recall 102
        11:05 recall 104
        12:00 done
        """,
    )
    write_file(
      "dept-2",
      """
        09:30 request 3
        10:30 return 103 104
        10:40 next
        10:50 request 1
        11:00 done
        """,
    )

    day = replay_day("dept-1 dept-2")
    expect day.exit_code == 1
    expect day.stderr.lines() == [
      "panels: dept-1, line 3: badge 103 is in dept-2, so nobody is recalled",
      "panels: dept-1, line 5: badge 102 has been seated, so nobody is recalled",
      "panels: dept-1, line 6: badge 104 is in dept-2, so nobody is recalled",
    ]

    // Once dept-2 had returned 103 too, dept-1 could have them back.
    words = squeezed(day.stdout)
    expect words.contains("102 Ben 08:01:00 0:59:00 2 seated in dept-2, trial 1 103")
    expect words.contains("103 Carla 08:02:00 0:59:00 2 seated in dept-1 104")
    expect words.contains("104 Dev 08:03:00 1:17:00 3 seated in dept-2, trial 2 105")
  })
}

test "a juror whom another courtroom has had can be recalled once it returns them" with scenarios {
  with_jurors(2, () => {
    write_file("badges", "08:00 101\n08:01 102\n08:30 done\n")
    write_file(
      "dept-1",
      "09:00 request 2\n09:30 return 101\n09:45 recall 101\n10:30 recall 101\n11:00 done\n",
    )
    write_file("dept-2", "09:10 request 1\n10:00 return 101\n11:30 done\n")
    expect replay_day("dept-1 dept-2") == CommandResult {
      exit_code: 1,
      stdout: expected_report("recall_twice_returned"),
      stderr: "panels: dept-1, line 3: badge 101 is in dept-2, so nobody is recalled\n",
    }
  })
}

test "a live day takes `recall`" with scenarios {
  with_jurors(3, () => {
    write_file("badges", "101\n102\n103\ndone\n")
    write_file("a", "request 3\nreturn 102\nrecall 102\nreturn 103\ndone\n")
    day = run_command("summons.csv a --badges badges")
    expect day.exit_code == 0 and day.stderr == ""
    words = squeezed(day.stdout)
    expect words.contains("09:00:00 a recalls 1 juror: 102 Ben 09:00:00")
    expect words.contains("102 Ben 09:00:00 0:00:00 1 seated in a 103")
  })
}

test "a badge reader that ends its lines with CR checks jurors in at once" with scenarios {
  with_jurors(3, () => {
    write_file("a", "done\n")
    day = start_command("summons.csv a")
    day.type_text("101\r102\r")
    expect becomes_true(1s, () => times_of(day.stdout(), "checks in").size == 2)
  })
}

test "CR ends a comment in a recorded feed" with scenarios {
  with_jurors(3, () => {
    write_file("badges", "# north door\r08:00 103\r08:01 101\r08:02 102\r08:30 done\r")
    write_file("dept-1", "# morning\r09:00 request 2\r09:30 return 101\r10:00 done\r")
    expect replay_day("dept-1") == CommandResult { stdout: expected_report("cr") }
  })
}

test "CR LF is one ending, and CR CR LF is two" with scenarios {
  with_jurors(4, () => {
    write_file("dept-1", "09:00 request 3\n10:00 done\n")
    write_file("badges", "08:00 104\r\n08:01 102\r\r\n08:02 103\n08:03 104\r08:04 101\r\n")
    expect replay_day("dept-1") == CommandResult {
      exit_code: 1,
      stdout: expected_report("mixed_endings"),
      stderr: "panels: badge reader, line 5: badge 104 has already checked in\n",
    }
  })
}

test "a recorded feed's last line needs no ending" with scenarios {
  with_jurors(3, () => {
    write_file("badges", "08:00 102\r08:01 103\r08:02 101")
    write_file("dept-1", "09:00 request 3\n09:30 return 103\n10:00 done")
    expect replay_day("dept-1") == CommandResult { stdout: expected_report("no_last_ending") }
  })
}

// A line of a badge feed, and what has to come of it. `end` is the offset just past its text.
data Written { end: Size, check_in: Int?, message: Text? }

// Returns a badge feed with every kind of line and ending, each swipe beginning with `prefix`.
fn random_badge_feed(edit rng: random.Rng, prefix: Str) -> (Text, List<Written>) {
  var feed = if rng.below(4) == 0 { "\u{feff}" } else { "" }, written = List<Written>()
  for at in 0..8 {
    stranger = "panels: badge reader, line {at + 1}: badge {at} isn't on the summons list"
    (text, check_in, message): (Text, Int?, Text?) = match rng.below(5) {
      0 => ("", none, none)
      1 => ("# {101 + at}", none, none)
      2 => ("{prefix}{at}", none, stranger)
      else => ("{prefix}{101 + at}", 101 + at, none)
    }

    feed.add(text)
    written.push(Written { end: feed.size, check_in, message })

    // An LF straight after a CR wouldn't be an ending of its own.
    endings = ["\r", "\r\n", "\n"]
    feed.add(endings[rng.below(if feed.ends_with("\r") { 2 } else { 3 })])
  }

  (feed, written)
}

fn checked_in(log: Str) -> List<Int> {
  check_ins = log.lines().filter(line => line.ends_with("checks in"))
  check_ins.filter_map(line => line.words().get(1)?.to_int())
}

fn is_answer_to(written: [Written], log: Str, errors: Str) -> Bool {
  checked_in(log) == written.filter_map(line => line.check_in)
    and errors.lines().map(line => copy line) == written.filter_map(line => line.message)
}

test "a live line is answered once, as soon as it ends, however it ends or is cut up" (seed: u32)
    with scenarios {
  var rng = random.new(seed)
  (feed, written) = random_badge_feed(edit rng, "")
  cuts = List.filled_by(feed.size, at => at + 1).filter(at => at == feed.size or rng.below(3) == 0)
  with_jurors(8, () => {
    write_file("a", "done\n")
    day = start_command("summons.csv a")
    var sent = 0
    for cut in cuts {
      day.type_bytes(feed.bytes[sent..cut])
      sent = cut
      wait(100ms)
      expect is_answer_to(written.filter(line => line.end < cut), day.stdout(), day.stderr())
    }
  })
}

test "a recorded line is answered once, however it ends, or if it doesn't" (seed: u32)
    with scenarios {
  var rng = random.new(seed)
  (feed, written) = random_badge_feed(edit rng, "08:00 ")
  size = if rng.below(2) == 0 { feed.size } else { written[7].end }
  with_jurors(8, () => {
    write_file("a", "")
    write_file("badges", feed[..size])
    day = replay_day("a")
    expect is_answer_to(written, day.stdout, day.stderr)
  })
}

test "a swipe that's only half written when the day is stopped is reported" with scenarios {
  with_jurors(3, () => {
    write_file("a", "done\n")
    day = start_command("summons.csv a")
    day.type_text("101\n102")
    wait(2s)
    day.signal(:term)
    expect day.wait_for_exit(1s) == 1
    expect day.stderr() == "panels: badge reader, line 2: no line ending\n"
  })
}

test "a swipe that's read along with the day's last `done` is reported" with scenarios {
  with_jurors(3, () => {
    write_file("a", "done\n")
    day = start_command("summons.csv a")
    wait(1s)
    day.type_text("done\n101\n")
    expect day.wait_for_exit(1s) == 1
    expect day.stderr() == "panels: badge reader, line 2: check-in has closed\n"
  })
}

test "whenever and however the day closes, each line that was read is carried out or reported" (
  seed: u32,
) with scenarios {
  var rng = random.new(seed)
  whole = random_badge_feed(edit rng, "").0.trim_prefix("\u{feff}")
  is_stopped = rng.below(2) == 0
  feed = "{if is_stopped { "" } else { "done\n" }}{whole[..rng.below(whole.size + 1)]}"
  lines = feed.replace("\r\n", "\n").replace("\r", "\n")
  with_jurors(8, () => {
    write_file("a", "done\n")
    day = start_command("summons.csv a")
    wait(1s)
    day.type_text(feed)
    wait(1s)
    if is_stopped { day.signal(:term) }
    expect day.wait_for_exit(1s) == min(day.stderr().size, 1)
    for at, line in lines.lines() {
      carried_out = if line == "done" {
        Int(day.stdout().contains("Check-in closes"))
      } else {
        checked_in(day.stdout()).count(badge => "{badge}" == line)
      }

      reported = day.stderr().count(", line {at + 1}: ")
      if line == "" or line.starts_with("#") {
        expect reported == 0
      } else {
        expect carried_out + reported == 1
      }
    }
  })
}

test "a summons list may have other columns and quotes, and a badge may have leading zeros"
    with scenarios {
  with_example(() => {
    summons = "name,group,badge\r\nCarla,B,100\r\n\"Okafor, Ada\",A,007\r\nBen Lind ,B, 12\r\n"
    write_file("summons.csv", summons)
    write_file("badges", "\u{feff}08:00 0100\n08:00 12\n08:00:30 007\n08:30 done\n")
    write_file("dept-1", "09:00 request 2\n09:30 return 012\n10:00 done\n")
    expect replay_day("dept-1") == CommandResult { stdout: expected_report("odd_lists") }
  })
}

test "within a second, check-ins go first, and then the courtrooms in the order named"
    with scenarios {
  with_jurors(4, () => {
    write_file("badges", "09:00 104\n09:00 102\n08:00 103\n09:00 101\n")
    write_file("dept-2", "10:00 done\n09:00 request 1\n09:00 request 2\n")
    write_file("dept-1", "09:00 request 1\n08:30 request 2\n")
    expect replay_day("dept-2 dept-1") == CommandResult { stdout: expected_report("one_second") }
  })
}

test "a juror who comes after the last `done` goes home at once, until check-in closes"
    with scenarios {
  with_jurors(3, () => {
    write_file("badges", "08:00 101\n10:30 102\n10:45 done\n11:00 103\n23:00 999\n")
    write_file("dept-1", "09:00 request 1\n09:10 request 2\n10:00 done\n")
    day = replay_day("dept-1")
    expect day.stdout == expected_report("late_swipes")
    expect day.exit_code == 1
    expect day.stderr.lines() == [
      "panels: badge reader, line 4: check-in has closed",
      "panels: badge reader, line 5: check-in has closed",
    ]
  })
}

test "if nobody comes, a request waits until check-in closes" with scenarios {
  with_jurors(2, () => {
    write_file("badges", "# Nobody came.\n\n09:30 done\n")
    write_file("dept-1", "09:00 request 1\n10:00 done\n")
    expect replay_day("dept-1") == CommandResult { stdout: expected_report("nobody_came") }
  })
}

test "a recall is told which courtroom's `done` seated the juror" with scenarios {
  with_jurors(2, () => {
    write_file("badges", "08:00 101\n08:01 102\n08:30 done\n")
    write_file("dept-1", "09:00 request 2\n09:30 return 101\n10:30 recall 101\n11:00 done\n")
    write_file("dept-2", "09:40 request 1\n10:00 done\n")
    expect replay_day("dept-1 dept-2") == CommandResult {
      exit_code: 1,
      stdout: expected_report("recall_after_done"),
      stderr: "panels: dept-1, line 3: badge 101 is in dept-2, so nobody is recalled\n",
    }
  })
}

test "a juror whom another trial has recalled and seated can't be recalled" with scenarios {
  with_jurors(3, () => {
    write_file("badges", "08:00 101\n08:01 102\n08:02 103\n08:30 done\n")
    write_file("dept-1", "09:00 request 2\n09:30 return 101\n10:30 recall 101\n11:00 done\n")
    write_file(
      "dept-2",
      "09:40 request 2\n10:00 return 101 103\n10:05 recall 101\n10:10 next\n11:30 done\n",
    )
    expect replay_day("dept-1 dept-2") == CommandResult {
      exit_code: 1,
      stdout: expected_report("recall_after_next"),
      stderr: "panels: dept-1, line 3: badge 101 has been seated, so nobody is recalled\n",
    }
  })
}

test "a badge that's summoned twice, or a name that two courtrooms have, stops a replay"
    with scenarios {
  with_jurors(1, () => {
    write_file("badges", "08:00 101\n")
    write_file("main/dept-1", "09:00 request 1\n")
    write_file("annex/dept-1", "09:00 done\n")
    expect replay_day("main/dept-1 annex/dept-1")
      == refusal("two courtrooms' feeds have the same name")

    write_file("summons.csv", "badge,name\n7,Ada\n07,Ben\n")
    expect replay_day("main/dept-1") == refusal(`"summons.csv": badge 7 is listed twice`)
  })
}
