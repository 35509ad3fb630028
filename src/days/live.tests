// A live day: how it closes, and the clock that it goes by.
import random
import server/scenarios { becomes_true, move_clock, start_command, wait, write_file }
import ./helpers { not_a_command, squeezed, with_jurors }

test "a live day prints each panel as it's sent, and a signal closes it" with scenarios {
  with_jurors(8, () => {
    write_file("a", "request 2\nrequest 2\n")
    day = start_command("summons.csv a")
    day.type_text("105\n")
    wait(10m)
    day.type_text("101\n103\n")
    expect becomes_true(1s, () => day.stdout().contains("Panel 1 goes to a:"))
    expect day.exit_code() is none and not day.stdout().contains("go home")

    wait(20m)
    day.signal(each(:int, :term, :hup))
    expect day.wait_for_exit(1s) == 0
    words = squeezed(day.stdout())
    expect words.contains("09:10:00 Panel 1 goes to a: 105 Elif 101 Ada 09:10:00 103")
    expect words.contains("09:30:00 a's request for 2 jurors is turned down")
    expect words.contains("103 Carla 09:10:00 0:20:00 0 released at 09:30:00")
  })
}

test "a live day ends when every feed has said `done` or ended" with scenarios {
  with_jurors(8, () => {
    write_file("a", "# No trial today.\nrequest\ndone\nrequest 1\n")
    day = start_command("summons.csv a")
    wait(1s)
    day.type_text("101\n")
    expect becomes_true(1s, () => day.stdout().contains("1 juror may go home"))
    says_done = each(true, false)
    if says_done { day.type_text("done\n") } else { day.close_input() }
    expect day.wait_for_exit(1s) == 1 and day.stdout().contains("Summary")
    var messages: List<Text> = [
      "panels: a, line 2: {not_a_command}",
      "panels: a, line 4: this courtroom is done for the day",
    ]

    if not says_done {
      messages.push(
        "panels: badge reader has ended without `done`, so nothing more is read from it"
      )
    }

    expect day.stderr().lines().map(line => copy line) == messages
  })
}

test "the clerk is told that a plain file has ended, so later lines aren't lost unseen"
    with scenarios {
  with_jurors(8, () => {
    write_file("a", "")
    day = start_command("summons.csv a")
    day.type_text("101\n")
    wait(1m)
    expect day.stderr() == "panels: a has ended without `done`, so nothing more is read from it\n"

    write_file("a", "request 1\n")
    wait(1m)
    day.type_text("done\n")
    expect day.wait_for_exit(1s) == 0 and not day.stdout().contains("asks for")
  })
}

test "the day stops if nobody can read its panels" with scenarios {
  with_jurors(8, () => {
    write_file("a", "")
    day = start_command("summons.csv a")
    day.close_output()
    day.type_text("101\n")
    expect day.wait_for_exit(1m) == 3 and day.stderr().contains("output was lost")
  })
}

test "setting the clock back doesn't put a newcomer first" with scenarios {
  with_jurors(8, () => {
    write_file("a", "request 2\n")
    day = start_command("summons.csv a")
    day.type_text("108\n")
    wait(1m)
    move_clock(-1h)
    day.type_text("101\ndone\n")
    expect day.wait_for_exit(1s) == 0
    expect squeezed(day.stdout()).contains("09:01:00 Panel 1 goes to a: 108 Hugo 101")
  })
}

test "correcting a clock that ran fast doesn't put a newcomer first" with scenarios {
  with_jurors(8, () => {
    write_file("a", "request 3\n")
    day = start_command("summons.csv a")
    wait(1m)
    move_clock(1h)
    day.type_text("105\n")
    wait(1m)
    move_clock(-1h)
    day.type_text("108\n")
    wait(20m)
    day.type_text("101\ndone\n")
    expect day.wait_for_exit(1s) == 0
    words = squeezed(day.stdout())
    expect words.contains("Panel 1 goes to a: 105 Elif 108 Hugo 101 Ada")
    expect words.contains("108 Hugo 10:02:00 0:20:00 1 seated in a")
  })
}

test "a live day counts the hours that the machine slept, and goes on past midnight"
    with scenarios {
  with_jurors(8, () => {
    write_file("a", "")
    day = start_command("summons.csv a")
    day.type_text("108\n")
    wait(1m)
    move_clock(16h)
    day.type_text("101\ndone\n")
    expect day.wait_for_exit(1s) == 0
    words = squeezed(day.stdout())
    expect words.contains("25:01:00 101 Ada checks in")
    expect words.contains("108 Hugo 09:00:00 16:01:00 0 released at 25:01:00")
  })
}

// Returns the time of each line in the log that ends with these words, in seconds.
fn times_of(log: Str, ending: Str) -> List<Int> {
  log.lines().filter(line => line.ends_with(ending)).map(line => {
    fields = line.cut(' ').0.split(':').map(field => field.to_int() else panic("it's a time"))
    fields[0] * 3600 + fields[1] * 60 + fields[2]
  })
}

test "whatever is done to the clock, jurors go in the order they swiped, and no wait is cut short" (
  seed: u32,
) with scenarios {
  var rng = random.new(seed), badges = List.filled_by(8, at => 101 + at)
  rng.shuffle(edit badges)
  pauses = badges.map(_ => 1 + rng.below(120))
  clock_moves = badges.map(_ => rng.below(3) * (rng.below(7201) - 3600))
  with_jurors(8, () => {
    write_file("a", "request 8\n")
    day = start_command("summons.csv a")
    for at, badge in badges {
      wait(Duration.from_seconds(pauses[at]))
      move_clock(Duration.from_seconds(clock_moves[at]))
      day.type_text("{badge}\n")
      expect becomes_true(1s, () => times_of(day.stdout(), "checks in").size == at + 1)
    }

    day.type_text("done\n")
    expect day.wait_for_exit(1s) == 0
    log = day.stdout()
    panel = log.lines().filter(line => line.starts_with("            "))
    expect panel.filter_map(line => line.words().first()?.to_int()) == badges
    times = times_of(log, "checks in")
    for at in 1..8 { expect times[at] - times[at - 1] >= pauses[at] }
  })
}
