// Where a line ends, and that each one is carried out or reported.
import random
import server/scenarios { CommandResult, becomes_true, start_command, wait, write_file }
import ./helpers { expected_report, replay_day, with_jurors }

test "a badge reader that ends its lines with CR checks jurors in at once" with scenarios {
  with_jurors(3, () => {
    write_file("a", "done\n")
    day = start_command("summons.csv a")
    day.type_text("101\r102\r")
    expect becomes_true(1s, () => checked_in(day.stdout()) == [101, 102])
  })
}

test "CR ends a comment in a recorded feed" with scenarios {
  with_jurors(3, () => {
    write_file("badges", "# north door\r08:00 103\r08:01 101\r08:02 102\r08:30 done\r")
    write_file("dept-1", "# morning\r09:00 request 2\r09:30 return 101\r10:00 done\r")
    expect replay_day("dept-1") == CommandResult { stdout: expected_report("cr") }
  })
}

test "CR LF is one ending, and CR CR LF is two" with scenarios {
  with_jurors(4, () => {
    write_file("dept-1", "09:00 request 3\n10:00 done\n")
    write_file("badges", "08:00 104\r\n08:01 102\r\r\n08:02 103\n08:03 104\r08:04 101\r\n")
    expect replay_day("dept-1") == CommandResult {
      exit_code: 1,
      stdout: expected_report("mixed_endings"),
      stderr: "panels: badge reader, line 5: badge 104 has already checked in\n",
    }
  })
}

test "a recorded feed's last line needs no ending" with scenarios {
  with_jurors(3, () => {
    write_file("badges", "08:00 102\r08:01 103\r08:02 101")
    write_file("dept-1", "09:00 request 3\n09:30 return 103\n10:00 done")
    expect replay_day("dept-1") == CommandResult { stdout: expected_report("no_last_ending") }
  })
}

test "a swipe that's only half written when the day is stopped is reported" with scenarios {
  with_jurors(3, () => {
    write_file("a", "done\n")
    day = start_command("summons.csv a")
    day.type_text("101\n102")
    wait(2s)
    day.signal(:term)
    expect day.wait_for_exit(1s) == 1
    expect day.stderr() == "panels: badge reader, line 2: no line ending\n"
  })
}

test "a swipe that's read along with the day's last `done` is reported" with scenarios {
  with_jurors(3, () => {
    write_file("a", "done\n")
    day = start_command("summons.csv a")
    wait(1s)
    day.type_text("done\n101\n")
    expect day.wait_for_exit(1s) == 1
    expect day.stderr() == "panels: badge reader, line 2: check-in has closed\n"
  })
}

// A line of a badge feed, and what has to come of it. `end` is the offset just past its text.
data Written { end: Size, check_in: Int?, message: Text? }

// Returns a badge feed with every kind of line and ending, each swipe beginning with `prefix`.
fn random_badge_feed(edit rng: random.Rng, prefix: Str) -> (Text, List<Written>) {
  var feed = if rng.below(4) == 0 { "\u{feff}" } else { "" }, written = List<Written>()
  for at in 0..8 {
    stranger = "panels: badge reader, line {at + 1}: badge {at} isn't on the summons list"
    (text, check_in, message): (Text, Int?, Text?) = match rng.below(5) {
      0 => ("", none, none)
      1 => ("# {101 + at}", none, none)
      2 => ("{prefix}{at}", none, stranger)
      else => ("{prefix}{101 + at}", 101 + at, none)
    }

    feed.add(text)
    written.push(Written { end: feed.size, check_in, message })

    // An LF straight after a CR wouldn't be an ending of its own.
    endings = ["\r", "\r\n", "\n"]
    feed.add(endings[rng.below(if feed.ends_with("\r") { 2 } else { 3 })])
  }

  (feed, written)
}

fn checked_in(log: Str) -> List<Int> {
  check_ins = log.lines().filter(line => line.ends_with("checks in"))
  check_ins.filter_map(line => line.words().get(1)?.to_int())
}

fn is_answer_to(written: [Written], log: Str, errors: Str) -> Bool {
  checked_in(log) == written.filter_map(line => line.check_in)
    and errors.lines().map(line => copy line) == written.filter_map(line => line.message)
}

test "a live line is answered once, as soon as it ends, however it ends or is cut up" (seed: u32)
    with scenarios {
  var rng = random.new(seed)
  (feed, written) = random_badge_feed(edit rng, "")
  cuts = List.filled_by(feed.size, at => at + 1).filter(at => at == feed.size or rng.below(3) == 0)
  with_jurors(8, () => {
    write_file("a", "done\n")
    day = start_command("summons.csv a")
    var sent = 0
    for cut in cuts {
      day.type_bytes(feed.bytes[sent..cut])
      sent = cut
      wait(100ms)
      expect is_answer_to(written.filter(line => line.end < cut), day.stdout(), day.stderr())
    }
  })
}

test "a recorded line is answered once, however it ends, or if it doesn't" (seed: u32)
    with scenarios {
  var rng = random.new(seed)
  (feed, written) = random_badge_feed(edit rng, "08:00 ")
  size = if rng.below(2) == 0 { feed.size } else { written[7].end }
  with_jurors(8, () => {
    write_file("a", "")
    write_file("badges", feed[..size])
    day = replay_day("a")
    expect is_answer_to(written, day.stdout, day.stderr)
  })
}

test "whenever and however the day closes, each line that was read is carried out or reported" (
  seed: u32,
) with scenarios {
  var rng = random.new(seed)
  whole = random_badge_feed(edit rng, "").0.trim_prefix("\u{feff}")
  is_stopped = rng.below(2) == 0
  feed = "{if is_stopped { "" } else { "done\n" }}{whole[..rng.below(whole.size + 1)]}"
  lines = feed.replace("\r\n", "\n").replace("\r", "\n")
  with_jurors(8, () => {
    write_file("a", "done\n")
    day = start_command("summons.csv a")
    wait(1s)
    day.type_text(feed)
    wait(1s)
    if is_stopped { day.signal(:term) }
    expect day.wait_for_exit(1s) == min(day.stderr().size, 1)
    for at, line in lines.lines() {
      carried_out = if line == "done" {
        Int(day.stdout().contains("Check-in closes"))
      } else {
        checked_in(day.stdout()).count(badge => "{badge}" == line)
      }

      reported = day.stderr().count(", line {at + 1}: ")
      if line == "" or line.starts_with("#") {
        expect reported == 0
      } else {
        expect carried_out + reported == 1
      }
    }
  })
}
