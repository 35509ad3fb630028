// A recorded day: the order in which its lines run, and what comes of its mistakes.
import random
import server/scenarios { CommandResult, write_file }
import ../clerk { Event }
import ../desk { Entry }
import ../main { with_example }
import ../model { Reserve, courtrooms, new_model, random_event, summoned }
import ../model_report
import ./helpers { expected_report, replay_day, squeezed, squeezed_log, with_jurors }

test "within a second, check-ins go first, and then the courtrooms in the order named"
    with scenarios {
  with_jurors(4, () => {
    write_file("badges", "09:00 104\n09:00 102\n08:00 103\n09:00 101\n")
    write_file("dept-2", "10:00 done\n09:00 request 1\n09:00 request 2\n")
    write_file("dept-1", "09:00 request 1\n08:30 request 2\n")
    expect replay_day("dept-2 dept-1") == CommandResult { stdout: expected_report("one_second") }
  })
}

test "a pending request breaks a tie by badge number, in whatever order it's recorded"
    with scenarios {
  with_jurors(3, () => {
    write_file("badges", "09:00 103\n09:00 102\n")
    write_file("a", "08:00 request 1\n")
    expect squeezed_log(replay_day("a")).contains("Panel 1 goes to a: 102 ")
  })
}

test "a bad line is reported and left out, and the day goes on" with scenarios {
  with_jurors(8, () => {
    write_file("badges", "08:00 101\n\n08:01 101\n08:02 999\n102\n")
    write_file("a", "09:00 request 0\n09:01 request 1\n")
    write_file("b", "09:30 return 101\n09:31 cancel\n")
    day = replay_day("a b")
    expect day.exit_code == 1 and squeezed_log(day).contains("Panel 1 goes to a: 101 ")
    expect day.stderr.lines() == [
      "panels: badge reader, line 5: expected a time first, such as 08:30 or 08:30:15",
      "panels: a, line 1: a panel's size has to be a whole number, 1 or more",
      "panels: badge reader, line 3: badge 101 has already checked in",
      "panels: badge reader, line 4: badge 999 isn't on the summons list",
      "panels: b, line 1: badge 101 isn't in this courtroom, so nobody is taken back",
      "panels: b, line 2: this courtroom has no pending request",
    ]
  })
}

test "a late swipe, and a return that lists a juror twice, are refused" with scenarios {
  with_jurors(8, () => {
    write_file("badges", "08:00 101\n08:30 done\n08:31 102\n")
    write_file("a", "09:00 request 1\n09:30 return 101 101\n")
    day = replay_day("a")
    expect day.exit_code == 1 and not day.stdout.contains("returns")
    expect day.stderr.lines() == [
      "panels: badge reader, line 3: check-in has closed",
      "panels: a, line 2: badge 101 is listed twice, so nobody is taken back",
    ]
  })
}

test "a stray swipe at night doesn't keep the jurors in the room until then" with scenarios {
  with_jurors(8, () => {
    write_file("badges", "08:00 101\n08:01 102\n23:00 {each("999", "101", "x")}\n")
    write_file("a", "09:00 request 1\n")
    day = replay_day("a")
    expect day.exit_code == 1
    expect squeezed_log(day).ends_with("09:00:00 1 juror may go home: 102 Ben")
  })
}

// Returns the feed that an event comes from, and its line there.
fn feed_line(event: Event) -> (Text, Text) {
  match event {
    :check_in(badge) => ("badges", "{badge}")
    :close_check_in => ("badges", "done")
    :request(courtroom, size) => (courtroom, "request {size}")
    :more(courtroom, size) => (courtroom, "more {size}")
    :cancel(courtroom) => (courtroom, "cancel")
    :return_jurors(courtroom, badges) =>
      (courtroom, "return {badges.map(one => "{one}").join(" ")}")
    :recall(courtroom, badges) => (courtroom, "recall {badges.map(one => "{one}").join(" ")}")
    :excuse(courtroom, badges) => (courtroom, "excuse {badges.map(one => "{one}").join(" ")}")
    :next_trial(courtroom) => (courtroom, "next")
    :close_courtroom(courtroom) => (courtroom, "done")
    :close_day => panic("no line closes the day")
  }
}

// The events of one second, in the order in which NOTES.md says that they run.
fn in_turn(events: [Event]) -> List<Event> {
  var ordered = List<Event>()
  for badge in 0..10 {
    ordered.extend(events.filter(event => event == :check_in(badge)))
  }

  for name in ["badges", "a", "b", "c"] {
    ordered.extend(events.filter(event => event is not :check_in(_) and feed_line(event).0 == name))
  }

  ordered
}

test "a recorded day prints just what the plain version does" (seed: u32, reserve: Reserve?)
    with scenarios {
  var rng = random.new(seed), model = new_model(reserve), now = 8 * 3600, left_out = 0
  var entries = List<Entry>(), feeds = Map<Text, List<Text>>()
  for _ in 0..25 {
    now += 1 + rng.below(400)
    var events = List<Event>()
    while events.is_empty() or rng.below(2) == 0 {
      event = random_event(edit rng, model)
      if event is not :return_jurors(_, []) | :recall(_, []) | :excuse(_, []) { events.push(event) }
    }

    // Each second's lines go anywhere in their feed.
    for name in ["badges", "a", "b", "c"] {
      lines = events.map(event => feed_line(event)).filter(((from, _)) => from == name)
      edit seconds = feeds.get_or_insert(name, [])
      text = lines.map(((_, line)) => "{model_report.clock(now)} {line}\n").join("")
      seconds.insert(rng.below(seconds.size + 1), text)
    }

    for event in in_turn(events) {
      match model.step(now, event) {
        some(notices) => entries.extend(notices.map(notice => Entry { time: now, notice }))
        none => left_out += 1
      }
    }
  }

  // All that's expected comes from the lines that were accepted, so the others can have no effect.
  end = entries.last()?.time else 0
  closing = model.step(end, :close_day) else panic("that's never refused")
  entries.extend(closing.map(notice => Entry { time: end, notice }))

  with_example(() => {
    rows = summoned.reversed().map(badge => "{badge},{model_report.name(badge)}\n")
    write_file("summons.csv", "badge,name\n{rows.join("")}")
    for name, seconds in feeds { write_file(name, seconds.join("")) }
    option = reserve.map(size => "--reserve {size}") else ""
    day = replay_day("{courtrooms.join(" ")} {option}")
    expect day.stdout.lines().map(line => squeezed(line)) == model_report.lines(entries)
    expect day.stderr.lines().size == left_out and day.exit_code == min(left_out, 1)
  })
}
