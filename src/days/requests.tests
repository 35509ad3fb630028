// Which request is filled next, and who may go home.
import server/scenarios { CommandResult, write_file }
import ./helpers { expected_report, replay_day, squeezed_log, with_jurors, write_swipes }

fn return_line(first: Int, last: Int) -> Text {
  "return {List.filled_by(last + 1 - first, at => "{first + at}").join(" ")}"
}

test "a request for 21 goes before a newer one for 2, if the room can fill either" with scenarios {
  with_jurors(23, () => {
    write_swipes(23)
    write_file("a", "09:00 request 22\n10:00 {return_line(102, 122)}\n12:30 done\n")
    write_file("b", "09:10 request 21\n11:00 {return_line(103, 122)}\n12:00 done\n")
    write_file("c", "09:20 request 2\n12:10 done\n")
    day = replay_day("a b c")
    log = squeezed_log(day)
    expect day.exit_code == 0
    expect log.contains("10:00:00 Panel 2 goes to b: 102 Ben ")
    expect log.contains("11:00:00 Panel 3 goes to c: 103 Carla 104 Dev 12:00:00")
  })
}

test "a small request passes one that doesn't fit yet, even if that's then turned down"
    with scenarios {
  with_jurors(5, () => {
    write_swipes(5)
    write_file("a", "09:00 request 3\n10:00 return 102 103\n10:05 done\n")
    write_file("b", "09:10 request 4\n12:00 done\n")
    write_file("c", "09:20 request 2\n11:00 return 105\n11:05 done\n")
    day = replay_day("a b c")
    log = squeezed_log(day)
    expect day.exit_code == 0
    expect log.contains("09:20:00 Panel 2 goes to c: 104 Dev 105 Elif 10:00:00")
    expect log.contains("11:05:00 b's request for 4 jurors is turned down")
  })
}

test "if nobody comes, a request waits until check-in closes" with scenarios {
  with_jurors(2, () => {
    write_file("badges", "# Nobody came.\n\n09:30 done\n")
    write_file("dept-1", "09:00 request 1\n10:00 done\n")
    expect replay_day("dept-1") == CommandResult { stdout: expected_report("nobody_came") }
  })
}

test "a juror who is returned goes home at once if the reserve is met" with scenarios {
  with_jurors(8, () => {
    write_file("badges", "08:00 101\n08:01 102\n")
    write_file("a", "09:00 request 1\n10:00 return 101\n12:00 done\n")
    write_file("b", "")
    expect squeezed_log(replay_day("a b --reserve 1"))
      .contains("10:00:00 1 juror may go home: 101 ")
    expect squeezed_log(replay_day("a b --reserve 2")).contains("12:00:00 2 jurors may go home")
  })
}

test "a reserve of 21 is kept" with scenarios {
  with_jurors(24, () => {
    write_swipes(24)
    write_file("a", "09:00 request 4\n10:00 return 101 102 103 104\n11:00 done\n")
    write_file("b", "08:00 done\n")
    day = replay_day("a b --reserve 21")
    log = squeezed_log(day)
    expect day.exit_code == 0
    expect log.contains("10:00:00 3 jurors may go home: 101 Ada 102 Ben 103 Carla 11:00")
    expect log.contains("11:00:00 21 jurors may go home: 104 Dev ")
  })
}

test "a juror who comes after the last `done` goes home at once, until check-in closes"
    with scenarios {
  with_jurors(3, () => {
    write_file("badges", "08:00 101\n10:30 102\n10:45 done\n11:00 103\n23:00 999\n")
    write_file("dept-1", "09:00 request 1\n09:10 request 2\n10:00 done\n")
    day = replay_day("dept-1")
    expect day.stdout == expected_report("late_swipes")
    expect day.exit_code == 1
    expect day.stderr.lines() == [
      "panels: badge reader, line 4: check-in has closed",
      "panels: badge reader, line 5: check-in has closed",
    ]
  })
}
