// `more`, `excuse` and `next`.
import server/scenarios { run_command, write_file }
import ./helpers { expected_report, not_a_command, replay_day, squeezed, with_jurors, write_swipes }

test "`more` passes over those whom its trial has seen, and they keep their place" with scenarios {
  with_jurors(8, () => {
    write_file(
      "badges",
      """
        08:00 101
        08:01 102
        08:02 103
        08:03 104
        08:04 108
        08:05 107
        08:05 106
        08:06 105
        08:45 done
        """,
    )
    write_file(
      "dept-1",
      """
        09:00 request 4
        10:00 return 102 103 104
        10:05 more 2
        10:20 request 1
        11:00 done
        """,
    )
    write_file("dept-2", "10:10 more 2\n11:30 done\n")

    day = replay_day("dept-1 dept-2")
    expect day.stdout == expected_report("more")
    expect day.exit_code == 0 and day.stderr == ""
  })
}

test "a `more` waits for unseen jurors, and nobody is released meanwhile" with scenarios {
  with_jurors(7, () => {
    write_swipes(7)
    write_file("dept-1", "09:00 request 4\n09:30 more 3\n10:00 return 102 103 104\n12:00 done\n")
    write_file("dept-2", "09:10 request 2\n11:00 return 105 106\n11:05 done\n")
    write_file("dept-3", "10:10 request 1\n10:20 request 4\n11:30 cancel\n11:45 done\n")

    day = replay_day("dept-1 dept-2 dept-3 --reserve 0")
    expect day.stdout == expected_report("more_waits")
    expect day.exit_code == 0 and day.stderr == ""
  })
}

test "who is unseen is judged as the panel is sent, and too few turn it down" with scenarios {
  with_jurors(6, () => {
    write_file("badges", "08:00 101\n08:01 102\n09:20 103\n09:40 104\n09:50 105\n10:30 done\n")
    write_file(
      "dept-1",
      """
        09:00 more 3
        09:05 request 2
        09:10 return 101 102
        10:10 more 1
        10:15 more 2
        11:00 done
        """,
    )

    day = replay_day("dept-1")
    expect day.stdout == expected_report("more_turned_down")
    expect day.exit_code == 0 and day.stderr == ""
  })
}

test "the reserve counts jurors whom a trial has seen, so a `more` within it can fail"
    with scenarios {
  with_jurors(6, () => {
    write_swipes(6)
    write_file(
      "dept-1",
      """
        09:00 request 5
        10:00 return 102 103 104 105
        10:05 more 2
        10:10 more 1
        10:30 excuse 106
        11:00 next
        11:05 more 2
        12:00 done
        """,
    )

    day = replay_day("dept-1 --reserve 3")
    expect day.stdout == expected_report("reserve")
    expect day.exit_code == 0 and day.stderr == ""
  })
}

test "excused jurors go home for good, and one wrong badge excuses nobody" with scenarios {
  with_jurors(6, () => {
    write_file(
      "badges",
      """
        08:00 101
        08:01 102
        08:02 103
        08:03 104
        08:04 105
        10:30 103
        10:45 done
        """,
    )
    write_file(
      "dept-1",
      """
        09:00 request 4
        09:50 excuse 101 105
        09:51 excuse 102 102
        10:00 excuse 104 103
        10:05 return 103
        10:10 return 102
        11:00 done
        11:10 excuse 101
        """,
    )
    write_file("dept-2", "09:10 request 5\n09:20 request 2\n11:30 done\n")

    day = replay_day("dept-1 dept-2")
    expect day.stdout == expected_report("excuse")
    expect day.exit_code == 1
    expect day.stderr.lines() == [
      "panels: dept-1, line 2: badge 105 isn't in this courtroom, so nobody is excused",
      "panels: dept-1, line 3: badge 102 is listed twice, so nobody is excused",
      "panels: dept-1, line 5: badge 103 isn't in this courtroom, so nobody is taken back",
      "panels: badge reader, line 6: badge 103 has already checked in",
      "panels: dept-1, line 8: this courtroom is done for the day",
    ]
  })
}

test "`next` seats the jury for good, and begins a trial that has seen nobody" with scenarios {
  with_jurors(6, () => {
    write_file(
      "badges",
      """
        08:00 103
        08:01 101
        08:02 102
        08:03 104
        08:04 105
        08:05 106
        08:45 done
        """,
    )
    write_file(
      "dept-1",
      """
        09:00 request 4
        10:00 return 102 104
        10:05 more 2
        10:10 next
        10:11 next
        10:15 return 101
        10:16 excuse 103
        10:20 more 1
        12:00 done
        """,
    )
    write_file(
      "dept-2",
      """
        09:30 request 1
        10:07 request 4
        10:08 request 5
        11:00 return 105
        11:30 request 1
        11:45 done
        """,
    )

    day = replay_day("dept-1 dept-2")
    expect day.stdout == expected_report("next")
    expect day.exit_code == 1
    expect day.stderr.lines() == [
      "panels: dept-1, line 5: this trial has had no panel",
      "panels: dept-1, line 6: badge 101 isn't in this courtroom, so nobody is taken back",
      "panels: dept-1, line 7: badge 103 isn't in this courtroom, so nobody is excused",
    ]
  })
}

test "each courtroom numbers its own trials, however many it has" with scenarios {
  with_jurors(6, () => {
    write_file("badges", "08:00 101\n08:00 102\n08:00 103\n08:00 104\n08:00 105\n08:00 106\n")
    write_file("a", "{"09:00 more 1\n09:00 next\n".repeat(3)}11:00 more 1\n")
    write_file("b", "10:00 more 1\n10:00 next\n12:00 more 1\n12:00 done\n")
    day = replay_day("a b")
    expect day.exit_code == 0 and day.stdout.contains("a seats 1 juror for trial 3:")
    expect day.stdout.lines().filter_map(line => line.cut_text("seated in ").1)
      == ["a, trial 1", "a, trial 2", "a, trial 3", "b, trial 1", "a, trial 4", "b, trial 2"]
  })
}

test "a wrong `more`, `excuse` or `next` changes nothing, and a trial may seat nobody"
    with scenarios {
  with_jurors(3, () => {
    write_file("badges", "08:00 101\n08:01 102\n")
    write_file(
      "dept-1",
      """
        08:30 next
        08:31 more 0
        08:32 more
        08:33 excuse
        09:00 more 2
        09:10 more 1
        09:20 cancel
        10:00 return 101 102
        10:01 next 2
        10:05 next
        10:10 more 1
        10:20 more 2
        """,
    )

    day = replay_day("dept-1")
    expect day.stdout == expected_report("mistakes")
    expect day.exit_code == 1
    expect day.stderr.lines() == [
      "panels: dept-1, line 2: a panel's size has to be a whole number, 1 or more",
      "panels: dept-1, line 3: {not_a_command}",
      "panels: dept-1, line 4: {not_a_command}",
      "panels: dept-1, line 9: {not_a_command}",
      "panels: dept-1, line 1: this trial has had no panel",
    ]
  })
}

test "a live day takes `more`, `excuse` and `next`, and stays open after them" with scenarios {
  with_jurors(3, () => {
    write_file("badges", "101\n102\n103\ndone\n")
    write_file("a", "request 2\nreturn 101\nmore 1\nexcuse 103\nnext\nmore 1\ndone\n")
    day = run_command("summons.csv a --badges badges")
    expect day.exit_code == 0 and day.stderr == ""
    words = squeezed(day.stdout)
    expect words.contains("101 Ada 09:00:00 0:00:00 2 seated in a, trial 2")
    expect words.contains("102 Ben 09:00:00 0:00:00 1 seated in a, trial 1")
    expect words.contains("103 Carla 09:00:00 0:00:00 1 excused at 09:00:00")
  })
}
