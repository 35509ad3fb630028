// `recall`.
import server/scenarios { CommandResult, run_command, write_file }
import ./helpers { expected_report, not_a_command, replay_day, squeezed, with_jurors, write_swipes }

test "a recall takes back a return, and isn't counted as a panel" with scenarios {
  with_jurors(8, () => {
    write_swipes(6)
    write_file(
      "dept-1",
      """
        09:00 request 4
        10:00 return 102 104
        10:02 recall 104
        10:03 return 103
        11:00 done
        """,
    )

    day = replay_day("dept-1")
    expect day.stdout == expected_report("recall")
    expect day.exit_code == 0 and day.stderr == ""
  })
}

test "a recall doesn't wait for a pending request, and its jurors keep their times" with scenarios {
  with_jurors(8, () => {
    write_swipes(6)
    write_file(
      "dept-1",
      """
        09:00 request 4
        09:40 return 102 103
        09:45 recall 103 102
        10:30 return 104 103 102
        11:00 done
        """,
    )
    write_file("dept-2", "09:30 request 5\n11:30 done\n")

    day = replay_day("dept-1 dept-2")
    expect day.stdout == expected_report("recall_pending")
    expect day.exit_code == 0 and day.stderr == ""
  })
}

test "a recall that's wrong, malformed or after `done` recalls nobody" with scenarios {
  with_jurors(8, () => {
    write_swipes(6)
    write_file(
      "dept-1",
      """
        09:00 request 3
        10:00 return 102 103
        10:10 recall 102 106
        10:11 recall 102 101
        10:12 recall 102 102
        10:13 recall 102 105
        10:14 recall
        10:15 recall 102 x
        10:20 recall 103
        11:00 done
        11:05 recall 102
        """,
    )
    write_file("dept-2", "09:10 request 2\n10:05 return 105\n11:30 done\n")

    day = replay_day("dept-1 dept-2")
    expect day.stdout == expected_report("recall_mistakes")
    expect day.exit_code == 1
    expect day.stderr.lines() == [
      "panels: dept-1, line 7: {not_a_command}",
      "panels: dept-1, line 8: a badge has to be a whole number",
      "panels: dept-1, line 3: badge 106 wasn't returned by this trial, so nobody is recalled",
      "panels: dept-1, line 4: badge 101 is in dept-1, so nobody is recalled",
      "panels: dept-1, line 5: badge 102 is listed twice, so nobody is recalled",
      "panels: dept-1, line 6: badge 105 wasn't returned by this trial, so nobody is recalled",
      "panels: dept-1, line 11: this courtroom is done for the day",
    ]
  })
}

test "`next` seats a recalled juror, and the new trial can't undo the last one's returns"
    with scenarios {
  with_jurors(8, () => {
    write_swipes(6)
    write_file(
      "dept-1",
      """
        09:00 request 4
        10:00 return 101 103 104
        10:01 recall 101
        10:30 next
        10:35 recall 103
        11:00 request 1
        11:20 return 103
        11:25 recall 103
        12:00 done
        """,
    )

    day = replay_day("dept-1")
    expect day.stdout == expected_report("recall_next")
    expect day.exit_code == 1
    expect day.stderr.lines()
      == ["panels: dept-1, line 5: badge 103 wasn't returned by this trial, so nobody is recalled"]
  })
}

test "`more` passes over a juror who was recalled and returned again" with scenarios {
  with_jurors(8, () => {
    write_swipes(6)
    write_file(
      "dept-1",
      """
        09:00 request 4
        09:30 return 102 103
        09:35 more 2
        09:50 recall 102
        10:00 return 102 105
        10:10 recall 103
        10:20 more 1
        10:30 request 1
        11:00 done
        """,
    )

    day = replay_day("dept-1")
    expect day.stdout == expected_report("recall_more")
    expect day.exit_code == 0 and day.stderr == ""
  })
}

test "nobody is recalled from home, and a recalled juror may be excused" with scenarios {
  with_jurors(8, () => {
    write_swipes(6)
    write_file(
      "dept-1",
      """
        09:00 request 4
        09:30 excuse 101
        10:00 return 102 103 104
        10:05 recall 102
        10:06 recall 101
        10:10 recall 104
        10:20 excuse 104
        11:00 done
        """,
    )

    day = replay_day("dept-1 --reserve 4")
    expect day.stdout == expected_report("recall_gone")
    expect day.exit_code == 1
    expect day.stderr.lines() == [
      "panels: dept-1, line 4: badge 102 has been released, so nobody is recalled",
      "panels: dept-1, line 5: badge 101 has been excused, so nobody is recalled",
    ]
  })
}

test "a juror whom another courtroom has, or has seated, can't be recalled" with scenarios {
  with_jurors(8, () => {
    write_swipes(6)
    write_file(
      "dept-1",
      """
        09:00 request 4
        10:00 return 102 103 104
        10:01 recall 103
        10:31 recall 103
        10:41 recall 102
        11:05 recall 104
        12:00 done
        """,
    )
    write_file(
      "dept-2",
      """
        09:30 request 3
        10:30 return 103 104
        10:40 next
        10:50 request 1
        11:00 done
        """,
    )

    day = replay_day("dept-1 dept-2")
    expect day.exit_code == 1
    expect day.stderr.lines() == [
      "panels: dept-1, line 3: badge 103 is in dept-2, so nobody is recalled",
      "panels: dept-1, line 5: badge 102 has been seated, so nobody is recalled",
      "panels: dept-1, line 6: badge 104 is in dept-2, so nobody is recalled",
    ]

    // Once dept-2 had returned 103 too, dept-1 could have them back.
    words = squeezed(day.stdout)
    expect words.contains("102 Ben 08:01:00 0:59:00 2 seated in dept-2, trial 1 103")
    expect words.contains("103 Carla 08:02:00 0:59:00 2 seated in dept-1 104")
    expect words.contains("104 Dev 08:03:00 1:17:00 3 seated in dept-2, trial 2 105")
  })
}

test "a recall is told which courtroom's `done` seated the juror" with scenarios {
  with_jurors(2, () => {
    write_file("badges", "08:00 101\n08:01 102\n08:30 done\n")
    write_file("dept-1", "09:00 request 2\n09:30 return 101\n10:30 recall 101\n11:00 done\n")
    write_file("dept-2", "09:40 request 1\n10:00 done\n")
    expect replay_day("dept-1 dept-2") == CommandResult {
      exit_code: 1,
      stdout: expected_report("recall_after_done"),
      stderr: "panels: dept-1, line 3: badge 101 is in dept-2, so nobody is recalled\n",
    }
  })
}

test "a juror whom another trial has recalled and seated can't be recalled" with scenarios {
  with_jurors(3, () => {
    write_file("badges", "08:00 101\n08:01 102\n08:02 103\n08:30 done\n")
    write_file("dept-1", "09:00 request 2\n09:30 return 101\n10:30 recall 101\n11:00 done\n")
    write_file(
      "dept-2",
      "09:40 request 2\n10:00 return 101 103\n10:05 recall 101\n10:10 next\n11:30 done\n",
    )
    expect replay_day("dept-1 dept-2") == CommandResult {
      exit_code: 1,
      stdout: expected_report("recall_after_next"),
      stderr: "panels: dept-1, line 3: badge 101 has been seated, so nobody is recalled\n",
    }
  })
}

test "a juror whom another courtroom has had can be recalled once it returns them" with scenarios {
  with_jurors(2, () => {
    write_file("badges", "08:00 101\n08:01 102\n08:30 done\n")
    write_file(
      "dept-1",
      "09:00 request 2\n09:30 return 101\n09:45 recall 101\n10:30 recall 101\n11:00 done\n",
    )
    write_file("dept-2", "09:10 request 1\n10:00 return 101\n11:30 done\n")
    expect replay_day("dept-1 dept-2") == CommandResult {
      exit_code: 1,
      stdout: expected_report("recall_twice_returned"),
      stderr: "panels: dept-1, line 3: badge 101 is in dept-2, so nobody is recalled\n",
    }
  })
}

test "a live day takes `recall`" with scenarios {
  with_jurors(3, () => {
    write_file("badges", "101\n102\n103\ndone\n")
    write_file("a", "request 3\nreturn 102\nrecall 102\nreturn 103\ndone\n")
    day = run_command("summons.csv a --badges badges")
    expect day.exit_code == 0 and day.stderr == ""
    words = squeezed(day.stdout)
    expect words.contains("09:00:00 a recalls 1 juror: 102 Ben 09:00:00")
    expect words.contains("102 Ben 09:00:00 0:00:00 1 seated in a 103")
  })
}
