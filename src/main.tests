// These tests run the real main on a simulated machine. They cover its options and its files, and
// those in days/ cover what it does once a day has begun.
import server/scenarios { CommandResult, run_command, write_file }
import ./days/helpers { expected_report, replay_day, squeezed_log, with_jurors, write_swipes }

const example = embed "../example/"

// Runs a test's commands beside the files in example/.
pub fn with_example(scene: fn()) { scenarios.run(main, autostart: false, files: example, scene) }

test "the example day" with scenarios {
  with_example(() => {
    expect run_command("summons.csv dept-4 dept-7 --badges badges --replay")
      == CommandResult { stdout: expected_report("example") }
  })
}

fn refusal(message: Str) -> CommandResult {
  CommandResult { exit_code: 2, stderr: "panels: {message}\n" }
}

test "a second `--badges` or `--reserve` is refused by name" with scenarios {
  with_example(() => {
    write_file("north", "08:00 101\n")
    write_file("south", "08:05 102\n")
    write_file("dept-1", "09:00 request 1\n")
    (name, options) = each(
      ("--badges", "--badges north --badges south"),
      ("--badges", "--badges=north --reserve 1 --badges north"),
      ("--reserve", "--badges north --reserve 2 --reserve 0"),
      ("--reserve", "--reserve 2 --badges north --reserve=2"),
    )
    expect run_command("{each("", "--replay")} summons.csv dept-1 {options}")
      == refusal("{name} was given twice (see --help)")
  })
}

test "a second `--replay` loses nothing, and is allowed" with scenarios {
  with_example(() => {
    expect run_command("--replay summons.csv dept-4 dept-7 --badges badges --replay")
      == CommandResult { stdout: expected_report("example") }
  })
}

test "the day doesn't begin if its files are wrong" with scenarios {
  with_example(() => {
    write_file("twice.csv", "badge,name\n1,Ada\n1,Bo\n")
    expect run_command("twice.csv dept-4") == refusal(`"twice.csv": badge 1 is listed twice`)
    expect run_command("none.csv dept-4") == refusal(`"none.csv": no such file or folder`)
    expect run_command("summons.csv dept-4 dept-9 {each("", "--replay")}")
      == refusal(`"dept-9": no such file or folder`)
    expect run_command("summons.csv dept-4 ./dept-4")
      == refusal(`dept-4 ("dept-4") and dept-4 ("./dept-4") are the same file or pipe`)
    write_file("annex/dept-4", "")
    expect run_command("summons.csv dept-4 annex/dept-4").stderr.contains("the same name")
    expect run_command("summons.csv").exit_code == 2
    expect run_command("summons.csv dept-4 --reserve -1").exit_code == 2
  })
}

test "a summons list may have other columns and quotes, and a badge may have leading zeros"
    with scenarios {
  with_example(() => {
    summons = "name,group,badge\r\nCarla,B,100\r\n\"Okafor, Ada\",A,007\r\nBen Lind ,B, 12\r\n"
    write_file("summons.csv", summons)
    write_file("badges", "\u{feff}08:00 0100\n08:00 12\n08:00:30 007\n08:30 done\n")
    write_file("dept-1", "09:00 request 2\n09:30 return 012\n10:00 done\n")
    expect replay_day("dept-1") == CommandResult { stdout: expected_report("odd_lists") }
  })
}

test "a badge that's summoned twice, or a name that two courtrooms have, stops a replay"
    with scenarios {
  with_jurors(1, () => {
    write_file("badges", "08:00 101\n")
    write_file("main/dept-1", "09:00 request 1\n")
    write_file("annex/dept-1", "09:00 done\n")
    expect replay_day("main/dept-1 annex/dept-1")
      == refusal("two courtrooms' feeds have the same name")

    write_file("summons.csv", "badge,name\n7,Ada\n07,Ben\n")
    expect replay_day("main/dept-1") == refusal(`"summons.csv": badge 7 is listed twice`)
  })
}

test "a file can't be the badge reader's feed and a courtroom's too" with scenarios {
  with_example(() => {
    write_file("dept-1", "08:00 101\n09:00 request 1\n10:00 done\n")
    expect run_command("--replay summons.csv dept-1 --badges dept-1")
      == refusal(`badge reader ("dept-1") and dept-1 ("dept-1") are the same file or pipe`)

    write_file("feeds/dept-1", "done\n")
    write_file("feeds/dept-2", "done\n")
    badges = "./feeds/../feeds/dept-2"
    expect run_command("summons.csv feeds/dept-1 feeds/dept-2 --badges {badges}") == refusal(
      "badge reader (\"{badges}\") and dept-2 (\"feeds/dept-2\") are the same file or pipe"
    )
  })
}

test "separate files with equal text are separate feeds" with scenarios {
  with_jurors(8, () => {
    write_swipes(3)
    for name in ["a", "b"] { write_file(name, "09:00 request 1\n10:00 done\n") }
    day = replay_day("a b")
    expect day.exit_code == 0 and day.stderr == ""
    expect squeezed_log(day).contains("Panel 1 goes to a: 101 ")
    expect squeezed_log(day).contains("Panel 2 goes to b: 102 ")
  })
}
