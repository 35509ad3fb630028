import ./clerk { Notice }
import ./room { Panel }

fn panel_of(badge: Badge, made: Time) -> Notice {
  :sent(Panel { request: Request { courtroom: "a", size: 1, made }, jurors: [badge] })
}

fn words_of_each_line(text: Str) -> List<Text> {
  text.lines().map(line => line.words().list().join(" "))
}

test "time in the room adds up each stay, and leaves out time in a courtroom" {
  var report = Report.new(summons.parse("badge,name\n2,Bo\n1,Ada\n"))
  expect report.add(Entry { time: 3600, notice: :checked_in(1) }) == "01:00:00  1 Ada checks in\n"
  expect report.add(Entry { time: 3700, notice: panel_of(1, 3630) })
    == "01:01:40  Panel 1 goes to a:\n            1 Ada\n"
  _ = report.add(Entry { time: 5000, notice: :returned("a", [1]) })
  _ = report.add(Entry { time: 5020, notice: panel_of(1, 5020) })
  _ = report.add(Entry { time: 6000, notice: :returned("a", [1]) })
  _ = report.add(Entry { time: 6003, notice: :released([1]) })

  lines = words_of_each_line(report.summary())
  expect lines[3..5] == ["1 Ada 01:00:00 0:02:03 2 released at 01:40:03", "2 Bo - - - absent"]
  expect lines.has("Longest wait for a panel 0:01:10")
}

test "a day on which nobody came has no averages" {
  lines = words_of_each_line(Report.new(Names()).summary())
  expect lines.has("Summoned 0") and lines.has("Average time in the room -")
}

test clock {
  0      => "00:00:00"
  86_399 => "23:59:59"
  86_461 => "24:01:01"
}

// No two totals are equal, so one that's swapped with another, or never counted, shows.
test "each total in the summary counts its own thing" {
  var report = Report.new(Map.of(List.filled_by(19, at => Badge(at + 1)), badge => (badge, "J")))
  request = Request { courtroom: "a", size: 4, made: 100 }
  var entries = List.filled_by(12, at => Entry { time: 10 * at, notice: :checked_in(at + 1) })
  for (time, notice) in [
    (200, Notice.sent(Panel { request, jurors: [1, 2, 3, 4] })),
    (250, :sent(Panel { request: Request { ..request, made: 240 }, jurors: [5, 6, 7, 8] })),
    (300, :returned("a", [1, 2, 3, 5, 6])),
    (400, :released([1, 2, 3, 5, 6, 9, 10, 11, 12])),
  ] {
    entries.push(Entry { time, notice })
  }

  entries.extend(List.filled(6, Entry { time: 400, notice: :withdrawn(request) }))
  entries.push(Entry { time: 400, notice: :turned_down(request) })
  for entry in entries { _ = report.add(entry) }

  expect words_of_each_line(report.summary()).last_items(12) == [
    "Summoned 19",
    "Absent 7",
    "Checked in 12",
    "Seated 3",
    "Released after a panel 5",
    "Released without a panel 4",
    "Panels sent 2",
    "Requests withdrawn 6",
    "Requests turned down 1",
    "Longest wait for a panel 0:01:40",
    "Average time in the room 0:04:30",
    "Longest time in the room 0:05:20",
  ]
}
