fn from_courtroom(line: Str) -> Event { parse(:courtroom("a"), line) }

test "the badge reader's lines" {
  expect parse(:badge_reader, " 0042\t") == :check_in(42)
  expect parse(:badge_reader, "done") == :close_check_in
  line = each("-1", "4 2", "request 2", "99999999999999999999")
  expect parse(:badge_reader, line) fails :not_a_badge
}

test "a courtroom's lines" {
  expect from_courtroom("request  12") == :request("a", 12)
  expect from_courtroom("more 03") == :more("a", 3)
  expect from_courtroom("return 7 3") == :return_jurors("a", [7, 3])
  expect from_courtroom("recall 07 3") == :recall("a", [7, 3])
  expect from_courtroom("excuse 7 03") == :excuse("a", [7, 3])
  expect from_courtroom("cancel") == :cancel("a")
  expect from_courtroom("next") == :next_trial("a")
  expect from_courtroom("done") == :close_courtroom("a")
  expect from_courtroom("{each("return", "recall", "excuse")} 7 x") fails :bad_badge
}

test "a size is a whole number from 1 up" {
  size = each("0", "-3", "1.5", "9223372036854775808")
  expect from_courtroom("{each("request", "more")} {size}") fails :bad_size
}

test "a courtroom can say nothing else" {
  expect from_courtroom(
    each(
      "7",
      "request",
      "request 1 2",
      "more",
      "more 1 2",
      "return",
      "recall",
      "excuse",
      "next 2",
      "done now",
    )
  ) fails :not_a_command
}

test "a recorded line begins with its time" {
  expect parse_timed(:badge_reader, "08:30 7") == (30_600, :check_in(7))
  expect parse_timed(:courtroom("a"), " 23:59:59\tdone") == (86_399, :close_courtroom("a"))
  expect parse_timed(:badge_reader, "08:30") fails :not_a_badge
  expect parse_timed(:badge_reader, each("7", "24:00 7", "")) fails :no_time
}

test "a live line has no time" {
  expect parse_live(:badge_reader, "7") == :check_in(7)
  expect parse_live(:badge_reader, "08:30 7") fails :has_time
}

test "blank lines and comments" {
  expect is_blank_or_comment(each("", " \t", "# lunch", "  #7"))
  expect not is_blank_or_comment("7 # late")
}
