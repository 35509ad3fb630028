// The day's summons list: a CSV file with the columns `badge` and `name`.
import csv
import printf
import ./waiting_order { Badge }

// Each summoned juror's name, in a form that's safe to print.
pub type Names = Map<Badge, Text>

pub data DuplicateBadge { badge: Badge }

pub DuplicateBadge is Shown {
  fn text(self) -> LogLine { "badge {@badge} is listed twice" }
}

data Row { badge: Badge, name: Text }

Row is csv.Csv

pub fn parse(text: Str) -> Names {
  var names = Names()
  for row in csv.decode<Row>(text, ',', csv.RecordOptions { trim_cells: true }) {
    if names.has(row.badge) { fail DuplicateBadge { badge: row.badge } }
    names[row.badge] = printf.replace_control_chars(row.name)
  }

  names
}

test "other columns, quotes and leading zeros are accepted" {
  names = parse("name,group,badge\r\n\"Okafor, Ada\",A,007\r\nBo Lind ,B, 12\r\n")
  expect names.keys() == [7, 12] and names.values() == ["Okafor, Ada", "Bo Lind"]
}

test "a name can't add a line to a panel's list" {
  expect parse("badge,name\n1,\"Ada\n2 Bo\"\n").values() == ["Ada\u{fffd}2 Bo"]
}

test "a list with a mistake in it is refused" {
  expect parse("badge,name\n7,Ada\n07,Bo\n") fails DuplicateBadge { badge: 7 }
  expect parse(each("badge,name\n-1,Ada\n", "badge,name\nx,Ada\n", "1,Ada\n", "")) fails _
}
