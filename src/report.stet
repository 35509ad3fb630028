// Turns the journal into what the clerks read: a running log, and a summary at the end of the day.
import unicode
import ./desk { Entry }
import ./room { Request }
import ./summons { Names }
import ./waiting_order { Badge, Time }

// Each courtroom numbers its trials from 1.
data Trial { courtroom: Text, number: Int }

// Where a juror is, and since when.
type Whereabouts = in_room(Time) | in_courtroom(Trial) | released(Time) | excused(Time)

data Attendance {
  checked_in: Time,
  whereabouts: Whereabouts,
  seconds_in_room: Int = 0,  // leaving out a stay that hasn't ended
  panels: Int = 0,
}

pub type Report {
  names: Names,
  attendance: Map<Badge, Attendance> = Map(),
  trials_ended: Map<Text, Int> = Map(),  // for each courtroom that has said `next`
  panels_sent: Int = 0,
  withdrawn: Int = 0,
  turned_down: Int = 0,
  longest_wait_for_panel: Int = 0,
}

pub fn Report.new(take names: Names) -> Report { Report { names } }

// Takes the journal's next entries into account, and returns each one's lines for the log.
pub fn Report.add_all(edit self, entries: [Entry]) -> List<Text> {
  claim result.size == entries.size
  claim every at, entry in entries { ends_with_its_jurors(result[at], entry, @names) }

  entries.map(entry => @add(entry))
}

// A panel's lines end with its courtroom and just its jurors, in order, and so do the lists of
// those who are released, recalled, excused or seated.
spec fn ends_with_its_jurors(lines: [u8], entry: Entry, names: Names) -> Bool {
  match entry.notice {
    :sent(panel) => lines.ends_with(
      " goes to ".bytes
        + panel.request.courtroom.bytes
        + ":".bytes
        + listing(panel.jurors, names)
        + "\n".bytes
    )
    :released(badges) =>
      lines.ends_with(" may go home:".bytes + listing(badges, names) + "\n".bytes)
    :recalled(_, badges) | :excused(_, badges) =>
      lines.ends_with(":".bytes + listing(badges, names) + "\n".bytes)
    :seated(_, jury) =>
      jury.is_empty() or lines.ends_with(":".bytes + listing(jury, names) + "\n".bytes)
    else => true
  }
}

spec fn listing(badges: [Badge], names: Names) -> [u8] {
  badges.flat_map(badge => "\n            {badge} {names.get(badge) else ""}".bytes)
}

fn Report.add(edit self, entry: Entry) -> Text {
  claim ends_with_its_jurors(result, entry, @names)
  claim identical(@names, old @names)

  now = entry.time
  lines = match entry.notice {
    :checked_in(badge) => {
      @attendance[badge] = Attendance { checked_in: now, whereabouts: :in_room(now) }
      "{@juror(badge)} checks in"
    }
    :check_in_closed => "Check-in closes"
    :requested(request) => "{request.courtroom} asks for {wanted(request)}"
    :withdrawn(request) => {
      @withdrawn += 1
      "{describe(request)} is withdrawn"
    }
    :turned_down(request) => {
      @turned_down += 1
      "{describe(request)} is turned down: too few jurors are left today"
    }
    :sent(panel) => {
      courtroom = panel.request.courtroom
      @panels_sent += 1
      @longest_wait_for_panel = max(@longest_wait_for_panel, now - panel.request.made)
      for badge in panel.jurors { @attendance_of(badge).panels += 1 }
      @move_jurors(panel.jurors, :in_courtroom(@trial_in(courtroom)), now)
      "Panel {@panels_sent} goes to {courtroom}:{@list(panel.jurors)}"
    }
    :returned(courtroom, badges) => {
      @move_jurors(badges, :in_room(now), now)
      "{courtroom} returns {jurors(badges.size)}:{@list(badges)}"
    }
    :recalled(courtroom, badges) => {
      @move_jurors(badges, :in_courtroom(@trial_in(courtroom)), now)
      "{courtroom} recalls {jurors(badges.size)}:{@list(badges)}"
    }
    :excused(courtroom, badges) => {
      @move_jurors(badges, :excused(now), now)
      "{courtroom} excuses {jurors(badges.size)}:{@list(badges)}"
    }
    :seated(courtroom, jury) => {
      number = @trial_in(courtroom).number
      @trials_ended[courtroom] = number
      if jury.is_empty() {
        "{courtroom} seats nobody for trial {number}"
      } else {
        "{courtroom} seats {jurors(jury.size)} for trial {number}:{@list(jury)}"
      }
    }
    :courtroom_done(courtroom) => "{courtroom} is done for the day"
    :day_closed => "The day closes"
    :released(badges) => {
      @move_jurors(badges, :released(now), now)
      "{jurors(badges.size)} may go home:{@list(badges)}"
    }
  }

  "{clock(now)}  {lines}\n"
}

fn Report.trial_in(self, courtroom: Str) -> Trial {
  Trial { courtroom, number: (@trials_ended.get(courtroom) else 0) + 1 }
}

fn Report.move_jurors(edit self, badges: [Badge], to: Whereabouts, now: Time) {
  claim identical(@names, old @names)

  for badge in badges {
    edit juror = @attendance_of(badge)
    if juror.whereabouts is :in_room(since) { juror.seconds_in_room += now - since }
    juror.whereabouts = to
  }
}

fn Report.attendance_of(self, badge: Badge) -> edit Attendance {
  @attendance.get(badge) else panic("a juror checks in before they move")
}

fn Report.name(self, badge: Badge) -> Str { @names.get(badge) else panic("they were summoned") }

fn Report.juror(self, badge: Badge) -> Text { "{badge} {@name(badge)}" }

fn Report.list(self, badges: [Badge]) -> Text {
  claim result.bytes == listing(badges, @names)

  badges.map(badge => "\n            {@juror(badge)}").join("")
}

// Each juror's time in the room, and the day's totals. The day has to have closed.
pub fn Report.summary(self) -> Text {
  var rows: List<List<Text>> = [["Badge", "Name", "Checked in", "In room", "Panels", "Outcome"]]
  for badge in @names.keys().sorted() { rows.push(@row(badge)) }
  table_of_jurors = unicode.format_table(rows, [:right, :left, :left, :right, :right])
  "\nTime in the room\n{table_of_jurors}\nSummary\n{unicode.format_table(@totals(), [:left, :right])}"
}

fn Report.row(self, badge: Badge) -> List<Text> {
  juror = @attendance.get(badge) else return ["{badge}", @name(badge), "-", "-", "-", "absent"]
  outcome = match juror.whereabouts {
    :in_courtroom(trial) if @trials_ended.has(trial.courtroom) =>
      "seated in {trial.courtroom}, trial {trial.number}"
    :in_courtroom(trial) => "seated in {trial.courtroom}"
    :released(time) => "released at {clock(time)}"
    :excused(time) => "excused at {clock(time)}"
    :in_room(_) => panic("the room is empty once the day has closed")
  }

  in_room = span(juror.seconds_in_room)
  ["{badge}", @name(badge), clock(juror.checked_in), in_room, "{juror.panels}", outcome]
}

fn Report.totals(self) -> List<List<Text>> {
  present = @attendance.values()
  released = present.filter(juror => juror.whereabouts is :released(_))
  excused = present.count(juror => juror.whereabouts is :excused(_))
  times = present.map(juror => juror.seconds_in_room)
  var rows: List<List<Text>> = [
    ["Summoned", "{@names.size}"],
    ["Absent", "{@names.size - present.size}"],
    ["Checked in", "{present.size}"],
    ["Seated", "{present.size - released.size - excused}"],
  ]

  if excused > 0 { rows.push(["Excused", "{excused}"]) }
  rows + [
    ["Released after a panel", "{released.count(juror => juror.panels > 0)}"],
    ["Released without a panel", "{released.count(juror => juror.panels == 0)}"],
    ["Panels sent", "{@panels_sent}"],
    ["Requests withdrawn", "{@withdrawn}"],
    ["Requests turned down", "{@turned_down}"],
    [
      "Longest wait for a panel",
      if @panels_sent > 0 { span(@longest_wait_for_panel) } else { "-" },
    ],
    ["Average time in the room", if times.size > 0 { span(times.sum() / times.size) } else { "-" }],
    ["Longest time in the room", times.max().map(seconds => span(seconds)) else "-"],
  ]
}

fn describe(request: Request) -> Text { "{request.courtroom}'s request for {wanted(request)}" }

fn wanted(request: Request) -> Text {
  if request.is_more {
    request.size.with_noun("more juror", "more jurors")
  } else {
    jurors(request.size)
  }
}

fn jurors(count: Int) -> Text { count.with_noun("juror", "jurors") }

fn span(seconds: Int) -> Text {
  "{seconds / 3600}:{(seconds / 60 % 60).zero_pad(2)}:{(seconds % 60).zero_pad(2)}"
}

// The hours go on past 24 if the day does.
fn clock(time: Time) -> Text { span(time).pad_start(8, '0') }
