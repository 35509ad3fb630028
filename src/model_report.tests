// A slow, plain version of all that a day prints, with one space between words. It keeps no running
// totals, and shares only types with the program.
import ./clerk { Notice }
import ./desk { Entry }
import ./model { summoned }
import ./room { Request }

pub fn name(badge: Int) -> Text { "Juror-{badge}" }

pub fn clock(time: Int) -> Text {
  [time / 3600, time % 3600 / 60, time % 60].map(part => part.zero_pad(2)).join(":")
}

fn span(seconds: Int) -> Text { copy clock(seconds).trim_prefix("0") }

fn jurors(count: Int) -> Text {
  if count == 1 { "1 juror" } else { "{count} jurors" }
}

fn asked(request: Request) -> Text {
  jurors(request.size).replace(" ", if request.is_more { " more " } else { " " })
}

pub fn lines(day: [Entry]) -> List<Text> {
  var printed = List<Text>()
  for at, entry in day {
    printed.push("{clock(entry.time)} {heading(entry.notice, day[..at])}")
    for badge in listed_by(entry.notice) { printed.push("{badge} {name(badge)}") }
  }

  printed.extend(["", "Time in the room", "Badge Name Checked in In room Panels Outcome"])
  for badge in summoned { printed.push("{badge} {name(badge)} {row(badge, day)}") }

  printed.extend(["", "Summary"])
  printed + totals(day)
}

fn heading(notice: Notice, earlier: [Entry]) -> Text {
  match notice {
    :checked_in(badge) => "{badge} {name(badge)} checks in"
    :check_in_closed => "Check-in closes"
    :requested(request) => "{request.courtroom} asks for {asked(request)}"
    :withdrawn(request) => "{request.courtroom}'s request for {asked(request)} is withdrawn"
    :turned_down(request) => "{request.courtroom}'s request for {asked(request)} is turned "
      + "down: too few jurors are left today"
    :sent(panel) => "Panel {panel_count(earlier) + 1} goes to {panel.request.courtroom}:"
    :returned(courtroom, badges) => "{courtroom} returns {jurors(badges.size)}:"
    :recalled(courtroom, badges) => "{courtroom} recalls {jurors(badges.size)}:"
    :excused(courtroom, badges) => "{courtroom} excuses {jurors(badges.size)}:"
    :seated(courtroom, []) => "{courtroom} seats nobody for trial {trial(courtroom, earlier)}"
    :seated(courtroom, jury) =>
      "{courtroom} seats {jurors(jury.size)} for trial {trial(courtroom, earlier)}:"
    :courtroom_done(courtroom) => "{courtroom} is done for the day"
    :released(badges) => "{jurors(badges.size)} may go home:"
    :day_closed => "The day closes"
  }
}

fn listed_by(notice: Notice) -> List<Int> {
  match notice {
    :checked_in(_) => []
    :excused(_, badges) | :seated(_, badges) => badges.map(badge => Int(badge))
    else => moved_by(notice)
  }
}

// Those who go into the room or out of it.
fn moved_by(notice: Notice) -> List<Int> {
  match notice {
    :checked_in(badge) => [badge]
    :sent(panel) => panel.jurors.map(badge => Int(badge))
    :returned(_, badges) | :recalled(_, badges) | :released(badges) =>
      badges.map(badge => Int(badge))
    else => []
  }
}

// A juror's moves go into the room and out of it by turns, and the last is always out.
fn moves_of(badge: Int, day: [Entry]) -> List<Entry> {
  day.filter(entry => moved_by(entry.notice).has(badge))
}

fn seconds_in_room(moves: [Entry]) -> Int {
  moves.chunks(2).map(stay => stay[1].time - stay[0].time).sum()
}

fn panel_count(entries: [Entry]) -> Int { entries.count(entry => entry.notice is :sent(_)) }

fn excused_at(badge: Int, day: [Entry]) -> Int? {
  day.first_where(
    entry => entry.notice is :excused(_, _) and listed_by(entry.notice).has(badge)
  )?.time
}

// The trial that a courtroom is in after these entries.
fn trial(courtroom: Str, entries: [Entry]) -> Int {
  1 + entries.count(entry => entry.notice is :seated(at, _) and at == courtroom)
}

// Whoever no `next` seated is in their courtroom's last trial.
fn seat(badge: Int, courtroom: Str, day: [Entry]) -> Text {
  if trial(courtroom, day) == 1 { return "seated in {courtroom}" }
  at = day.find_where(entry => entry.notice is :seated(_, _) and listed_by(entry.notice).has(badge))
  "seated in {courtroom}, trial {trial(courtroom, day[..at else day.size])}"
}

fn row(badge: Int, day: [Entry]) -> Text {
  moves = moves_of(badge, day)
  last = moves.last() else return "- - - absent"
  outcome = if excused_at(badge, day) is some(time) {
    "excused at {clock(time)}"
  } else if last.notice is :sent(panel) {
    seat(badge, panel.request.courtroom, day)
  } else if last.notice is :recalled(courtroom, _) {
    seat(badge, courtroom, day)
  } else {
    "released at {clock(last.time)}"
  }

  "{clock(moves[0].time)} {span(seconds_in_room(moves))} {panel_count(moves)} {outcome}"
}

fn longest(spans: [Int]) -> Text { spans.sorted().last().map(seconds => span(seconds)) else "-" }

fn totals(day: [Entry]) -> List<Text> {
  everybody = summoned.map(badge => moves_of(badge, day))
  times = everybody.filter(moves => moves.size > 0).map(moves => seconds_in_room(moves))
  waits = day.filter_map(entry => {
    if entry.notice is :sent(panel) { entry.time - panel.request.made } else { none }
  })

  excused = summoned.filter(badge => excused_at(badge, day) is not none)
  seated = summoned.filter(badge => {
    moves_of(badge, day).last()?.notice is some(:sent(_) | :recalled(_, _))
      and not excused.has(badge)
  })

  [
    "Summoned {everybody.size}",
    "Absent {everybody.count(moves => moves.is_empty())}",
    "Checked in {day.count(entry => entry.notice is :checked_in(_))}",
    "Seated {seated.size}",
    "Excused {excused.size}",
    "Released after a panel {everybody.count(moves => is_released(moves) and moves.size > 2)}",
    "Released without a panel {everybody.count(moves => is_released(moves) and moves.size == 2)}",
    "Panels sent {panel_count(day)}",
    "Requests withdrawn {day.count(entry => entry.notice is :withdrawn(_))}",
    "Requests turned down {day.count(entry => entry.notice is :turned_down(_))}",
    "Longest wait for a panel {longest(waits)}",
    "Average time in the room {if times.is_empty() { "-" } else { span(times.sum() / times.size) }}",
    "Longest time in the room {longest(times)}",
  ].filter(line => line != "Excused 0")
}

fn is_released(moves: [Entry]) -> Bool { moves.any(entry => entry.notice is :released(_)) }
