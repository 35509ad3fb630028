// A slow, plain version of the desk, written from SPEC.md and NOTES.md. It shares only types with
// the program.
import random
import ./clerk { Event, Notice }
import ./room { Panel, Request }
import ./waiting_order { Badge }

pub const summoned: List<Badge> = [1, 2, 3, 4, 5, 6, 7, 8]
pub const courtrooms: List<Text> = ["a", "b", "c"]

pub type Reserve = Int where 0 <= it <= 4

pub data Person { badge: Int, since: Size, was_sent: Bool = false }

pub data Model {
  expected: List<Int>,  // summoned, and still able to check in
  courtrooms: List<Text>,
  reserve: Int?,
  has_reader: Bool = true,
  line: List<Person> = [],
  away: List<(Text, Person)> = [],
  requests: List<Request> = [],
  seen: List<(Text, Int)> = [],      // each juror who was sent in a courtroom's trial
  returned: List<(Text, Int)> = [],  // each juror whom a courtroom has returned in its trial
}

pub fn new_model(reserve: Int?) -> Model {
  Model { expected: summoned.map(badge => Int(badge)), courtrooms, reserve }
}

// Closing is rare, so that most days get busy first. Badges 0 and 9 aren't summoned.
pub fn random_event(edit rng: random.Rng, model: Model) -> Event {
  courtroom = courtrooms[rng.below(3)]
  match rng.below(59) {
    0 => :close_check_in
    1..=2 => :close_courtroom(courtroom)
    3..=5 => :cancel(courtroom)
    6..=7 => :return_jurors(courtroom, [rng.below(10), rng.below(10)])
    8..=17 => {
      var badges = List<Badge>()
      for (at, person) in model.away {
        if at == courtroom and rng.below(4) > 0 { badges.push(person.badge) }
      }

      :return_jurors(courtroom, badges)
    }
    18..=24 => :request(courtroom, 1 + rng.below(3))
    25 => :request(courtroom, 4 + rng.below(6))
    26 => :excuse(courtroom, [rng.below(10), rng.below(10)])
    27..=28 => :excuse(courtroom, model.some_held_by(courtroom, 3, edit rng))
    29..=33 => :more(courtroom, 1 + rng.below(3))
    34 => :more(courtroom, 4 + rng.below(6))
    35..=36 => :next_trial(courtroom)
    37 => :recall(courtroom, [rng.below(10), rng.below(10)])
    38..=42 => model.random_recall(courtroom, edit rng)
    else => :check_in(rng.below(10))
  }
}

// About one in `odds` of the jurors that this courtroom has.
fn Model.some_held_by(self, courtroom: Str, odds: Int, edit rng: random.Rng) -> List<Badge> {
  theirs = @away.filter(((at, _)) => at == courtroom and rng.below(odds) == 0)
  theirs.map(((_, person)) => person.badge)
}

// Names jurors whom some trial has returned. It's usually this courtroom's, and they're usually in
// the room, but they may have gone anywhere since.
fn Model.random_recall(self, courtroom: Str, edit rng: random.Rng) -> Event {
  returner = rng.choice(@returned)?.0 else courtroom
  is_careful = rng.below(2) == 0
  named = @returned.filter(((at, badge)) => {
    at == returner
      and rng.below(3) > 0
      and (not is_careful or @line.any(person => person.badge == badge))
  })

  :recall(if rng.below(5) > 0 { returner } else { courtroom }, named.map(((_, badge)) => badge))
}

// A day at a real court's sizes: up to 250 jurors, panels of up to 90, and any reserve or none.
pub fn new_busy_model(edit rng: random.Rng) -> Model {
  jurors = 20 + rng.below(231)
  reserve = if rng.below(4) == 0 { none } else { rng.below(jurors) }
  Model { expected: List.filled_by(jurors, at => at), courtrooms, reserve }
}

// Most of these are valid. Jurors arrive in crowds, and requests outrun the room, so they queue.
pub fn random_busy_events(edit rng: random.Rng, model: Model) -> List<Event> {
  courtroom = courtrooms[rng.below(3)]
  match rng.below(30) {
    0..=3 => model.expected.first_items(rng.below(60)).map(badge => :check_in(badge))
    4..=6 => [:request(courtroom, 1 + rng.below(90))]
    7..=9 => [:request(courtroom, 1 + rng.below(14))]
    10..=15 => {
      theirs = model.away.filter(((at, _)) => at == courtroom and rng.below(10) > 0)
      [:return_jurors(courtroom, theirs.map(((_, person)) => person.badge))]
    }
    16..=18 => [:cancel(courtroom)]
    19 => [:excuse(courtroom, model.some_held_by(courtroom, 3, edit rng))]
    20..=21 => [:more(courtroom, 1 + rng.below(90))]
    22..=23 => [:more(courtroom, 1 + rng.below(14))]
    24..=25 => [:next_trial(courtroom)]
    26..=28 => [model.random_recall(courtroom, edit rng)]
    else => [random_event(edit rng, model)]
  }
}

// Returns what the event leads to, or none if it's refused.
pub fn Model.step(edit self, now: Size, event: Event) -> List<Notice>? {
  var notices = try @accept(now, event)
  for request in replace(edit @requests, []) {
    suitable = @line.filter(person => @would_take(request, person))
    if request.size > suitable.size {
      @requests.push(request)
      continue
    }

    var jurors = List<Int>()
    for person in suitable[..request.size] {
      @line.retain(other => other != person)
      @seen.push_unique((request.courtroom, person.badge))
      jurors.push(person.badge)
      @away.push((request.courtroom, Person { ..person, was_sent: true }))
    }

    notices.push(:sent(Panel { request, jurors: jurors.map(badge => badge) }))
  }

  for request in replace(edit @requests, []) {
    people = @line + @away.map(((_, person)) => person)
    if request.size > people.count(person => @would_take(request, person)) + @expected.size {
      notices.push(:turned_down(request))
    } else {
      @requests.push(request)
    }
  }

  var leaving = List<Int>()
  while @next_to_leave() is some(at) { leaving.push(@line.remove(at).badge) }
  if leaving.size > 0 { notices.push(:released(leaving.map(badge => badge))) }
  notices
}

fn Model.would_take(self, request: Request, person: Person) -> Bool {
  not request.is_more or not @seen.has((request.courtroom, person.badge))
}

fn Model.next_to_leave(self) -> Int? {
  if @requests.size > 0 or @line.is_empty() { return none }
  if @courtrooms.is_empty() { return 0 }
  if @line.size <= try @reserve { return none }
  @line.find_where(person => person.was_sent)
}

fn Model.join_line(edit self, take person: Person) {
  ahead = @line.count(other => (other.since, other.badge) < (person.since, person.badge))
  @line.insert(ahead, person)
}

fn Model.withdraw(edit self, courtroom: Str) -> List<Notice> {
  theirs = @requests.filter(request => request.courtroom == courtroom)
  @requests.retain(request => not theirs.has(request))
  theirs.map(request => Notice.withdrawn(request))
}

fn Model.accept(edit self, now: Size, event: Event) -> List<Notice>? {
  var notices = List<Notice>()
  match event {
    :check_in(badge) => {
      _ = @expected.remove(try @expected.find(badge))
      @join_line(Person { badge, since: now })
      notices.push(:checked_in(badge))
    }
    :close_check_in => {
      if not replace(edit @has_reader, false) { return none }
      @expected.clear()
      notices.push(:check_in_closed)
    }
    :request(courtroom, size) => {
      if not @courtrooms.has(courtroom) { return none }
      @requests.push(Request { courtroom, size, made: now })
      notices.push(:requested(Request { courtroom, size, made: now }))
    }
    :more(courtroom, size) => {
      if not @courtrooms.has(courtroom) { return none }
      @requests.push(Request { courtroom, size, made: now, is_more: true })
      notices.push(:requested(Request { courtroom, size, made: now, is_more: true }))
    }
    :cancel(courtroom) => {
      notices = @withdraw(courtroom)
      if notices.is_empty() { return none }
    }
    :return_jurors(courtroom, badges) => {
      back = @away.filter(((at, person)) => at == courtroom and badges.any(b => b == person.badge))
      if not @courtrooms.has(courtroom) or back.size != badges.size { return none }
      @away.retain(each => not back.has(each))
      for (_, person) in back { @join_line(person) }
      for badge in badges { @returned.push_unique((courtroom, badge)) }
      notices.push(:returned(courtroom, badges))
    }
    :recall(courtroom, badges) => {
      // Those who aren't in the line are with a courtroom or a jury, or have gone home.
      back = @line.filter(person => {
        @returned.has((courtroom, person.badge)) and badges.any(b => b == person.badge)
      })

      if not @courtrooms.has(courtroom) or back.size != badges.size { return none }
      @line.retain(person => not back.has(person))
      for person in back { @away.push((courtroom, person)) }
      notices.push(:recalled(courtroom, badges))
    }
    :excuse(courtroom, badges) => {
      gone = @away.filter(((at, person)) => at == courtroom and badges.any(b => b == person.badge))
      if not @courtrooms.has(courtroom) or gone.size != badges.size { return none }
      @away.retain(each => not gone.has(each))
      notices.push(:excused(courtroom, badges))
    }
    :next_trial(courtroom) => {
      if not @courtrooms.has(courtroom) or @seen.all(((at, _)) => at != courtroom) { return none }
      notices = @withdraw(courtroom)
      jury = @away
        .filter(((at, _)) => at == courtroom)
        .map(((_, person)) => (person.since, person.badge))
      notices.push(:seated(courtroom, jury.sorted().map(((_, badge)) => badge)))
      @away.retain(((at, _)) => at != courtroom)
      @seen.retain(((at, _)) => at != courtroom)
      @returned.retain(((at, _)) => at != courtroom)
    }
    :close_courtroom(courtroom) => {
      _ = @courtrooms.remove(try @courtrooms.find(courtroom))
      @away.retain(((at, _)) => at != courtroom)
      notices = @withdraw(courtroom)
      notices.push(:courtroom_done(courtroom))
    }
    :close_day => {
      @has_reader = false
      @expected.clear()
      @courtrooms.clear()
      @away.clear()
      notices.push(:day_closed)
    }
  }

  notices
}
