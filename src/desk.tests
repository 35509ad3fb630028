import concurrency_check { Call, Timing }
import random
import tasks
import ./model {
  Reserve, courtrooms, new_busy_model, new_model, random_busy_events, random_event, summoned,
}
import ./room { PanelSize }
import ./waiting_order { Badge }

fn new_clerk(reserve: Size?) -> Clerk { Clerk.new(Set.of(summoned), Set.of(courtrooms), reserve) }

// Returns what the event led to, or none if it was refused.
fn outcome(time: Time, event: Event) -> List<Notice>? {
  before = Journal.size()
  submit(time, event) catch _ {
    expect Journal.starting_at(before).is_empty()
    return none
  }

  Journal.starting_at(before).map(entry => entry.notice)
}

test "a whole day agrees with the plain version" (seed: u32, reserve: Reserve?) {
  var rng = random.new(seed), model = new_model(reserve), now = 0
  with Assembly = new_clerk(reserve), Journal = Entries.new() {
    for _ in 0..80 {
      now += rng.below(2)
      event = random_event(edit rng, model)
      expect outcome(now, event) == model.step(now, event)
    }

    expect outcome(now, :close_day) == model.step(now, :close_day)
    expect not is_anybody_sent_wrongly() and not is_anybody_recalled_wrongly()
  }
}

test "a day at a real court's sizes agrees with the plain version" (seed: u32) {
  var rng = random.new(seed), model = new_busy_model(edit rng)
  badges = Set.of<Badge>(model.expected.map(badge => badge))
  clerk = Clerk.new(badges, Set.of(courtrooms), model.reserve.map(size => size))
  with Assembly = clerk, Journal = Entries.new() {
    for now in 0..60 {
      for event in random_busy_events(edit rng, model) {
        expect outcome(now, event) == model.step(now, event)
      }
    }

    expect outcome(60, :close_day) == model.step(60, :close_day)
    expect not is_anybody_sent_wrongly() and not is_anybody_recalled_wrongly()
  }
}

test "the day's time never runs backward" with Assembly = new_clerk(none), Journal = Entries.new() {
  submit(500, :check_in(1))
  submit(100, :check_in(2))
  expect Journal.starting_at(0).map(entry => entry.time) == [500, 500]
}

// The jurors that the journal shows in this courtroom, once for each panel that they're on.
fn held_by(courtroom: Str) -> List<Badge> {
  var held = List<Badge>()
  for entry in Journal.starting_at(0) {
    if entry.notice is :sent(panel) and panel.request.courtroom == courtroom {
      held.extend(panel.jurors)
    } else if entry.notice is :recalled(to, badges) and to == courtroom {
      held.extend(badges)
    } else if entry.notice is :returned(from, badges)
          | :excused(from, badges)
          | :seated(from, badges)
        and from == courtroom {
      for badge in badges {
        _ = held.remove(held.find(badge) else panic("they were never sent"))
      }
    }
  }

  held
}

fn is_nobody_on_two_panels() -> Bool {
  held = courtrooms.flat_map(courtroom => held_by(courtroom))
  Set.of(held).size == held.size
}

// Whether the journal shows a juror on a `more` for a trial that has seen them, or on any panel
// after they were excused or seated.
fn is_anybody_sent_wrongly() -> Bool {
  var seen = List<(Text, Badge)>(), gone = List<Badge>()
  for entry in Journal.starting_at(0) {
    match entry.notice {
      :sent(panel) => for badge in panel.jurors {
        is_seen = seen.has((panel.request.courtroom, badge))
        if gone.has(badge) or (panel.request.is_more and is_seen) { return true }
        seen.push((panel.request.courtroom, badge))
      }
      :excused(_, badges) => gone.extend(badges)
      :seated(courtroom, jury) => {
        gone.extend(jury)
        seen.retain(((at, _)) => at != courtroom)
      }
      else => {}
    }
  }

  false
}

// Whether the journal shows a juror recalled by a trial that hadn't returned them, or from anywhere
// but the room.
fn is_anybody_recalled_wrongly() -> Bool {
  var returned = List<(Text, Badge)>(), in_room = List<Badge>()
  for entry in Journal.starting_at(0) {
    match entry.notice {
      :returned(courtroom, badges) => for badge in badges {
        returned.push((courtroom, badge))
        in_room.push(badge)
      }
      :recalled(courtroom, badges) => for badge in badges {
        if not returned.has((courtroom, badge)) { return true }
        _ = in_room.remove(in_room.find(badge) else return true)
      }
      :sent(panel) => in_room.retain(badge => not panel.jurors.has(badge))
      :released(badges) => in_room.retain(badge => not badges.has(badge))
      :seated(courtroom, _) => returned.retain(((at, _)) => at != courtroom)
      else => {}
    }
  }

  false
}

type Visit = Call<Event, List<Notice>?>

fn visit(event: Event) -> Visit {
  concurrency_check.call(event, Timing { gaps: [0s, 1ms, 5ms] }, step => outcome(60, step))
}

// Asks for two panels, and seats only the first juror that it holds after each.
fn ask_twice(courtroom: Text, size: PanelSize) -> List<Visit> {
  var visits = List<Visit>()
  for _ in 0..2 {
    visits.push(visit(:request(courtroom, size)))
    held = held_by(courtroom)
    if held.size > 1 {
      visits.push(visit(:return_jurors(courtroom, copy held[1..])))
    }
  }

  visits + [visit(:close_courtroom(courtroom))]
}

// Turns a panel away, asks for more, excuses one of those, and goes on to a second trial.
fn pick_two_juries(courtroom: Text) -> List<Visit> {
  var visits: List<Visit> = [visit(:request(courtroom, 2))]
  visits.push(visit(:return_jurors(courtroom, held_by(courtroom))))
  visits.push(visit(:more(courtroom, 2)))
  visits.push(visit(:excuse(courtroom, copy held_by(courtroom).first_items(1))))
  visits + [visit(:next_trial(courtroom)), visit(:more(courtroom, 1))]
}

// Turns a panel away, tries to get it back, and seats whoever it then has.
fn have_second_thoughts(courtroom: Text) -> List<Visit> {
  var visits: List<Visit> = [visit(:request(courtroom, 2))]
  panel = held_by(courtroom)
  visits.push(visit(:return_jurors(courtroom, panel)))
  visits + [visit(:recall(courtroom, panel)), visit(:next_trial(courtroom))]
}

type Caller =
  | swipes(List<Badge>)
  | asks_twice(Text, PanelSize)
  | picks_two_juries(Text)
  | has_second_thoughts(Text)

fn Caller.act(self) -> List<Visit> {
  match self {
    :swipes(badges) => badges.map(badge => visit(:check_in(badge)))
    :asks_twice(courtroom, size) => ask_twice(courtroom, size)
    :picks_two_juries(courtroom) => pick_two_juries(courtroom)
    :has_second_thoughts(courtroom) => have_second_thoughts(courtroom)
  }
}

fn is_nobody_wronged() -> Bool {
  is_nobody_on_two_panels() and not is_anybody_sent_wrongly() and not is_anybody_recalled_wrongly()
}

data Race { refused: List<Event>, notices: List<Notice> }

// Checks in the early jurors, and then lets the callers act at once. Nobody may be wronged at any
// step, and some order of the visits has to get the same answers from the plain version.
fn race(reserve: Size?, early: [Badge], callers: [Caller]) -> Race {
  with Assembly = new_clerk(reserve), Journal = Entries.new() {
    var model = new_model(reserve)
    for second, badge in early {
      expect outcome(second, :check_in(badge)) == model.step(second, :check_in(badge))
    }

    visits = always(is_nobody_wronged, () => simulate(only: [], () => {
      concurrency_check.merge(tasks.map(callers, caller => caller.act()))
    }))

    violation = concurrency_check.find_violation(model, visits, (edit state, call) => {
      call.result is some(notices) and state.step(60, call.request) == notices
    })

    expect violation is none
    Race {
      refused: visits.filter(call => call.result is not some(some(_))).map(call => call.request),
      notices: Journal.starting_at(0).map(entry => entry.notice),
    }
  }
}

test "courtrooms that ask at once never share a juror, and some order explains their panels" {
  callers: List<Caller> = [
    :asks_twice("a", 2),
    :asks_twice("b", 3),
    :asks_twice("c", 4),
    :swipes([7, 1, 5, 3]),
  ]
  day = race(each(none, 1), [8, 6, 4, 2], callers)
  expect day.refused.is_empty()
  expect day.notices.any(notice => notice is :sent(_))
}

test "trials that pick juries at once get no wrong juror, and some order explains their panels" {
  callers: List<Caller> = [:picks_two_juries("a"), :picks_two_juries("b"), :swipes([7, 1, 5, 3])]
  day = race(each(none, 3), [8, 6, 4, 2], callers)

  // A `next` is refused if it beats its trial's first panel. The plain version says when.
  expect day.refused.all(event => event is :next_trial(_))
  expect day.notices.any(notice => notice is :sent(panel) and panel.request.is_more)
}

test "a recall that races other courtrooms gets all its jurors or none, and shares nobody" {
  callers = courtrooms.map(name => Caller.has_second_thoughts(name))
  day = race(each(none, 3), [8, 6, 4, 2, 7, 5], callers)

  // A recall is refused if another courtroom or the reserve beats it. The plain version says when.
  expect day.refused.all(event => event is :recall(_, _))
}
