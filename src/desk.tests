import random
import ./model { Model }

const summoned: List<Badge> = [1, 2, 3, 4, 5, 6, 7, 8]
const courtrooms: List<Text> = ["a", "b", "c"]

type Reserve = Int where 0 <= it <= 4

fn new_room(reserve: Size?) -> Room { Room.new(Set.of(summoned), Set.of(courtrooms), reserve) }

fn new_model(reserve: Int?) -> Model {
  Model { expected: summoned.map(badge => Int(badge)), courtrooms, reserve }
}

// Returns what the event led to, or none if it was refused.
fn outcome(time: Time, event: Event) -> List<Notice>? {
  before = Journal.starting_at(0).size
  submit(time, event) catch _ {
    expect Journal.starting_at(before).is_empty()
    return none
  }

  Journal.starting_at(before).map(entry => entry.notice)
}

// Closing is rare, so that most days get busy first. Badges 0 and 9 aren't summoned.
fn random_event(edit rng: random.Rng, model: Model) -> Event {
  courtroom = courtrooms[rng.below(3)]
  match rng.below(40) {
    0 => :close_check_in
    1..=2 => :close_courtroom(courtroom)
    3..=5 => :cancel(courtroom)
    6..=7 => :give_back(courtroom, [rng.below(10), rng.below(10)])
    8..=17 => {
      var badges = List<Badge>()
      for (at, person) in model.away {
        if at == courtroom and rng.below(4) > 0 { badges.push(person.badge) }
      }

      :give_back(courtroom, badges)
    }
    18..=24 => :request(courtroom, 1 + rng.below(3))
    25 => :request(courtroom, 4 + rng.below(6))
    else => :check_in(rng.below(10))
  }
}

test "a whole day agrees with the plain version" (seed: u32, reserve: Reserve?) {
  var rng = random.new(seed), model = new_model(reserve), now = 0
  with Assembly = new_room(reserve), Journal = Entries.new() {
    for _ in 0..80 {
      now += rng.below(2)
      event = random_event(edit rng, model)
      expect outcome(now, event) == model.step(now, event)
    }

    expect outcome(now, :close_day) == model.step(now, :close_day)
  }
}

test "the day's time never runs backward" with Assembly = new_room(none), Journal = Entries.new() {
  submit(500, :check_in(1))
  submit(100, :check_in(2))
  expect Journal.starting_at(0).map(entry => entry.time) == [500, 500]
}
