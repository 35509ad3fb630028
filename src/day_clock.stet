// The time of day for a live run.
import system
import zone
import ./waiting_order { Time }

pub type DayClock {
  started: Moment,
  started_steady: MonotonicTime,
  started_ms_of_day: Int,
  lead: Duration = 0s,  // the most that the system's clock has been ahead of the monotonic one
}

pub fn DayClock.start() -> DayClock {
  local_zone = zone.local(system.time_zone())
  started = Clock.now()
  DayClock {
    started,
    started_steady: Clock.monotonic(),
    started_ms_of_day: local_zone.to_local(started).time.ms_since_midnight(),
  }
}

// The system's clock can be set back, which would let a newcomer jump the line, and the monotonic
// one stops while the machine sleeps. So this runs with the monotonic one, and skips ahead to the
// system's whenever it's behind that.
pub fn DayClock.now(edit self) -> Time {
  steady = Clock.monotonic() - @started_steady
  @lead = max(@lead, Clock.now() - @started - steady)
  (@started_ms_of_day + (steady + @lead).ms()) / 1000
}
