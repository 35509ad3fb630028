// The time of day for a live run.
import system
import zone
import ./waiting_order { Time }

pub type DayClock { started: Moment, started_steady: MonotonicTime, started_ms_of_day: Int }

pub fn DayClock.start() -> DayClock {
  local_zone = zone.local(system.time_zone())
  started = Clock.now()
  DayClock {
    started,
    started_steady: Clock.monotonic(),
    started_ms_of_day: local_zone.to_local(started).time.ms_since_midnight(),
  }
}

// The system's clock can be set back, which would let a newcomer jump the line, and the monotonic
// one stops while the machine sleeps. So this goes by whichever has counted more.
pub fn DayClock.now(self) -> Time {
  elapsed = max(Clock.now() - @started, Clock.monotonic() - @started_steady)
  (@started_ms_of_day + elapsed.ms()) / 1000
}
