// When a quote stops being usable.

// The time on both clocks.
pub data Now { wall: Moment, steady: MonotonicTime }

pub fn Now.read() -> Now { Now { wall: Clock.now(), steady: Clock.monotonic() } }

// `at` is what clients are told. `deadline` is the same instant on the steady clock, so that
// setting the wall clock back can't keep a quote alive.
pub data Expiry { at: Moment, deadline: MonotonicTime }

// Whether this is at `at`, and the steady clock reaches its deadline just when the time that was
// left on arrival has gone by. No reading of that clock is ever the distant future.
pub spec fn Expiry.is_set_for(self, at: Moment, arrival: Now) -> Bool {
  @at == at and every steady: MonotonicTime {
    if steady < MonotonicTime.distant_future() {
      (steady < @deadline) == (steady - arrival.steady < at - arrival.wall)
    }
  }
}

pub fn Expiry.new(at: Moment, now: Now) -> Expiry {
  claim result.is_set_for(at, now)

  Expiry { at, deadline: now.steady + (at - now.wall) }
}

pub fn Expiry.has_passed(self, now: Now) -> Bool { now.wall >= @at or now.steady >= @deadline }
