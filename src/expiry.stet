// When a quote stops being usable.

// The time on both clocks.
pub data Now { wall: Moment, steady: MonotonicTime }

pub fn Now.read() -> Now { Now { wall: Clock.now(), steady: Clock.monotonic() } }

// `at` is what clients are told. `deadline` is the same instant on the steady clock, so that
// setting the wall clock back can't keep a quote alive.
pub data Expiry { at: Moment, deadline: MonotonicTime }

pub fn Expiry.new(at: Moment, now: Now) -> Expiry {
  Expiry { at, deadline: now.steady + (at - now.wall) }
}

pub fn Expiry.has_passed(self, now: Now) -> Bool { now.wall >= @at or now.steady >= @deadline }
