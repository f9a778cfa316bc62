// When a quote can be used.

// How far the wall clock may be set back before the quotes that came earlier are left unused.
const max_step_back = 2s

// The time on both clocks.
pub data Now { wall: Moment, steady: MonotonicTime }

pub fn Now.read() -> Now { Now { wall: Clock.now(), steady: Clock.monotonic() } }

// `at` is what clients are told. `deadline` is the same instant on the steady clock, so that
// setting the wall clock back can't keep a quote alive.
pub data Expiry { at: Moment, deadline: MonotonicTime }

// Whether this is at `at`, and the steady clock reaches its deadline just when the time that was
// left on arrival has gone by. No reading of that clock is ever the distant future.
pub spec fn Expiry.is_set_for(self, at: Moment, arrival: Now) -> Bool {
  @at == at and every steady: MonotonicTime {
    if steady < MonotonicTime.distant_future() {
      (steady < @deadline) == (steady - arrival.steady < at - arrival.wall)
    }
  }
}

pub fn Expiry.new(at: Moment, now: Now) -> Expiry {
  claim result.is_set_for(at, now)

  Expiry { at, deadline: now.steady + (at - now.wall) }
}

// Both clocks gave the same time left when the quote arrived. So if the wall clock now gives more,
// it has been set back by the difference, and `at` would promise that much too long.
pub fn Expiry.is_fresh(self, now: Now) -> Bool {
  // A quote is used until it expires on either clock, except while the wall clock is more than two
  // seconds behind where it would be if nobody had set it since the quote arrived.
  claim every arrival: Now {
    if @is_set_for(@at, arrival) and @deadline < MonotonicTime.distant_future() {
      elapsed = now.steady - arrival.steady
      behind = elapsed - (now.wall - arrival.wall)
      result == (now.wall < @at and elapsed < @at - arrival.wall and behind <= 2s)
    }
  }

  promised = @at - now.wall
  left = @deadline - now.steady
  promised > 0s and left > 0s and promised - left <= max_step_back
}

// Whether it's fresh, and has at least `min_left` to go on both clocks.
pub fn Expiry.lasts(self, min_left: Duration, now: Now) -> Bool {
  @is_fresh(now) and @at - now.wall >= min_left and @deadline - now.steady >= min_left
}
