// The actions that a comparison takes, and ways to draw them and their terms at random.
import random
import ../exchange { Amount }
import ./model { HoldName, HoldTerms, Money, PayoutSteps, QuoteTerms }

pub type PauseMs = Int where 0 <= it <= 4_000
pub type JumpMs = Int where -30_000 <= it <= 30_000

// `resend` repeats an earlier quote, and `set_clock` moves the wall clock alone. `hold_again` and
// `accept` use the terms and the amounts of the name's hold, if it has one. After `idle`, the holds
// are all within seconds of being forgotten.
pub type Action =
  | publish(QuoteTerms)
  | resend(u8)
  | wait(PauseMs)
  | set_clock(JumpMs)
  | hold(HoldName, HoldTerms)
  | hold_again(HoldName)
  | accept(HoldName)
  | accept_other_amounts(HoldName)
  | idle

pub const steps_of_one: PayoutSteps = [1; 6]

// From 1 to 10^18, and as likely to have few digits as many.
pub fn any_magnitude(edit rng: random.Rng) -> Int { 1 + rng.below(10.pow(1 + rng.below(18))) }

// About a third are 1, and the rest are as likely to have few digits as many.
pub fn any_payout_steps(edit rng: random.Rng) -> PayoutSteps {
  var steps = steps_of_one
  for edit step in steps {
    if rng.below(3) > 0 { step = 1 + rng.below(10.pow(1 + rng.below(9))) }
  }

  steps
}

// Rates near 1, and small fees.
pub fn ordinary_terms(edit rng: random.Rng) -> QuoteTerms {
  bid = 900_000_000 + rng.below(200_000_000)
  QuoteTerms {
    base: Money.all[rng.below(Money.all.size)],
    counter: Money.all[rng.below(Money.all.size)],
    rates: (bid, bid + rng.below(20_000_000)),
    has_exponents: rng.below(2) == 0,
    fee_bps: rng.below(100),
    base_fee: rng.below(50),
    counter_fee: rng.below(50),
    age_ms: rng.below(5_000),
    lifetime_ms: u16(rng.below(30_000)),
  }
}

pub fn hold_terms(edit rng: random.Rng, amount: Amount, currency_count: Int) -> HoldTerms {
  HoldTerms {
    is_send: rng.below(2) == 0,
    amount,
    from: Money.all[rng.below(currency_count)],
    to: Money.all[rng.below(currency_count)],
    min_ms: u16(5_000 * rng.below(3)),
  }
}

// With so few rates and times, chains tie, quotes clash, and requests fall on the instant of
// expiry.
pub fn coarse_action(edit rng: random.Rng) -> Action {
  match rng.below(10) {
    0 => :wait(1_000 * rng.below(5))
    1 => :set_clock(1_000 * (rng.below(13) - 8))
    2 | 3 => :resend(u8(rng.below(256)))
    else => {
      (base, counter) = (Money.all[rng.below(4)], Money.all[rng.below(4)])
      one_for_one = 10.pow(9 + base.places - counter.places)
      :publish(QuoteTerms {
        base,
        counter,
        rates: (one_for_one, one_for_one * (1 + rng.below(5) / 4)),
        has_exponents: rng.below(2) == 0,
        fee_bps: rng.below(10) / 9,
        base_fee: rng.below(10) / 9,
        counter_fee: rng.below(10) / 9,
        age_ms: 1_000 * (rng.below(6) - 3),
        lifetime_ms: u16(5_000 * rng.below(7)),
      })
    }
  }
}

pub fn action_with_holds(edit rng: random.Rng) -> Action {
  name = HoldName(rng.below(6))
  match rng.below(100) {
    0..=19 => :hold(name, hold_terms(edit rng, if rng.below(8) == 0 { 1 } else { 100 }, 4))
    20..=31 => :hold_again(name)
    32..=37 => :accept(name)
    38..=39 => :accept_other_amounts(name)
    40 => :idle
    else => coarse_action(edit rng)
  }
}
