// Carries money through several exchanges in a row, with fees and rounding at each one.
import ./book { Leg }
import ./exchange { Amount, max_amount }

// What comes out of the last leg, or 0 if an amount on the way is nothing or too large.
pub spec fn arrival(legs: [Leg], sent: Int) -> Int {
  claim 0 <= result <= max_amount

  if sent < 1 or sent > max_amount { return 0 }
  if legs.is_empty() { sent } else { arrival(legs[1..], legs[0].exchange.payout(sent)) }
}

pub fn convert(legs: [Leg], sent: Amount) -> Amount? {
  claim (result else 0) == arrival(legs, sent)

  var amount: Amount = sent
  for at, leg in legs {
    invariant arrival(legs[at..], amount) == arrival(legs, sent)

    amount = try leg.exchange.convert(amount)
  }

  amount
}

// Returns the least to send for at least `wanted` to arrive, or none if no Amount will do.
pub fn cost(legs: [Leg], wanted: Amount) -> Amount? {
  claim if result is some(least) { arrival(legs, least) >= wanted }
  claim every sent: Amount {
    if arrival(legs, sent) >= wanted { result is some(least) and least <= sent }
  }

  var needed: Amount = wanted
  for at, leg in reverse legs {
    invariant is_threshold(legs[at..], wanted, needed)

    needed = leg.exchange.cost(needed) else {
      proof falls_short_if_its_end_does(legs, at, wanted)
      return none
    }
  }

  // A leg may have to pay out more than the next one needs, and that can be too large an amount.
  if convert(legs, needed) is none { none } else { needed }
}

// Less than `needed` is never enough. From there up, any amount is enough until one overflows.
spec fn is_threshold(legs: [Leg], wanted: Amount, needed: Amount) -> Bool {
  (every sent: Amount {
    if arrival(legs, sent) >= wanted { sent >= needed }
  })
    and every low: Amount, high: Amount {
      if needed <= low <= high and arrival(legs, high) > 0 { arrival(legs, low) >= wanted }
    }
}

proof fn falls_short_if_its_end_does(legs: [Leg], at: Int, wanted: Amount) {
  require 0 <= at <= legs.size
  require every sent: Amount { arrival(legs[at..], sent) < wanted }

  claim every sent: Amount { arrival(legs, sent) < wanted }

  if at > 0 { falls_short_if_its_end_does(legs[1..], at - 1, wanted) }
}

// The moment when the first of the legs expires.
pub fn expiry(legs: [Leg]) -> Moment {
  require not legs.is_empty()
  claim every leg in legs { result <= leg.expiry.at }
  claim any leg in legs { result == leg.expiry.at }

  var earliest = legs[0].expiry.at
  for leg in legs { earliest = min(earliest, leg.expiry.at) }
  earliest
}

// When the first of the legs runs out on the steady clock. If the wall clock was set between their
// arrivals, that may be a different leg.
pub fn deadline(legs: [Leg]) -> MonotonicTime {
  require not legs.is_empty()
  claim every leg in legs { result <= leg.expiry.deadline }
  claim any leg in legs { result == leg.expiry.deadline }

  var earliest = legs[0].expiry.deadline
  for leg in legs { earliest = min(earliest, leg.expiry.deadline) }
  earliest
}
