// Finds the chain of fresh quotes that gives the customer the best price.
import ./book { Book, Leg }
import ./chain { arrival }
import ./currency { Code, PayoutStep }
import ./exchange { Amount }
import ./expiry { Now }

// Which of the two amounts the customer has fixed.
pub type Goal = send(Amount) | deliver(Amount)

// Only quotes that have at least `min_left` to go on both clocks are used. What arrives is rounded
// down to a multiple of `step`.
pub data Order { from: Code, to: Code, goal: Goal, min_left: Duration = 0s, step: PayoutStep = 1 }
  where from != to

pub data Offer { sent: Amount, received: Amount, legs: List<Leg>, expires_at: Moment }

// With `unconvertible_amount` there are chains, but none of them can carry the amount.
pub type NoOffer = no_chain | unconvertible_amount

// One to three of the book's fresh legs, which join the two currencies and visit none twice. A
// fresh leg has time left on both clocks, and at most two seconds more on the wall clock. Each also
// has as long left as the order asks for.
pub spec fn is_chain(legs: [Leg], book: Book, order: Order, now: Now) -> Bool {
  1 <= legs.size <= 3
    and legs[0].from == order.from
    and legs[legs.size - 1].to == order.to
    and (every i in 1..legs.size { legs[i - 1].to == legs[i].from })
    and (every i in 0..legs.size {
      every j in i..legs.size { legs[i].from != legs[j].to }
    })
    and (every leg in legs { book.legs.get((leg.from, leg.to)) == leg })
    and (every leg in legs {
      now.wall < leg.expiry.at and now.steady < leg.expiry.deadline
    })
    and (every leg in legs {
      leg.expiry.at - now.wall <= (leg.expiry.deadline - now.steady) + 2s
    })
    and (every leg in legs {
      min(leg.expiry.at - now.wall, leg.expiry.deadline - now.steady) >= order.min_left
    })
}

pub spec fn Goal.is_met(self, sent: Int, received: Int) -> Bool {
  match self {
    :send(amount) => sent == amount and received >= 1
    :deliver(amount) => received >= amount
  }
}

// As much of what comes out of the last leg as can be paid in whole steps.
pub spec fn payable(legs: [Leg], sent: Int, step: PayoutStep) -> Int {
  arrival(legs, sent) / step * step
}

// The offer's amounts are what its legs really give, and it expires with the earliest of them.
pub spec fn Offer.is_honest(self, order: Order) -> Bool {
  @received == payable(@legs, @sent, order.step)
    and order.goal.is_met(@sent, @received)
    and (every leg in @legs { @expires_at <= leg.expiry.at })
    and (any leg in @legs { @expires_at == leg.expiry.at })
}

// No payment through these legs meets the goal for less, or gets more for the same.
pub spec fn is_unbeaten_by(offer: Offer?, legs: [Leg], order: Order) -> Bool {
  every sent: Amount {
    received = payable(legs, sent, order.step)
    if order.goal.is_met(sent, received) {
      offer is some(best)
        and (best.sent < sent or (best.sent == sent and best.received >= received))
    }
  }
}

pub fn best_offer(book: Book, order: Order, now: Now) -> Offer fails NoOffer {
  claim if succeeds { is_chain(result.legs, book, order, now) }
  claim if succeeds { result.is_honest(order) and now.wall < result.expires_at }

  // What arrives can be paid in cash. The rounding never adds to it, and takes less than a step, so
  // a step of 1 takes nothing.
  claim if succeeds {
    cut_off = arrival(result.legs, result.sent) - result.received
    result.received % order.step == 0 and 0 <= cut_off < order.step
  }

  // It's still in the future as the client sees it, in whole milliseconds.
  claim if succeeds { now.wall.ms() < result.expires_at.ms() }

  // However the wall clock is set, the client is promised at most two seconds more than any of the
  // quotes really has left.
  claim if succeeds {
    every leg in result.legs {
      result.expires_at - now.wall <= (leg.expiry.deadline - now.steady) + 2s
    }
  }

  claim every legs: List<Leg> {
    if is_chain(legs, book, order, now) {
      if succeeds {
        is_unbeaten_by(result, legs, order)
      } else {
        fails :unconvertible_amount and is_unbeaten_by(none, legs, order)
      }
    }
  }

  // The amount is only blamed if there's a chain.
  claim if fails :unconvertible_amount {
    any legs: List<Leg> { is_chain(legs, book, order, now) }
  }

  var best: Offer? = none, has_chain = false
  for _, leg in book.legs {
    // The best so far is a real offer, and no chain whose pivot has been visited beats it.
    invariant if best is some(offer) {
      is_chain(offer.legs, book, order, now) and offer.is_honest(order)
    }

    invariant every legs: List<Leg> {
      if is_chain(legs, book, order, now) and not _rest.has((pivot(legs).from, pivot(legs).to)) {
        has_chain and is_unbeaten_by(best, legs, order)
      }
    }

    legs = chain_around(leg, book, order, now) else continue
    has_chain = true
    offer = price(legs, order) else continue
    if best is some(rival) and not offer.beats(rival) { continue }
    best = offer
  }

  best else fail if has_chain { :unconvertible_amount } else { :no_chain }
}

// A chain is fixed by its two ends and one of its legs: the middle one of three, or else the first.
// So one pass over the book finds every chain once.
spec fn pivot(legs: [Leg]) -> Leg {
  require not legs.is_empty()

  if legs.size == 3 { legs[1] } else { legs[0] }
}

// Returns the chain whose pivot is this leg, if there is one.
fn chain_around(leg: Leg, book: Book, order: Order, now: Now) -> List<Leg>? {
  proved require book.legs.get((leg.from, leg.to)) == leg
  claim if result is some(legs) { is_chain(legs, book, order, now) }
  claim every legs: List<Leg> {
    if is_chain(legs, book, order, now) and pivot(legs) == leg { result == legs }
  }

  if not leg.expiry.lasts(order.min_left, now) { return none }
  if leg.to == order.from or leg.from == order.to { return none }
  if leg.from == order.from and leg.to == order.to { return [leg] }
  last = try book.fresh_leg(leg.to, order.to, now, order.min_left)
  if leg.from == order.from { return [leg, last] }
  [try book.fresh_leg(order.from, leg.from, now, order.min_left), leg, last]
}

// Returns the best way to meet the goal through these legs, if there is one.
fn price(take legs: List<Leg>, order: Order) -> Offer? {
  require not legs.is_empty()
  claim if result is some(offer) { offer.legs == old legs and offer.is_honest(order) }
  claim is_unbeaten_by(result, old legs, order)

  sent = match order.goal {
    :send(amount) => amount
    :deliver(amount) => try chain.cost(legs, try order.rounded_up(amount))
  }

  received = try order.rounded_down(try chain.convert(legs, sent))
  expires_at = chain.expiry(legs)
  Offer { sent, received, legs, expires_at }
}

// These two run for every chain, so the usual step of 1 is spared the division.
pub fn Order.rounded_down(self, amount: Amount) -> Amount? {
  if @step == 1 { amount } else { Amount.of(amount.round_down(@step)) }
}

fn Order.rounded_up(self, amount: Amount) -> Amount? {
  if @step == 1 { amount } else { Amount.of(amount.round_up(@step)) }
}

// At the same price, the offer that lasts longer wins, and then the one with fewer legs. The
// currencies' names come last, so that an answer doesn't depend on the order that quotes arrived
// in.
fn Offer.beats(self, other: Offer) -> Bool {
  if @sent != other.sent { return @sent < other.sent }
  if @received != other.received { return @received > other.received }
  if @expires_at != other.expires_at { return @expires_at > other.expires_at }
  if @legs.size != other.legs.size { return @legs.size < other.legs.size }
  @legs.map(leg => leg.to) < other.legs.map(leg => leg.to)
}

// With a step of 1, chains are priced and compared by just what comes out of them.
pub proof fn a_step_of_one_rounds_nothing(legs: [Leg], sent: Int) {
  claim payable(legs, sent, 1) == arrival(legs, sent)
}

// Sending what a reverse calculation asked for delivers just what it said, which is enough.
pub proof fn reverse_then_forward_delivers(
  book: Book,
  from: Code,
  to: Code,
  wanted: Amount,
  step: PayoutStep,
  now: Now,
) {
  require from != to

  claim if best_offer(
    book,
    Order { from, to, goal: :deliver(wanted), step },
    now,
  ) returns reversed {
    best_offer(book, Order { from, to, goal: :send(reversed.sent), step }, now).received
        == reversed.received
      and reversed.received >= wanted
  }
}
