// The latest quote for each pair of currencies.
import ./currency { Code }
import ./exchange { Exchange }
import ./expiry { Expiry, Now }
import ./quote { Quote }
import ./refused { RefusedQuotes }

// How far the feed's clock may be ahead of ours. A quote from further ahead would shut out every
// honest quote until its time came.
const max_clock_skew = 2s

pub type MaxAge = Duration where it > 0s

// One direction of a quote.
pub data Leg {
  from: Code,
  to: Code,
  exchange: Exchange,
  quoted_at: Moment,   // by the feed's clock
  lifetime: Duration,  // how long after it was made the quote may be used
  expiry: Expiry,
}

// An expired leg is kept, since it's what stops an older quote from being accepted again. There's
// at most one for each ordered pair of the operator's currencies.
pub type Book {
  pub readonly max_age: MaxAge,
  pub readonly started: MonotonicTime,  // when the server began to listen
  pub readonly legs: Map<(Code, Code), Leg>,

  // The date of each pair's latest withdrawal, which outlasts any newer quote.
  pub readonly withdrawals: Map<(Code, Code), Moment>,
  pub readonly refused: RefusedQuotes,  // those that got `dated_in_future`
}
  claim every key, leg in @legs { key == (leg.from, leg.to) and leg.from != leg.to }
  claim every _, leg in @legs {
    leg.expiry.at <= leg.quoted_at + leg.lifetime and leg.lifetime <= @max_age
  }

  // Replies give times in milliseconds, so a quote has to expire at one that they can give.
  claim every _, leg in @legs { leg.expiry.at == leg.expiry.at.round_down(1ms) }

  // A quote's two directions are always replaced together, and expire together.
  claim every _, leg in @legs {
    @legs.get((leg.to, leg.from)) is some(back)
      and (back.quoted_at, back.expiry) == (leg.quoted_at, leg.expiry)
  }

  // A pair's current quote only counts as withdrawn if it's the withdrawal itself.
  claim every key, date in @withdrawals { @legs.get(key) is some(leg) and date <= leg.quoted_at }
  claim every key, leg in @legs {
    (@withdrawals.get(key) == leg.quoted_at) == leg.is_withdrawal()
  }

  // A withdrawal is for both directions.
  claim every from: Code, to: Code { @withdrawals.get((from, to)) == @withdrawals.get((to, from)) }

  claim every method { @follows(old self) }

pub type Rejection = before_start | dated_in_future | superseded

pub fn Book.new(max_age: MaxAge, started: MonotonicTime) -> Book {
  Book { max_age, started, legs: Map(), withdrawals: Map(), refused: RefusedQuotes() }
}

// Whether this leg's pair has had a withdrawal that's dated no earlier than it, whichever arrived
// first.
pub fn Book.has_withdrawn(self, leg: Leg) -> Bool {
  @withdrawals.get((leg.from, leg.to)) is some(date) and date >= leg.quoted_at
}

pub fn Book.fresh_leg(self, from: Code, to: Code, now: Now, min_left: Duration = 0s) -> read Leg? {
  leg = try @legs.get((from, to))
  if leg.expiry.lasts(min_left, now) { leg } else { none }
}

// Makes this the pair's quote, whichever way round the last one was, and returns when it expires.
// Sending the current quote again changes nothing, so the feed can retry.
//
// Only a quote whose two times are equal is a withdrawal. One that has merely expired by the time
// it arrives still replaces an older one, but it withdraws nothing, so it ends no holds.
pub fn Book.publish(edit self, quote: Quote, now: Now) -> Moment fails Rejection {
  spec predates_start = (old self).predates_start(quote, now)
  spec is_ahead = quote.quoted_at > now.wall + 2s
  spec was_refused = (old @refused).list().has(quote)
  spec previous = (old @legs).get((quote.base.code, quote.counter.code))
  spec is_newest = previous is none or (previous is some(leg) and leg.quoted_at < quote.quoted_at)

  // 1. Which quotes are refused.

  // An earlier run may have replaced or withdrawn a quote from before the start, so none is
  // accepted. Dates are in whole milliseconds.
  claim (fails :before_start) == predates_start

  // A quote from the future is refused, and so is any copy while it's among the latest 100,000.
  claim (fails :dated_in_future) == ((is_ahead or was_refused) and not predates_start)
  claim if fails :dated_in_future and not was_refused {
    @refused.list() == ((old @refused).list() + [quote]).last_items(100_000)
  } else {
    identical(@refused, old @refused)
  }

  // Any other quote is accepted if it's the newest.
  claim if is_newest and not (predates_start or is_ahead or was_refused) { succeeds }

  // 2. What changes.

  // A refusal changes no price and ends no hold, unless it's of a withdrawal that counts.
  claim if was_refused or predates_start { identical(self, old self) }
  claim if fails and (old self).withdrawal_date(quote, now) is none {
    identical(self, Book { ..old self, refused: @refused })
  }

  // An accepted quote is its pair's current one, in both directions.
  claim if succeeds {
    @legs.get((quote.base.code, quote.counter.code)) is some(selling)
      and @legs.get((quote.counter.code, quote.base.code)) is some(buying)
      and (selling.exchange, buying.exchange) == (quote.selling_base(), quote.buying_base())
      and selling.quoted_at == quote.quoted_at
      and selling.expiry.at == result
      and buying.expiry.at == result
  }

  // Other pairs are left alone.
  claim every from: Code, to: Code {
    (from, to) == (quote.base.code, quote.counter.code)
      or (to, from) == (quote.base.code, quote.counter.code)
      or @legs.get((from, to)) == (old @legs).get((from, to))
  }

  // No datagram shuts out a feed that has the right time for more than two seconds.
  claim every key, leg in @legs {
    (old @legs).get(key) == leg or leg.quoted_at <= now.wall + 2s
  }

  // 3. When a quote expires.

  // That's never after the feed's time or the maximum age. A new quote expires at the first of
  // those, less however far ahead it's dated.
  claim if succeeds { result <= min(quote.expires_at, quote.quoted_at + @max_age) }
  spec lead = max(quote.quoted_at - now.wall, 0s)
  claim if succeeds and is_newest {
    result == (min(quote.expires_at, quote.quoted_at + @max_age) - lead).round_down(1ms)
  }

  // On the steady clock, a new quote gets just the time that it had left when it arrived.
  claim if succeeds and is_newest {
    @legs[(quote.base.code, quote.counter.code)].expiry.is_set_for(result, now)
  }

  // However the feed's clock and ours are set, nothing that's published now can be used for longer
  // than the feed or the operator allowed. So a withdrawal's rates are never used.
  spec allowed = min(quote.expires_at - quote.quoted_at, old @max_age)
  claim every key, leg in @legs {
    (old @legs).get(key) == leg
      or (leg.expiry.at <= now.wall + allowed and leg.expiry.deadline <= now.steady + allowed)
  }

  // 4. What a withdrawal does.

  // Whatever its reply, a withdrawal covers its pair's quotes up to its date, including any that
  // are still on their way. Nothing else withdraws a quote, and nothing undoes a withdrawal.
  claim every leg: Leg {
    @has_withdrawn(leg) == ((old self).has_withdrawn(leg) or (old self).withdraws(leg, quote, now))
  }

  // It leaves a later-dated quote alone, and takes the place of any other.
  claim if (old self).withdrawal_date(quote, now) is some(date) {
    if previous is some(later) and later.quoted_at > date {
      fails and identical(@legs, old @legs)
    } else {
      not fails :superseded
        and @legs.get((quote.base.code, quote.counter.code)) is some(current)
        and current.quoted_at == date
        and current.is_withdrawal()
    }
  }

  if quote.quoted_at < @start(now) { fail :before_start }
  if @refused.has(quote) { fail :dated_in_future }
  if quote.quoted_at > now.wall + max_clock_skew {
    @refused.add(quote)

    // A feed whose clock is wrong still has to be able to stop a rate.
    if quote.is_withdrawal() {
      date = (now.wall + max_clock_skew).round_down(1ms)
      @apply(Quote { ..quote, quoted_at: date, expires_at: date }, now)
    }

    fail :dated_in_future
  }

  @apply(quote, now)
  @expiry_if_current(quote) else fail :superseded
}

// Takes in a quote whose date can be believed.
fn Book.apply(edit self, quote: Quote, now: Now) {
  (base, counter) = (quote.base.code, quote.counter.code)
  if @gives_way_to(quote) {
    // A quote that has arrived has been made, even if the feed's clock says that's still to come.
    made_at = min(quote.quoted_at, now.wall)
    lifetime = @lifetime_of(quote)
    selling = Leg {
      from: base,
      to: counter,
      exchange: quote.selling_base(),
      quoted_at: quote.quoted_at,
      lifetime,
      expiry: Expiry((made_at + lifetime).round_down(1ms), now),
    }

    buying = Leg { ..selling, from: counter, to: base, exchange: quote.buying_base() }
    @legs[(base, counter)] = selling
    @legs[(counter, base)] = buying
  }

  // A withdrawal ends holds even if a later quote has overtaken it.
  if quote.is_withdrawal() {
    latest = max(quote.quoted_at, @withdrawals.get((base, counter)) else quote.quoted_at)
    @withdrawals[(base, counter)] = latest
    @withdrawals[(counter, base)] = latest
  }
}

// Whether this quote takes the place of its pair's current one. The later date wins, and a tie goes
// to a withdrawal, unless that's just a repeat.
fn Book.gives_way_to(self, quote: Quote) -> Bool {
  current = @legs.get((quote.base.code, quote.counter.code)) else return true
  if quote.quoted_at != current.quoted_at { return quote.quoted_at > current.quoted_at }
  quote.is_withdrawal() and @expiry_if_current(quote) is none
}

// When the pair's current quote expires, or none unless it has exactly this quote's terms.
fn Book.expiry_if_current(self, quote: Quote) -> Moment? {
  selling = try @legs.get((quote.base.code, quote.counter.code))
  buying = try @legs.get((quote.counter.code, quote.base.code))
  lifetime = @lifetime_of(quote)
  is_current = selling.exchange == quote.selling_base()
    and buying.exchange == quote.buying_base()
    and [selling, buying].all(leg => leg.quoted_at == quote.quoted_at and leg.lifetime == lifetime)
  if is_current { selling.expiry.at } else { none }
}

fn Book.lifetime_of(self, quote: Quote) -> Duration {
  min(quote.expires_at - quote.quoted_at, @max_age)
}

// The millisecond in which the server started, by the wall clock as it's set now. A date that was
// read at start-up would shut out every new quote once the clock was set back.
fn Book.start(self, now: Now) -> Moment { (now.wall - (now.steady - @started)).round_down(1ms) }

// The rest is only for claims. It's kept apart from the code that they check, so that one slip
// can't change both.

// A withdrawal is kept as its pair's legs, like any quote. The maximum age is never nothing, so no
// other leg has a lifetime of nothing.
spec fn Leg.is_withdrawal(self) -> Bool { @lifetime == 0s }

// No pair has been forgotten since `earlier`, and any leg that has changed is newer, or is a
// withdrawal with the same date.
pub spec fn Book.follows(self, earlier: Book) -> Bool {
  @max_age == earlier.max_age and @started == earlier.started and every key, leg in earlier.legs {
    @legs.get(key) is some(current)
      and current.quoted_at >= leg.quoted_at
      and (current == leg or current.quoted_at > leg.quoted_at or current.is_withdrawal())
  }
}

// This leg is its pair's current one, or is older.
pub spec fn Book.has_reached(self, leg: Leg) -> Bool {
  @legs.get((leg.from, leg.to)) is some(current) and current.quoted_at >= leg.quoted_at
}

spec fn Book.predates_start(self, quote: Quote, now: Now) -> Bool {
  time_running = now.steady - @started
  quote.quoted_at.ms() < (now.wall - time_running).ms()
}

// The date that this counts with as a withdrawal, or none if it isn't one that counts.
spec fn Book.withdrawal_date(self, quote: Quote, now: Now) -> Moment? {
  if quote.expires_at != quote.quoted_at { return none }
  if @predates_start(quote, now) or @refused.list().has(quote) { return none }
  if quote.quoted_at > now.wall + 2s { (now.wall + 2s).round_down(1ms) } else { quote.quoted_at }
}

// Whether this quote, arriving now, is a withdrawal that covers the leg.
pub spec fn Book.withdraws(self, leg: Leg, quote: Quote, now: Now) -> Bool {
  pair = (quote.base.code, quote.counter.code)
  is_for_pair = (leg.from, leg.to) == pair or (leg.to, leg.from) == pair
  is_for_pair and @withdrawal_date(quote, now) is some(date) and leg.quoted_at <= date
}

// Once the feed has been told that a quote is from the future, a copy is refused too and changes
// nothing, whatever the clocks say when it comes.
pub fn Book.keeps_refusing(edit self, quote: Quote, now: Now, later: Now) -> ProofOnly<Bool>
    fails nothing {
  claim result

  _ = @publish(quote, now) catch rejection {
    if rejection is not :dated_in_future { return proof_only(true) }
    before = copy self
    _ = @publish(quote, later) catch again {
      return proof_only(again is not :superseded and identical(self, before))
    }

    return proof_only(false)
  }

  proof_only(true)
}
