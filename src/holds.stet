// The prices that are being held, by name, and how each hold ended.
import ./book { Book, Leg }
import ./chain
import ./currency { Currencies }
import ./exchange { Amount }
import ./expiry { Now }
import ./pricing { NoOffer, Offer, Order, best_offer }
import ./receipt { Receipt }

// How long a hold is remembered after its first quote runs out.
const grace_period = 5m

pub type MaxHolds = Int where it >= 1

pub type Ending = accepted | expired | withdrawn

// The offer has its own copies of its legs, so a newer quote can't change it. An ending is only
// recorded as it's told, since until then the clock may yet be put right.
pub data Hold { order: Order, offer: Offer, forgotten_at: MonotonicTime, ending: Ending? = none }

// Each hold takes a place, which is free again once that hold is forgotten.
data Place { free_at: MonotonicTime, name: Text }

fn is_free_sooner(a: Place, b: Place) -> Bool { a.free_at < b.free_at }

// A forgotten hold stays in `by_name` until a new one takes its place or its name. So no request
// has to clear away more than one, however many are forgotten at once.
pub type Holds {
  pub readonly max_holds: MaxHolds,
  by_name: Map<Text, Hold>,
  places: Heap<Place>,
  latest: ProofOnly<MonotonicTime>,  // the latest reading of the steady clock at a change of places
}
  claim every _, hold in @by_name { hold.offer.is_honest(hold.order) }
  claim every _, hold in @by_name { hold.offer.legs.last()?.to == hold.order.to }
  claim is_heap(@places.items(), is_free_sooner) and @places.size <= @max_holds

  // From now on, there's a place in use for each hold that's remembered, so those are within the
  // limit.
  claim every time: MonotonicTime {
    if time >= @latest {
      @count_at(time) == @places.items().count(place => time < place.free_at)
    }
  }

pub type HoldRefusal =
  | name_taken
  | too_many_holds
  | unknown_hold
  | wrong_amounts
  | ended(Ending)
  | no_offer(NoOffer)

pub fn Holds.new(max_holds: MaxHolds) -> Holds {
  claim result.max_holds == max_holds and result.by_name.is_empty()

  Holds {
    max_holds,
    by_name: Map(),
    places: Heap.of([], is_free_sooner),
    latest: proof_only(MonotonicTime.distant_past()),
  }
}

fn Hold.is_remembered(self, now: Now) -> Bool { now.steady < @forgotten_at }

// Holds the best offer under this name, or repeats the one that's held already.
pub fn Holds.hold(edit self, name: Str, order: Order, book: Book, now: Now) -> Offer
    fails HoldRefusal {
  claim @follows(old self, now) and @differs_only_in(name, old self, now)
  claim if (old self).is_from(book) { @is_from(book) }
  claim every currencies: Currencies {
    if (old self).has_steps_of(currencies) and order.step == currencies.step_of(order.to) {
      @has_steps_of(currencies)
    }
  }

  // A new hold gets the best offer if there's room, and is remembered until five minutes after its
  // first quote runs out. A refused one keeps nothing.
  claim if (old self).find(name, now) is none {
    if best_offer(book, order, now) returns best {
      if succeeds {
        result == best
          and @find(name, now) is some(made)
          and (made.order, made.offer) == (order, best)
          and made.ending is none
          and (every leg in best.legs { made.forgotten_at <= leg.expiry.deadline + 5m })
          and (any leg in best.legs { made.forgotten_at == leg.expiry.deadline + 5m })
      } else {
        fails :too_many_holds and @find(name, now) is none
      }
    } else {
      fails :no_offer(_) and identical(self, old self)
    }
  }

  // There's no room just when the most holds are remembered. The steady clock never goes back.
  claim if now.steady >= old @latest {
    @count_at(now.steady) <= @max_holds
      and (not fails :too_many_holds or (old self).count_at(now.steady) == @max_holds)
  }

  claim @latest <= max(old @latest, now.steady)

  // A repeat gets the same offer while the hold is open, and then its ending, which is recorded.
  claim if (old self).find(name, now) is some(before) {
    if before.order != order {
      fails :name_taken and @find(name, now) == before
    } else if before.ending_at(book, now) is some(ending) {
      fails :ended(told) and told == ending and @find(name, now) == Hold { ..before, ending }
    } else {
      succeeds and result == before.offer and @find(name, now) == before
    }
  }

  // Even a repeat never shows a price from an expired quote, or promises over two seconds too long.
  claim if succeeds {
    result.is_honest(order) and every leg in result.legs {
      now.wall < leg.expiry.at
        and now.steady < leg.expiry.deadline
        and result.expires_at - now.wall <= (leg.expiry.deadline - now.steady) + 2s
    }
  }

  if edit @by_name.get(name) is some(held) and held.is_remembered(now) {
    if held.order != order { fail :name_taken }
    held.ending = held.ending else lapse(held.offer, book, now)
    if held.ending is some(ending) { fail :ended(ending) }
    return held.offer
  }

  offer = best_offer(book, order, now) catch reason { fail :no_offer(reason) }
  @free_a_place(now)
  if @places.size >= @max_holds { fail :too_many_holds }

  forgotten_at = chain.deadline(offer.legs) + grace_period
  @places.push(Place { free_at: forgotten_at, name }, is_free_sooner)
  @by_name[name] = Hold { order, offer, forgotten_at }
  offer
}

// Clears away the place of one forgotten hold, if there is one. Its name may have a new hold by
// now.
fn Holds.free_a_place(edit self, now: Now) {
  claim @follows(old self, now)
  claim every name, hold in @by_name { (old @by_name).get(name) == hold }

  @latest = proof_only(max(@latest, now.steady))
  place = @places.peek() else return
  if now.steady < place.free_at { return }
  if @by_name.get(place.name) is some(held) and not held.is_remembered(now) {
    @by_name.swap_remove(place.name)
  }

  @places.pop(is_free_sooner)
}

// Accepts an open hold, or repeats the receipt of one that has been accepted.
pub fn Holds.accept(
  edit self,
  name: Str,
  sent: Amount,
  received: Amount,
  book: Book,
  now: Now,
) -> Receipt fails HoldRefusal {
  claim @follows(old self, now) and @differs_only_in(name, old self, now)
  claim if (old self).is_from(book) { @is_from(book) }
  claim every currencies: Currencies {
    if (old self).has_steps_of(currencies) {
      @has_steps_of(currencies) and (fails or result.is_payable_in(currencies))
    }
  }

  claim @latest == old @latest

  // The reply tells the hold's ending, which is `accepted` if it was open, and that's recorded.
  claim if (old self).find(name, now) is some(before) {
    ending = before.ending_at(book, now) else :accepted
    if (sent, received) != (before.offer.sent, before.offer.received) {
      fails :wrong_amounts and @find(name, now) == before
    } else {
      @find(name, now) == Hold { ..before, ending }
        and if ending is :accepted {
          succeeds and result.is_for(before.offer, before.order.step)
        } else {
          fails :ended(told) and told == ending
        }
    }
  } else {
    fails :unknown_hold and @find(name, now) is none
  }

  // The customer pays and gets just what they saw.
  claim if succeeds {
    result.amounts.first() == sent and result.amounts.last() == received
  }

  // The first receipt is never for a quote that has run out or been withdrawn.
  claim if succeeds and (old self).find(name, now) is some(before) and before.ending != :accepted {
    every leg in before.offer.legs {
      now.wall < leg.expiry.at and now.steady < leg.expiry.deadline and not book.has_withdrawn(leg)
    }
  }

  edit held = @by_name.get(name) else fail :unknown_hold
  if not held.is_remembered(now) { fail :unknown_hold }
  if (sent, received) != (held.offer.sent, held.offer.received) { fail :wrong_amounts }
  ending = held.ending else lapse(held.offer, book, now) else :accepted
  held.ending = ending
  if ending is not :accepted { fail :ended(ending) }
  Receipt(held.offer, held.order)
}

// Returns why a held offer can't be honored now, or none if it can.
fn lapse(offer: Offer, book: Book, now: Now) -> Ending? {
  if not offer.legs.all(leg => leg.expiry.is_fresh(now)) { return :expired }
  if offer.legs.any(leg => book.has_withdrawn(leg)) { :withdrawn } else { none }
}

// The rest is only for claims.

// The hold that's remembered under this name.
pub spec fn Holds.find(self, name: Str, now: Now) -> Hold? {
  hold = try @by_name.get(name)
  if now.steady < hold.forgotten_at { hold } else { none }
}

// How many holds are remembered at this time.
spec fn Holds.count_at(self, time: MonotonicTime) -> Int {
  @by_name.values().count(hold => time < hold.forgotten_at)
}

// How the hold has ended, or none if it's open.
spec fn Hold.ending_at(self, book: Book, now: Now) -> Ending? {
  if @ending is not none { return @ending }
  if any leg in @offer.legs { not leg.expiry.is_fresh(now) } { return :expired }
  if any leg in @offer.legs { book.has_withdrawn(leg) } { return :withdrawn }
  none
}

// No hold has been dropped before its time since `earlier`, and none has changed, except by getting
// its first ending.
pub spec fn Holds.follows(self, earlier: Holds, now: Now) -> Bool {
  @max_holds == earlier.max_holds and every name, before in earlier.by_name {
    if now.steady < before.forgotten_at {
      @by_name.get(name) is some(after)
        and (after == before or Hold { ..after, ending: none } == before)
    }
  }
}

spec fn Holds.differs_only_in(self, name: Str, earlier: Holds, now: Now) -> Bool {
  every other: Text {
    other == name or @find(other, now) == earlier.find(other, now)
  }
}

// Each hold has the step of the currency that arrives.
pub spec fn Holds.has_steps_of(self, currencies: Currencies) -> Bool {
  every _, hold in @by_name { hold.order.step == currencies.step_of(hold.order.to) }
}

// No hold has a quote that's newer than the book's.
pub spec fn Holds.is_from(self, book: Book) -> Bool {
  every _, hold in @by_name {
    every leg in hold.offer.legs { book.has_reached(leg) }
  }
}
