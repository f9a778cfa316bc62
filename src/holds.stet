// The prices that are being held, by name, and how each hold ended.
import ./book { Book }
import ./chain
import ./exchange { Amount }
import ./expiry { Now }
import ./pricing { NoOffer, Offer, Order }
import ./receipt { Receipt }

// How long a hold is remembered after its first quote runs out.
const grace_period = 5m

pub type MaxHolds = Int where it >= 1

pub type Ending = accepted | expired | withdrawn

// The offer has its own copies of its legs, so a newer quote can't change it. An ending is only
// recorded as it's told, since until then the clock may yet be put right.
pub data Hold { order: Order, offer: Offer, forgotten_at: MonotonicTime, ending: Ending? = none }

// Each hold takes a place, which is free again once that hold is forgotten.
data Place { free_at: MonotonicTime, name: Text }

fn is_free_sooner(a: Place, b: Place) -> Bool { a.free_at < b.free_at }

// A forgotten hold stays in `by_name` until a new one takes its place or its name. So no request
// has to clear away more than one, however many are forgotten at once.
pub type Holds { max_holds: MaxHolds, by_name: Map<Text, Hold>, places: Heap<Place> }

pub type HoldRefusal =
  | name_taken
  | too_many_holds
  | unknown_hold
  | wrong_amounts
  | ended(Ending)
  | no_offer(NoOffer)

pub fn Holds.new(max_holds: MaxHolds) -> Holds {
  Holds { max_holds, by_name: Map(), places: Heap.of([], is_free_sooner) }
}

fn Hold.is_remembered(self, now: Now) -> Bool { now.steady < @forgotten_at }

// Holds the best offer under this name, or repeats the one that's held already.
pub fn Holds.hold(edit self, name: Str, order: Order, book: Book, now: Now) -> Offer
    fails HoldRefusal {
  if edit @by_name.get(name) is some(held) and held.is_remembered(now) {
    if held.order != order { fail :name_taken }
    held.ending = held.ending else lapse(held.offer, book, now)
    if held.ending is some(ending) { fail :ended(ending) }
    return held.offer
  }

  offer = pricing.best_offer(book, order, now) catch reason { fail :no_offer(reason) }
  @free_a_place(now)
  if @places.size >= @max_holds { fail :too_many_holds }

  forgotten_at = chain.deadline(offer.legs) + grace_period
  @places.push(Place { free_at: forgotten_at, name }, is_free_sooner)
  @by_name[name] = Hold { order, offer, forgotten_at }
  offer
}

// Clears away the place of one forgotten hold, if there is one. Its name may have a new hold by
// now.
fn Holds.free_a_place(edit self, now: Now) {
  place = @places.peek() else return
  if now.steady < place.free_at { return }
  if @by_name.get(place.name) is some(held) and not held.is_remembered(now) {
    @by_name.swap_remove(place.name)
  }

  @places.pop(is_free_sooner)
}

// Accepts an open hold, or repeats the receipt of one that has been accepted.
pub fn Holds.accept(
  edit self,
  name: Str,
  sent: Amount,
  received: Amount,
  book: Book,
  now: Now,
) -> Receipt fails HoldRefusal {
  edit held = @by_name.get(name) else fail :unknown_hold
  if not held.is_remembered(now) { fail :unknown_hold }
  if (sent, received) != (held.offer.sent, held.offer.received) { fail :wrong_amounts }
  ending = held.ending else lapse(held.offer, book, now) else :accepted
  held.ending = ending
  if ending is not :accepted { fail :ended(ending) }
  Receipt(held.offer)
}

// Returns why a held offer can't be honored now, or none if it can.
fn lapse(offer: Offer, book: Book, now: Now) -> Ending? {
  if not offer.legs.all(leg => leg.expiry.is_fresh(now)) { return :expired }
  if offer.legs.any(leg => book.has_withdrawn(leg)) { :withdrawn } else { none }
}
