// The prices that are being held, by name, and how each hold ended.
import ./book { Book }
import ./expiry { Now }
import ./pricing { NoOffer, Offer, Order }

pub type Ending = expired | withdrawn

// The offer has its own copies of its legs, so a newer quote can't change it. An ending is only
// recorded as it's told, since until then the clock may yet be put right.
pub data Hold { order: Order, offer: Offer, ending: Ending? = none }

pub type Holds { by_name: Map<Text, Hold> }

pub type HoldRefusal = name_taken | ended(Ending) | no_offer(NoOffer)

pub fn Holds.new() -> Holds { Holds { by_name: Map() } }

// Holds the best offer under this name, or repeats the one that's held already.
pub fn Holds.hold(edit self, name: Str, order: Order, book: Book, now: Now) -> Offer
    fails HoldRefusal {
  if edit @by_name.get(name) is some(held) {
    if held.order != order { fail :name_taken }
    held.ending = held.ending else lapse(held.offer, book, now)
    if held.ending is some(ending) { fail :ended(ending) }
    return held.offer
  }

  offer = pricing.best_offer(book, order, now) catch reason { fail :no_offer(reason) }
  @by_name[name] = Hold { order, offer }
  offer
}

// Returns why a held offer can't be honored now, or none if it can.
fn lapse(offer: Offer, book: Book, now: Now) -> Ending? {
  if not offer.legs.all(leg => leg.expiry.is_fresh(now)) { return :expired }
  if offer.legs.any(leg => book.has_withdrawn(leg)) { :withdrawn } else { none }
}
