// The prices that are being held, by name, and how each hold ended.
import ./book { Book }
import ./exchange { Amount }
import ./expiry { Now }
import ./pricing { NoOffer, Offer, Order }
import ./receipt { Receipt }

pub type Ending = accepted | expired | withdrawn

// The offer has its own copies of its legs, so a newer quote can't change it. An ending is only
// recorded as it's told, since until then the clock may yet be put right.
pub data Hold { order: Order, offer: Offer, ending: Ending? = none }

pub type Holds { by_name: Map<Text, Hold> }

pub type HoldRefusal = name_taken | unknown_hold | wrong_amounts | ended(Ending) | no_offer(NoOffer)

pub fn Holds.new() -> Holds { Holds { by_name: Map() } }

// Holds the best offer under this name, or repeats the one that's held already.
pub fn Holds.hold(edit self, name: Str, order: Order, book: Book, now: Now) -> Offer
    fails HoldRefusal {
  if edit @by_name.get(name) is some(held) {
    if held.order != order { fail :name_taken }
    held.ending = held.ending else lapse(held.offer, book, now)
    if held.ending is some(ending) { fail :ended(ending) }
    return held.offer
  }

  offer = pricing.best_offer(book, order, now) catch reason { fail :no_offer(reason) }
  @by_name[name] = Hold { order, offer }
  offer
}

// Accepts an open hold, or repeats the receipt of one that has been accepted.
pub fn Holds.accept(
  edit self,
  name: Str,
  sent: Amount,
  received: Amount,
  book: Book,
  now: Now,
) -> Receipt fails HoldRefusal {
  edit held = @by_name.get(name) else fail :unknown_hold
  if (sent, received) != (held.offer.sent, held.offer.received) { fail :wrong_amounts }
  ending = held.ending else lapse(held.offer, book, now) else :accepted
  held.ending = ending
  if ending is not :accepted { fail :ended(ending) }
  Receipt(held.offer)
}

// Returns why a held offer can't be honored now, or none if it can.
fn lapse(offer: Offer, book: Book, now: Now) -> Ending? {
  if not offer.legs.all(leg => leg.expiry.is_fresh(now)) { return :expired }
  if offer.legs.any(leg => book.has_withdrawn(leg)) { :withdrawn } else { none }
}
