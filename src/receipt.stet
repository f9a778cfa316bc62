// The record of an accepted offer, exchange by exchange.
import ./book { Leg }
import ./chain { arrival }
import ./currency { Code }
import ./exchange { Amount }
import ./pricing { Offer }

// There's an amount in each currency, and a fee in each but the last.
pub data Receipt { currencies: List<Code>, amounts: List<Amount>, fees: List<Int> }

// It runs from the offer's one amount to its other, at the rates and fees of the offer's own legs.
pub spec fn Receipt.is_for(self, offer: Offer) -> Bool {
  @itemizes(offer.legs)
    and offer.legs.first()?.from == @currencies[0]
    and @amounts[0] == offer.sent
    and @amounts[offer.legs.size] == offer.received
}

// Each fee is what its leg charges, and each amount is what's left after that, converted.
spec fn Receipt.itemizes(self, legs: [Leg]) -> Bool {
  @currencies.size == legs.size + 1
    and @amounts.size == legs.size + 1
    and @fees.size == legs.size
    and every i, leg in legs {
      exchange = leg.exchange
      @currencies[i + 1] == leg.to
        and @fees[i] == (@amounts[i] * exchange.fee_bps).ceil_div(10_000) + exchange.fixed_fee
        and @amounts[i + 1] == (@amounts[i] - @fees[i]) * exchange.units_out / exchange.units_in
    }
}

pub fn Receipt.new(offer: Offer) -> Receipt {
  proved require not offer.legs.is_empty() and offer.received == arrival(offer.legs, offer.sent)
  claim result.is_for(offer)

  var amount = offer.sent
  var receipt = Receipt { currencies: [offer.legs[0].from], amounts: [amount], fees: [] }
  for at, leg in offer.legs {
    invariant receipt.itemizes(offer.legs[..at]) and receipt.amounts[at] == amount

    receipt.fees.push(leg.exchange.fee(amount))
    amount = leg.exchange.convert(amount) else panic("an offer's legs carry its amount")
    receipt.currencies.push(leg.to)
    receipt.amounts.push(amount)
  }

  receipt
}
