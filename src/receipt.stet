// The record of an accepted offer, exchange by exchange.
import ./book { Leg }
import ./currency { Code, Currencies, PayoutStep }
import ./exchange { Amount }
import ./pricing { Offer, payable }

// There's an amount in each currency, and a fee in each but the last.
pub data Receipt { currencies: List<Code>, amounts: List<Amount>, fees: List<Int> }

// It runs from the offer's one amount to its other, at the rates and fees of the offer's own legs.
pub spec fn Receipt.is_for(self, offer: Offer, step: PayoutStep) -> Bool {
  @itemizes(offer.legs, step)
    and offer.legs.first()?.from == @currencies[0]
    and @amounts[0] == offer.sent
    and @amounts[offer.legs.size] == offer.received
}

// The last amount is a multiple of the last currency's step.
pub spec fn Receipt.is_payable_in(self, currencies: Currencies) -> Bool {
  @amounts.last() is some(amount)
    and @currencies.last() is some(code)
    and amount % currencies.step_of(code) == 0
}

// Each fee is what its leg charges, and each amount is what's left after that, converted. Only the
// last is rounded down to the step.
spec fn Receipt.itemizes(self, legs: [Leg], step: PayoutStep) -> Bool {
  @currencies.size == legs.size + 1
    and @amounts.size == legs.size + 1
    and @fees.size == legs.size
    and every i, leg in legs {
      exchange = leg.exchange
      payout = (@amounts[i] - @fees[i]) * exchange.units_out / exchange.units_in
      @currencies[i + 1] == leg.to
        and @fees[i] == (@amounts[i] * exchange.fee_bps).ceil_div(10_000) + exchange.fixed_fee
        and @amounts[i + 1] == if i == legs.size - 1 { payout / step * step } else { payout }
    }
}

pub fn Receipt.new(offer: Offer, step: PayoutStep) -> Receipt {
  proved require not offer.legs.is_empty()
    and offer.received == payable(offer.legs, offer.sent, step)
  claim result.is_for(offer, step)

  var amount = offer.sent
  var receipt = Receipt { currencies: [offer.legs[0].from], amounts: [amount], fees: [] }
  for at, leg in offer.legs {
    invariant receipt.itemizes(offer.legs[..at], step: 1) and receipt.amounts[at] == amount

    receipt.fees.push(leg.exchange.fee(amount))
    amount = leg.exchange.convert(amount) else panic("an offer's legs carry its amount")
    receipt.currencies.push(leg.to)
    receipt.amounts.push(amount)
  }

  // The offer has rounded the last payout down to the step. What was cut off isn't a fee.
  receipt.amounts[offer.legs.size] = offer.received
  receipt
}
