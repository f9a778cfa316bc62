// The record of an accepted offer, exchange by exchange.
import ./book { Leg }
import ./currency { Code, Currencies, PayoutStep }
import ./exchange { Amount }
import ./pricing { Offer, Order, payable }

// There's an amount in each currency, and a fee in each but the last.
pub data Receipt { currencies: List<Code>, amounts: List<Amount>, fees: List<Int> }

pub fn Receipt.new(offer: Offer, order: Order) -> Receipt {
  proved require offer.is_honest(order)
  claim result.is_for(offer, order.step)

  var amount = offer.sent
  var receipt = Receipt { currencies: [offer.legs[0].from], amounts: [amount], fees: [] }
  for at, leg in offer.legs {
    invariant receipt.itemizes(offer.legs, order.step, count: at) and receipt.amounts[at] == amount
    invariant if at < offer.legs.size {
      payable(offer.legs[at..], amount, order.step) == offer.received
    } else {
      amount == offer.received
    }

    receipt.fees.push(leg.exchange.fee(amount))
    amount = leg.exchange.convert(amount) else panic("an offer's legs carry its amount")

    // Only the last exchange pays the customer, so only its payout is rounded down to the step.
    // What's cut off isn't a fee.
    if at == offer.legs.size - 1 {
      amount = order.rounded_down(amount) else panic("an offer pays at least one step")
    }

    receipt.currencies.push(leg.to)
    receipt.amounts.push(amount)
  }

  receipt
}

// The rest is only for claims.

// It runs from the offer's one amount to its other, at the rates and fees of the offer's own legs.
pub spec fn Receipt.is_for(self, offer: Offer, step: PayoutStep) -> Bool {
  @itemizes(offer.legs, step, count: offer.legs.size)
    and offer.legs.first()?.from == @currencies[0]
    and @amounts[0] == offer.sent
    and @amounts[offer.legs.size] == offer.received
}

// The last amount is a multiple of the last currency's step.
pub spec fn Receipt.is_payable_in(self, currencies: Currencies) -> Bool {
  @amounts.last() is some(amount)
    and @currencies.last() is some(code)
    and amount % currencies.step_of(code) == 0
}

// It has the first `count` of the legs. Each fee is what its leg charges, and each amount is what's
// left after that, converted. Only the last leg's is rounded down to the step.
spec fn Receipt.itemizes(self, legs: [Leg], step: PayoutStep, count: Int) -> Bool {
  0 <= count <= legs.size
    and @currencies.size == count + 1
    and @amounts.size == count + 1
    and @fees.size == count
    and every i in 0..count {
      exchange = legs[i].exchange
      payout = (@amounts[i] - @fees[i]) * exchange.units_out / exchange.units_in
      @currencies[i + 1] == legs[i].to
        and @fees[i] == (@amounts[i] * exchange.fee_bps).ceil_div(10_000) + exchange.fixed_fee
        and @amounts[i + 1] == if i == legs.size - 1 { payout / step * step } else { payout }
    }
}
