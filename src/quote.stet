// A dealer's buying and selling rates for a pair of currencies, and the two exchanges they offer.
import ./currency { Currency }
import ./exchange { Amount, BasisPoints, Exchange, FixedFee }

pub type NinePlaces = Decimal(9)

// The price of one whole unit of the base currency, in whole units of the counter currency.
pub type Rate = NinePlaces where 0 < it <= 1_000_000_000

// Returns none for a rate that's out of range, or that would have to be rounded.
pub fn parse_rate(word: [u8]) -> Rate? { Rate.of(try NinePlaces.read(try word.utf8())) }

pub data Quote {
  base: Currency,
  counter: Currency,
  bid: Rate,  // what the dealer pays for the base currency
  ask: Rate,  // what the dealer charges for it
  fee_bps: BasisPoints,
  base_fee: FixedFee,     // charged when the base currency goes in
  counter_fee: FixedFee,  // charged when the counter currency goes in
  quoted_at: Moment,
  expires_at: Moment,
} where base.code != counter.code, bid <= ask, quoted_at <= expires_at

pub fn Quote.is_withdrawal(self) -> Bool { @expires_at == @quoted_at }

// The exchange for a customer who pays in the base currency.
pub fn Quote.selling_base(self) -> Exchange {
  claim result.fee_bps == @fee_bps and result.fixed_fee == @base_fee
  claim @is_rate(@bid, base_units: result.units_in, counter_units: result.units_out)

  Exchange { fee_bps: @fee_bps, fixed_fee: @base_fee, units_in: @lot_size(), units_out: @bid.units }
}

// The exchange for a customer who pays in the counter currency.
pub fn Quote.buying_base(self) -> Exchange {
  claim result.fee_bps == @fee_bps and result.fixed_fee == @counter_fee
  claim @is_rate(@ask, base_units: result.units_out, counter_units: result.units_in)

  Exchange {
    fee_bps: @fee_bps,
    fixed_fee: @counter_fee,
    units_in: @ask.units,
    units_out: @lot_size(),
  }
}

// Whether these numbers of smallest units are worth exactly the same at this rate.
spec fn Quote.is_rate(self, rate: Rate, base_units: Int, counter_units: Int) -> Bool {
  base_units * rate.units * power_of_ten(@counter.places)
    == counter_units * 1_000_000_000 * power_of_ten(@base.places)
}

// At a rate r, this many of the base's smallest units cost exactly `r.units` of the counter's.
fn Quote.lot_size(self) -> Amount {
  claim result * power_of_ten(@counter.places) == 1_000_000_000 * power_of_ten(@base.places)

  power_of_ten(9 + @base.places - @counter.places)
}

const powers_of_ten: List<Amount> = List.filled_by(19, exponent => Amount(10.pow(exponent)))

fn power_of_ten(exponent: Int) -> Amount {
  require 0 <= exponent <= 18
  claim result == 10.power(exponent)

  powers_of_ten[exponent]
}

// Nobody makes money by changing it and changing it back, however the rounding falls.
pub proof fn changing_back_never_gains(quote: Quote, sent: Amount) {
  claim quote.buying_base().payout(quote.selling_base().payout(sent)) <= sent
  claim quote.selling_base().payout(quote.buying_base().payout(sent)) <= sent
}
