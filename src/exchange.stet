// The arithmetic of one exchange, forward and in reverse. Every amount is a whole number of its
// currency's smallest unit.

pub const max_amount = 1_000_000_000_000_000_000

pub type Amount = Int where 1 <= it <= max_amount

// Hundredths of a percent.
pub type BasisPoints = Int where 0 <= it < 10_000
pub type FixedFee = Int where 0 <= it <= max_amount

// Both parts of the fee come out of the money that goes in. For each `units_in` that remain,
// `units_out` are paid.
pub data Exchange { fee_bps: BasisPoints, fixed_fee: FixedFee, units_in: Amount, units_out: Amount }

// The rule for a payout, with no limit on its size. The fee rounds up, and the payout rounds down.
pub spec fn Exchange.payout(self, sent: Int) -> Int {
  fee = (sent * @fee_bps).ceil_div(10_000) + @fixed_fee
  if sent <= fee { 0 } else { (sent - fee) * @units_out / @units_in }
}

// The percentage and the fixed fee together, in the currency that goes in.
pub fn Exchange.fee(self, sent: Amount) -> Int {
  claim result == (sent * @fee_bps).ceil_div(10_000) + @fixed_fee

  Int(divide_up(i128(sent) * @fee_bps, 10_000)) + @fixed_fee
}

// Returns what arrives, or none if that's nothing or too large to be an Amount.
pub fn Exchange.convert(self, sent: Amount) -> Amount? {
  claim (result is not none) == (1 <= @payout(sent) <= max_amount)
  claim if result is some(received) { received == @payout(sent) }

  // Rounding never pays more than the exact fees and rate would.
  claim if result is some(received) {
    received * @units_in * 10_000 <= (sent * (10_000 - @fee_bps) - @fixed_fee * 10_000) * @units_out
  }

  net = i128(sent) - @fee(sent)
  if net <= 0 { return none }
  Amount.of(net * @units_out / @units_in)
}

// Returns the least to send for at least `wanted` to arrive, or none if no Amount is enough.
pub fn Exchange.cost(self, wanted: Amount) -> Amount? {
  claim every sent: Amount {
    (@payout(sent) >= wanted) == (result is some(least) and sent >= least)
  }

  // Undo the two roundings, one at a time. `net` is the least that must be left after the fees.
  net = divide_up(i128(wanted) * @units_in, @units_out)
  prove every sent: Amount {
    (@payout(sent) >= wanted) == (sent * (10_000 - @fee_bps) >= (net + @fixed_fee) * 10_000)
  }

  if net > max_amount { return none }
  Amount.of(divide_up((net + @fixed_fee) * 10_000, 10_000 - @fee_bps))
}

fn divide_up(dividend: i128, divisor: Amount) -> i128 {
  require 0 <= dividend <= i128(max_amount) * max_amount
  claim (result - 1) * divisor < dividend <= result * divisor

  (dividend + divisor - 1) / divisor
}

pub proof fn sending_more_never_pays_less(exchange: Exchange, less: Amount, more: Amount) {
  require less <= more

  claim exchange.payout(less) <= exchange.payout(more)
}
