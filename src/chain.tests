import ./exchange { Exchange }
import ./expiry { Expiry }
import ./samples { after, eur, noon, usd }

// Only the exchange and the expiry matter here.
fn leg(units_in: Amount, units_out: Amount, fixed_fee: Size = 0, lifetime: Duration = 30s) -> Leg {
  Leg {
    from: eur.code,
    to: usd.code,
    exchange: Exchange { fee_bps: 0, fixed_fee, units_in, units_out },
    quoted_at: noon,
    lifetime,
    expiry: Expiry(noon + lifetime, after(0s)),
  }
}

test "every leg rounds to a whole unit" {
  through_coarse_unit = [leg(100, 1), leg(1, 100)]
  expect convert(through_coarse_unit, 299) == 200
  expect convert(through_coarse_unit, 99) is none
  expect cost(through_coarse_unit, 201) == 300
}

test "every leg charges its fee" {
  legs = [leg(1, 2, fixed_fee: 10), leg(1, 3, fixed_fee: 20), leg(2, 1, fixed_fee: 30)]
  expect convert(legs, 100) == 225
  expect cost(legs, 225) == 100
  expect cost(legs, 226) == 101
}

test "a chain can't carry an amount that's too large on the way" {
  legs = [leg(1, 1000), leg(1000, 1)]
  expect convert(legs, max_amount / 1000) == max_amount / 1000
  expect convert(legs, max_amount / 1000 + 1) is none
  expect cost(legs, max_amount / 1000 + 1) is none
}

test "there's no cost if the least payment overshoots the largest amount" {
  expect cost([leg(1, 3)], max_amount - 1) == max_amount / 3
  expect cost([leg(1, 3)], max_amount) is none
}

test "a chain expires with its earliest leg, wherever that is" {
  var legs = [leg(1, 1), leg(1, 1), leg(1, 1)]
  legs[each(0..3)] = leg(1, 1, lifetime: 5s)
  expect expiry(legs) == noon + 5s
}
