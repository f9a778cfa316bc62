// 0.25% and 30 cents, and then 1.5 yen for each cent.
const cents_to_yen = Exchange { fee_bps: 25, fixed_fee: 30, units_in: 2, units_out: 3 }
const at_par = Exchange { fee_bps: 0, fixed_fee: 0, units_in: 1, units_out: 1 }

test "the fee rounds up, and the payout rounds down" {
  expect cents_to_yen.convert(10_000) == 14_917  // 9,945 cents are left, worth 14,917.5 yen.
  expect cents_to_yen.convert(10_001) == 14_917  // The extra cent goes to the fee.
  expect cents_to_yen.convert(10_002) == 14_919
}

test "an amount that the fees use up can't be converted" {
  expect cents_to_yen.convert(each(1, 30, 31)) is none
  expect cents_to_yen.convert(32) == 1
}

test "a reverse calculation overshoots when no amount pays exactly what's wanted" {
  expect cents_to_yen.cost(14_917) == 10_000
  expect cents_to_yen.cost(14_918) == 10_002
}

test "the largest amounts are exact, and nothing goes past them" {
  expect at_par.convert(max_amount) == max_amount
  expect at_par.cost(max_amount) == max_amount
  expect cents_to_yen.convert(max_amount) is none
  expect Exchange { ..at_par, fixed_fee: 1 }.cost(max_amount) is none

  nearly_par = Exchange { ..at_par, units_in: max_amount, units_out: max_amount - 1 }
  expect nearly_par.convert(max_amount) == max_amount - 1
  expect nearly_par.cost(max_amount - 1) == max_amount
}

test "a cost is the first amount that's enough, counting up from one" {
  wanted = each(1..200)
  var sent = 1
  while (cents_to_yen.convert(sent) else 0) < wanted { sent += 1 }
  expect cents_to_yen.cost(wanted) == sent
}
