import ./samples { eur, jpy, kwd, plain_quote, usd }

test "a customer sells at the bid and buys at the ask" {
  quote = plain_quote(eur, usd, 1.08, 1.10)
  expect quote.selling_base().convert(10_000) == 10_800
  expect quote.buying_base().convert(11_000) == 10_000
  expect quote.buying_base().convert(10_999) == 9_999
}

test "a rate is for whole units, whatever the smallest ones are" {
  quote = plain_quote(kwd, jpy, 490.5, 500)
  expect quote.selling_base().convert(2_000) == 981
  expect quote.buying_base().convert(1) == 2
}

test "each direction has its own fixed fee" {
  quote = Quote { ..plain_quote(eur, usd, 1, 1), fee_bps: 100, base_fee: 5, counter_fee: 7 }
  expect quote.selling_base().convert(1_000) == 985
  expect quote.buying_base().convert(1_000) == 983
}

test "the most extreme rates and units are exact" {
  fine = Currency { ..usd, places: 9 }
  expect plain_quote(jpy, fine, 1_000_000_000, 1_000_000_000).selling_base().convert(1)
    == exchange.max_amount
  expect plain_quote(fine, jpy, 0.000000001, 0.000000001).buying_base().convert(1)
    == exchange.max_amount
}
