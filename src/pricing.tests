import ./currency { Currency, name_of }
import ./quote { Quote, Rate }
import ./samples { after, eur, gbp, jpy, kwd, new_book, noon, plain_quote, usd }

fn book_of(quotes: [Quote]) -> Book {
  var book = new_book()
  for quote in quotes { _ = book.publish(quote, after(0s)) }
  book
}

fn at_rate(base: Currency, counter: Currency, rate: Rate, lifetime: Duration = 30s) -> Quote {
  Quote { ..plain_quote(base, counter, rate, rate), expires_at: noon + lifetime }
}

// The best offer from pounds to yen, as its two amounts and the currencies that it passes through.
fn to_yen(
  quotes: [Quote],
  goal: Goal,
  elapsed: Duration = 0s,
  min_left: Duration = 0s,
  step: PayoutStep = 1,
) -> Text {
  order = Order { from: gbp.code, to: jpy.code, goal, min_left, step }
  offer = best_offer(book_of(quotes), order, after(elapsed))
  "{offer.sent} {offer.legs.map(leg => name_of(leg.to)).join(" ")} {offer.received}"
}

test "a chain has up to three legs" {
  start = [at_rate(gbp, eur, 1.2), at_rate(usd, eur, 0.8)]
  expect to_yen(start + [at_rate(usd, jpy, 150)], :send(100)) == "100 EUR USD JPY 225"
  expect to_yen(start + [at_rate(usd, kwd, 1), at_rate(kwd, jpy, 1)], :send(100)) fails :no_chain
  expect to_yen([], :send(100)) fails :no_chain
}

test "a fixed fee makes the best chain depend on the amount" {
  quotes = [
    at_rate(gbp, jpy, 180),
    Quote { ..at_rate(gbp, usd, 1.25), base_fee: 100 },
    at_rate(usd, jpy, 160),
  ]
  expect to_yen(quotes, :send(500)) == "500 JPY 900"
  expect to_yen(quotes, :send(5_000)) == "5000 USD JPY 9800"
  expect to_yen(quotes, :deliver(900)) == "500 JPY 900"
  expect to_yen(quotes, :deliver(9_800)) == "5000 USD JPY 9800"
}

test "a better chain is passed over once any of its quotes has expired" {
  var quotes = [at_rate(gbp, eur, 2), at_rate(eur, usd, 1), at_rate(usd, jpy, 100)]
  quotes[each(0..3)].expires_at = noon + 5s
  all = quotes[..] + [at_rate(gbp, jpy, 100)]
  expect to_yen(all, :send(100), 5s - 1us) == "100 EUR USD JPY 200"
  expect to_yen(all, :send(100), 5s) == "100 JPY 100"
  expect to_yen(all, :send(100), 30s) fails :no_chain
}

test "a better chain is passed over if any of its quotes has less time left than the order asks for" {
  var quotes = [at_rate(gbp, eur, 2), at_rate(eur, usd, 1), at_rate(usd, jpy, 100)]
  quotes[each(0..3)].expires_at = noon + 5s
  all = quotes[..] + [at_rate(gbp, jpy, 100)]
  expect to_yen(all, :send(100), 1s, min_left: 4s) == "100 EUR USD JPY 200"
  expect to_yen(all, :send(100), 1s + 1us, min_left: 4s) == "100 JPY 100"
  expect to_yen(all, :send(100), 1s + 1us, min_left: 29s) fails :no_chain
}

test "an amount that no chain can carry isn't mistaken for a missing chain" {
  quotes = [Quote { ..at_rate(gbp, jpy, 200), base_fee: 100 }]
  expect to_yen(quotes, :send(each(100, exchange.max_amount))) fails :unconvertible_amount
}

test "a tie goes to the later expiry, then to fewer legs, and then to the alphabet" {
  by_usd = [at_rate(gbp, usd, 1), at_rate(usd, jpy, 100)]
  by_eur = [at_rate(gbp, eur, 1), at_rate(eur, jpy, 100)]
  expect to_yen([at_rate(gbp, jpy, 100, lifetime: 29s)] + by_usd, :send(9)) == "9 USD JPY 9"
  expect to_yen(by_eur + [at_rate(gbp, jpy, 100)], :send(9)) == "9 JPY 9"
  expect to_yen(by_usd[..] + by_eur, :send(9)) == "9 EUR JPY 9"
  expect to_yen(by_eur[..] + by_usd, :send(9)) == "9 EUR JPY 9"
}

test "a payout is rounded down to the step, and a reverse calculation aims for the next one up" {
  quotes = [at_rate(gbp, jpy, 300)]
  expect to_yen(quotes, :send(13), step: 10) == "13 JPY 30"
  expect to_yen(quotes, :deliver(each(21, 30)), step: 10) == "10 JPY 30"
  expect to_yen(quotes, :deliver(each(31, 40)), step: 10) == "14 JPY 40"
  expect to_yen(quotes, :send(3), step: 10) fails :unconvertible_amount
}

test "chains are compared after their payouts are rounded" {
  quotes = [at_rate(gbp, jpy, 100), at_rate(gbp, usd, 1), at_rate(usd, jpy, 109)]
  expect to_yen(quotes, :send(100), step: 10) == "100 JPY 100"
  expect to_yen(quotes, :send(101), step: 10) == "101 USD JPY 110"
  expect to_yen(quotes, :deliver(1), step: 10) == "10 JPY 10"

  // The direct chain's payout rounds to nothing.
  expect to_yen(quotes, :send(99), step: 100) == "99 USD JPY 100"
}

test "the largest amount limits a payout before it's rounded" {
  most = exchange.max_amount
  at_par = [at_rate(gbp, jpy, 100)]
  expect to_yen(at_par, :deliver(most - 1), step: 1_000_000_000) == "{most} JPY {most}"
  expect to_yen(at_par, :send(most), step: 3) == "{most} JPY {most - 1}"
  expect to_yen(at_par, :deliver(most), step: 3) fails :unconvertible_amount

  // Each of these would pay 2 yen over the limit, which the step would cut off.
  tripling = [at_rate(gbp, jpy, 300)]
  expect to_yen(
    tripling,
    each(:send(most / 3 + 1), :deliver(most)),
    step: 10,
  ) fails :unconvertible_amount
}
