import ./samples { after, eur, gbp, new_book, noon, plain_quote, usd }

const first = plain_quote(eur, usd, 1.08, 1.10)
const second = Quote { ..first, bid: 1.09, quoted_at: noon + 1s }

fn book_with(quote: Quote, max_age: MaxAge = 60s) -> Book {
  var book = new_book(max_age)
  _ = book.publish(quote, after(1s))
  book
}

fn set_back(now: Now, step: Duration) -> Now { Now { ..now, wall: now.wall - step } }

// What 100 euros fetch, in cents.
fn Book.euro_price(self, now: Now) -> Int? {
  (try @fresh_leg(eur.code, usd.code, now)).exchange.convert(10_000)
}

test "a quote is fresh until the instant it expires" {
  book = book_with(first)
  expect book.euro_price(after(30s - 1us)) == 10_800
  expect book.euro_price(after(30s)) is none
}

test "a quote expires at the maximum age, whatever the feed says" {
  book = book_with(Quote { ..first, expires_at: noon + 10_000h }, max_age: 10s)
  expect book.euro_price(after(10s - 1us)) == 10_800
  expect book.euro_price(after(10s)) is none
}

test "setting the clock back doesn't revive a quote, even if it's sent again" {
  var book = book_with(first)
  now = set_back(after(30s), each(1s, 30s))
  expect book.euro_price(now) is none
  _ = book.publish(first, now)
  expect book.euro_price(now) is none
}

test "on the steady clock, a quote lasts for the time that it had left when it arrived" {
  var book = new_book()
  (arrival, end) = each((-2s, 28s), (0s, 30s), (29s, 30s))
  _ = book.publish(first, after(arrival))
  expect book.euro_price(set_back(after(end - 1us), 2s)) == 10_800
  expect book.euro_price(set_back(after(end), each(2s, end))) is none
}

test "a quote is used while the clock is two seconds behind, and no more" {
  book = book_with(first)
  now = after(each(1s, 20s))
  expect book.euro_price(set_back(now, 2s)) == 10_800
  expect book.euro_price(set_back(now, 2s + 1us)) is none
}

test "the time that a quote has left goes by whichever clock gives less" {
  book = book_with(first)
  (step, left) = each((1s, 20s), (-1s, 19s))
  now = set_back(after(10s), step)
  expect book.fresh_leg(eur.code, usd.code, now, min_left: left) is not none
  expect book.fresh_leg(eur.code, usd.code, now, min_left: left + 1us) is none
}

test "a quote that's dated ahead lasts from when it first arrived, even if it's sent again" {
  var book = new_book()
  expect book.publish(first, after(-2s)) == noon + 28s
  expect book.publish(first, after(each(-1s, 5s))) == noon + 28s
  expect book.publish(Quote { ..first, expires_at: noon + 28s }, after(5s)) fails :superseded
  expect book.euro_price(after(28s - 1us)) == 10_800
  expect book.euro_price(after(28s)) is none
}

test "the newer quote wins, in whichever order they arrive" {
  var in_order = book_with(first), reversed = book_with(second)
  _ = in_order.publish(second, after(1s))
  expect reversed.publish(first, after(1s)) fails :superseded
  expect in_order.legs == reversed.legs and in_order.euro_price(after(1s)) == 10_900
}

test "a repeat is accepted, but other terms with the same time aren't" {
  var book = book_with(first)
  expect book.publish(first, after(2s)) == noon + 30s
  expect book.publish(Quote { ..first, ask: 1.11 }, after(2s)) fails :superseded
}

test "a quote replaces one for the same pair the other way round" {
  var book = book_with(first)
  _ = book.publish(Quote { ..plain_quote(usd, eur, 0.5, 0.5), quoted_at: noon + 1s }, after(1s))
  expect book.euro_price(after(1s)) == 20_000
  expect book.publish(first, after(1s)) fails :superseded
}

test "a quote that expires as it's made withdraws the pair" {
  var book = book_with(first)
  _ = book.publish(Quote { ..second, expires_at: second.quoted_at }, after(2s))
  expect book.publish(first, after(2s)) fails :superseded
  expect book.euro_price(after(2s)) is none
}

fn withdrawal_of(quote: Quote, quoted_at: Moment) -> Quote {
  Quote { ..quote, quoted_at, expires_at: quoted_at }
}

test "a withdrawal covers all of its pair's earlier quotes for good, and no later one" {
  var book = book_with(first)
  pair = each((eur.code, usd.code), (usd.code, eur.code))
  replaced = book.legs[pair]
  _ = book.publish(second, after(1s))
  expect not book.has_withdrawn(replaced)

  _ = book.publish(withdrawal_of(each(first, plain_quote(usd, eur, 1, 1)), noon + 2s), after(2s))
  _ = book.publish(Quote { ..first, quoted_at: noon + 3s }, after(3s))
  expect book.has_withdrawn(replaced) and not book.has_withdrawn(book.legs[pair])
}

test "a withdrawal that arrives late doesn't undo a later-dated one" {
  var book = book_with(second)
  leg = book.legs[(eur.code, usd.code)]
  _ = book.publish(withdrawal_of(first, noon + 1s), after(2s))
  expect book.publish(withdrawal_of(first, noon), after(2s)) fails :superseded
  expect book.has_withdrawn(leg)
}

test "an earlier withdrawal, another pair's, and a quote that arrives expired withdraw nothing" {
  var book = book_with(first)
  leg = book.legs[(eur.code, usd.code)]
  expect book.publish(withdrawal_of(first, noon - 1ms), after(5s)) fails :superseded
  _ = book.publish(withdrawal_of(plain_quote(eur, gbp, 1, 1), noon + 1s), after(5s))
  _ = book.publish(Quote { ..second, expires_at: second.quoted_at + 1ms }, after(5s))
  expect not book.has_withdrawn(leg)
}

test "a withdrawal from the future counts as dated two seconds ahead, in whole milliseconds" {
  var book = book_with(first)
  now = after(5s + each(0s, 999us))
  expect book.publish(withdrawal_of(first, noon + each(7001ms, 1h)), now) fails :dated_in_future
  expect book.publish(Quote { ..first, quoted_at: noon + 7s }, after(6s)) fails :superseded
  _ = book.publish(Quote { ..first, quoted_at: noon + 7001ms }, after(6s))
  expect book.euro_price(after(6s)) == 10_800
}

test "after the clock is set back, such a withdrawal leaves a quote that's later than it counts as" {
  var book = book_with(first)
  replaced = book.legs[(eur.code, usd.code)]
  _ = book.publish(Quote { ..second, quoted_at: noon + 3s }, after(1s))
  expect book.publish(
    withdrawal_of(first, noon + 1h),
    set_back(after(1s), 1s),
  ) fails :dated_in_future
  expect book.has_withdrawn(replaced) and not book.has_withdrawn(book.legs[(eur.code, usd.code)])
  expect book.euro_price(after(1s)) == 10_900
}

test "a quote may be dated in the millisecond of the start, and no earlier, however the clock is set" {
  var book = Book(60s, started: after(each(0s, 999us)).steady)
  step = each(0s, -1h, 1h)
  now = set_back(after(5s), step)
  quote = Quote { ..first, quoted_at: noon - step, expires_at: noon - step + 30s }
  expect book.publish(Quote { ..quote, quoted_at: quote.quoted_at - 1ms }, now) fails :before_start
  expect book.publish(quote, now) == quote.expires_at
}

test "the feed's clock may be two seconds ahead, and no more" {
  var too_early = new_book(), in_time = new_book()
  expect too_early.publish(first, after(-2s - 1us)) fails :dated_in_future
  expect in_time.publish(first, after(-2s)) == noon + 28s
}

test "a copy of a quote from the future is refused for that after `before_start`, and before `superseded`" {
  var book = new_book()
  expect book.publish(first, after(-5s)) fails :dated_in_future
  _ = book.publish(second, after(1s))
  expect book.publish(first, after(1s)) fails :dated_in_future
  expect book.publish(first, set_back(after(1s), -2h)) fails :before_start
}

test "a quote that differs in any way from a refused one isn't a copy" {
  var book = new_book(max_age: 10s)
  expect book.publish(first, after(-5s)) fails :dated_in_future
  other = each(
    Quote { ..first, base: gbp },
    Quote { ..first, counter: gbp },
    Quote { ..first, base: usd, counter: eur },
    Quote { ..first, bid: 1.07 },
    Quote { ..first, ask: 1.11 },
    Quote { ..first, fee_bps: 1 },
    Quote { ..first, base_fee: 1 },
    Quote { ..first, counter_fee: 1 },
    Quote { ..first, quoted_at: noon + 1ms },
    Quote { ..first, expires_at: noon + 31s },
  )

  expect book.publish(other, after(1s)) == other.quoted_at + 10s
}

test "the latest 100,000 quotes from the future are remembered, and a copy doesn't change which" {
  var book = new_book()
  for base_fee in 0..100_000 {
    expect book.publish(Quote { ..first, base_fee }, after(-5s)) fails :dated_in_future
  }

  expect book.publish(first, after(-5s)) fails :dated_in_future
  expect book.publish(first, after(0s)) fails :dated_in_future
  expect book.publish(Quote { ..first, base_fee: 100_000 }, after(-5s)) fails :dated_in_future
  expect book.publish(Quote { ..first, base_fee: 1 }, after(0s)) fails :dated_in_future
  expect book.publish(first, after(0s)) == noon + 30s
}
