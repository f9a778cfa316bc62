import ./pricing { Order, best_offer }
import ./quote { Quote }
import ./samples { after, gbp, jpy, new_book, plain_quote, usd }

fn receipt_for(order: Order) -> Receipt {
  var book = new_book()
  pounds = Quote { ..plain_quote(gbp, usd, 1.2700, 1.2705), fee_bps: 20, counter_fee: 7 }
  yen = Quote { ..plain_quote(usd, jpy, 149.50, 149.55), base_fee: 30, counter_fee: 50 }
  for quote in [pounds, yen] { _ = book.publish(quote, after(0s)) }
  Receipt(best_offer(book, order, after(0s)), order)
}

test "a receipt has the amount in each currency, and each exchange's fee" {
  expect receipt_for(Order { from: gbp.code, to: jpy.code, goal: :deliver(20_000) }) == Receipt {
    currencies: [gbp.code, usd.code, jpy.code],
    amounts: [10_580, 13_408, 20_000],
    fees: [22, 30],  // 0.2% of 10,580 is 21.16.
  }
}

test "a fee is the percentage and the fixed fee together, in the currency that goes in" {
  expect receipt_for(Order { from: jpy.code, to: gbp.code, goal: :send(20_000) }) == Receipt {
    currencies: [jpy.code, usd.code, gbp.code],
    amounts: [20_000, 13_340, 10_473],
    fees: [50, 27 + 7],
  }
}

test "only the last amount is rounded down to the step, and what's cut off isn't a fee" {
  order = Order { from: gbp.code, to: jpy.code, goal: :send(10_000), step: 1_000 }
  expect receipt_for(order) == Receipt {
    currencies: [gbp.code, usd.code, jpy.code],
    amounts: [10_000, 12_674, 18_000],
    fees: [20, 30],
  }
}
