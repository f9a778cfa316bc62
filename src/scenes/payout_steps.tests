// Rounding payouts down to what can be paid in cash.
import server/scenarios
import ../main { with_server }
import ./helpers { ask, gives, publish, quote_pounds_and_yen, right_rate }

with scenarios

// A scene would take a separate `CHF=5` for an environment variable.
const cash_steps: List<Text> = ["--payout-steps=CHF=5,JPY=10,USD=1"]

test "a payout is rounded down to its currency's step" {
  with_server(flags: cash_steps, () => {
    expires = quote_pounds_and_yen()
    rest = "chain=GBP,USD,JPY expires={expires}\n"
    expect ask("SEND a 10000 GBP JPY") == "OK a send=10000 receive=18900 {rest}"
    expect ask("SEND a 10004 GBP JPY") == "OK a send=10004 receive=18900 {rest}"
    expect ask("DELIVER a 20000 GBP JPY") == "OK a send=10580 receive=20000 {rest}"
    expect ask("DELIVER a 19991 GBP JPY") == "OK a send=10580 receive=20000 {rest}"
    expect ask("SEND a 10579 GBP JPY") == "OK a send=10579 receive=19990 {rest}"
    expect ask("SEND a 36 USD JPY") == "ERR a unconvertible_amount\n"
    expect ask("SEND a 37 USD JPY").starts_with("OK a send=37 receive=10 ")
  })
}

test "without the setting, every step is 1" {
  with_server(() => {
    expires = quote_pounds_and_yen()
    rest = "chain=GBP,USD,JPY expires={expires}\n"
    expect ask("SEND a 10000 GBP JPY") == "OK a send=10000 receive=18902 {rest}"
    expect ask("SEND a 10004 GBP JPY") == "OK a send=10004 receive=18908 {rest}"
    _ = publish("CHF JPY 170.00 170.10 0 0 0")
    expect ask("DELIVER a 1000 CHF JPY").starts_with("OK a send=589 receive=1001 ")
  })
}

test "a hold and its receipt have the rounded payout" {
  with_server(flags: cash_steps, () => {
    expires = quote_pounds_and_yen()
    rest = "chain=GBP,USD,JPY expires={expires}\n"
    expect ask("HOLD a h1 SEND 10000 GBP JPY 0") == "OK a send=10000 receive=18900 {rest}"
    expect ask("ACCEPT c h1 10000 18902") == "ERR c wrong_amounts\n"
    expect ask("ACCEPT c h1 10000 18900")
      == "OK c chain=GBP,USD,JPY amounts=10000,12674,18900 fees=20,30\n"

    expect ask("HOLD a h2 DELIVER 19991 GBP JPY 0") == "OK a send=10580 receive=20000 {rest}"
    expect ask("HOLD a h2 DELIVER 20000 GBP JPY 0") == "ERR a name_taken\n"
  })
}

test "the steps of the currencies that are sent or passed through don't count" {
  with_server(flags: cash_steps, () => {
    _ = publish("EUR CHF 0.9404 0.9410 0 0 0", lifetime: 60s)
    _ = publish("CHF JPY 170.00 170.10 0 0 0", lifetime: 60s)
    expect gives(ask("HOLD a h2 SEND 10000 EUR JPY 0"), 15_980)
    expect ask("ACCEPT c h2 10000 15980")
      == "OK c chain=EUR,CHF,JPY amounts=10000,9404,15980 fees=0,0\n"
    expect ask("DELIVER a 1000 CHF JPY").starts_with("OK a send=589 receive=1000 ")

    _ = quote_pounds_and_yen()
    expect ask("SEND a 18903 JPY GBP").starts_with("OK a send=18903 receive=9901 ")
  })
}

test "chains whose payouts round to the same amount are tied" {
  with_server(flags: cash_steps, () => {
    direct = publish("EUR CHF 0.9404 0.9410 0 0 0")
    chained = publish(right_rate, lifetime: 60s)
    _ = publish("USD CHF 0.8705 0.8710 0 0 0", lifetime: 60s)
    expect ask("SEND a 10000 EUR CHF")
      == "OK a send=10000 receive=9400 chain=EUR,USD,CHF expires={chained}\n"
    expect ask("SEND a 100000 EUR CHF")
      == "OK a send=100000 receive=94040 chain=EUR,CHF expires={direct}\n"
  })
}

test "a client is told a currency's step if it's above 1" {
  with_server(flags: cash_steps, () => {
    expect ask("CURRENCY a CHF") == "OK a places=2 step=5\n"
    expect ask("CURRENCY a JPY") == "OK a places=0 step=10\n"
    expect ask("CURRENCY a USD") == "OK a places=2\n"
    expect ask("CURRENCY a EUR") == "OK a places=2\n"
  })
}

test "a step may be as large as 10^9" {
  with_server(flags: ["--payout-steps=CHF=1000000000"], () => {
    expect ask("CURRENCY a CHF") == "OK a places=2 step=1000000000\n"
  })
}
