// `HOLD` and `ACCEPT`. withdrawals.tests has how a withdrawal ends a hold.
import server/scenarios { kill, move_clock, start, wait }
import ../main { with_server }
import ./helpers {
  ask, euro_receipt, gives, hold_euros, hold_euros_twice, hold_quick_and_slow,
  hold_yen_and_move_the_market, publish, right_rate, withdraw,
}

with scenarios

// Making a hold.

test "a held price outlasts a newer quote until its own expiry, and its name has one set of terms" {
  with_server(() => {
    expires = hold_yen_and_move_the_market()
    answer = "OK b send=10000 receive=18902 chain=GBP,USD,JPY expires={expires}\n"
    expect ask("HOLD b h1 SEND 10000 GBP JPY 0", client: "another") == answer
    expect ask("HOLD b h1 SEND 010000 GBP JPY 00") == answer
    for terms in [
      "SEND 10000 GBP JPY 1",
      "DELIVER 10000 GBP JPY 0",
      "SEND 10001 GBP JPY 0",
      "SEND 10000 USD JPY 0",
      "SEND 10000 GBP USD 0",
    ] {
      expect ask("HOLD b h1 {terms}") == "ERR b name_taken\n"
    }

    wait(Moment.from_ms(expires) - 1ms - Clock.now())
    expect ask("HOLD b h1 SEND 10000 GBP JPY 0") == answer
    expect ask("HOLD b h1 SEND 10000 GBP JPY 0") == "ERR b expired\n"
    expect ask("HOLD b h1 SEND 10000 GBP JPY 1") == "ERR b name_taken\n"
  })
}

test "a hold uses only the quotes that have long enough left when it's made" {
  with_server(() => {
    hold_quick_and_slow()
    expect ask("HOLD a tiny SEND 1 EUR USD 20000") == "ERR a unconvertible_amount\n"
    expect ask("SEND a 1 EUR USD").starts_with("OK a send=1 receive=1 ")
    wait(7s)
    expect gives(ask("HOLD a quick SEND 10000 EUR USD 5000"), 10_800)
  })
}

test "a malformed hold is refused with the first reason that applies, and keeps nothing" {
  with_server(() => {
    _ = publish(right_rate)
    for (arguments, reason) in [
      ("h1 BUY 10000 EUR USD 0", "bad_request"),
      ("h1 SEND 10000 EUR USD", "bad_request"),
      ("h1 SEND 10000 EUR USD 0 0", "bad_request"),
      ("é BUY 0 XXX XXX -1", "bad_request"),
      ("{"n".repeat(65)} SEND 10000 EUR USD 0", "bad_name"),
      ("é SEND 0 XXX XXX -1", "bad_name"),
      ("h1 SEND 0 XXX XXX -1", "unknown_currency"),
      ("h1 SEND 0 EUR EUR -1", "same_currency"),
      ("h1 DELIVER 0 EUR USD -1", "bad_amount"),
      ("h1 SEND 10000 EUR USD -1", "bad_time"),
      ("h1 SEND 10000 EUR USD 1.5", "bad_time"),
      ("h1 SEND 10000 EUR USD 86400001", "bad_time"),
      ("h1 SEND 10000 EUR USD 86400000", "no_chain"),
    ] {
      expect ask("HOLD a {arguments}") == "ERR a {reason}\n"
    }

    expect ask("ACCEPT a h1 10000 10800") == "ERR a unknown_hold\n"
    expect ask("HOLD a {each("h1", "n".repeat(64))} SEND 5 EUR USD 0").starts_with("OK a send=5 ")
  })
}

// Accepting a hold.

test "an accepted hold gives the amounts that it showed, and its receipt outlasts its quotes" {
  with_server(() => {
    _ = hold_yen_and_move_the_market()
    receipt = "OK c chain=GBP,USD,JPY amounts=10000,12674,18902 fees=20,30\n"
    expect ask("ACCEPT c h1 10000 17687") == "ERR c wrong_amounts\n"
    expect ask("ACCEPT c h1 10001 18902") == "ERR c wrong_amounts\n"
    expect ask("ACCEPT c h1 10000 18902") == receipt
    expect ask("ACCEPT c h2 10580 20000")
      == "OK c chain=GBP,USD,JPY amounts=10580,13408,20000 fees=22,30\n"
    expect ask("ACCEPT c h9 10000 18902") == "ERR c unknown_hold\n"

    wait(31s)
    expect gives(ask("SEND a 10000 GBP JPY"), 17_687)
    expect ask("ACCEPT c h1 10000 18902") == receipt
    expect ask("HOLD a h1 SEND 10000 GBP JPY 0") == "ERR a accepted\n"
    expect ask("ACCEPT c h3 10580 20000") == "ERR c expired\n"
    expect ask("HOLD a h3 DELIVER 20000 GBP JPY 0") == "ERR a expired\n"

    withdraw("GBP USD")
    expect ask("ACCEPT c h1 10000 18902") == receipt
    expect ask("ACCEPT c h1 10000 17687") == "ERR c wrong_amounts\n"
  })
}

test "a malformed acceptance is refused with the first reason that applies" {
  with_server(() => {
    for (arguments, reason) in [
      ("h1 10000", "bad_request"),
      ("é 0 0 0", "bad_request"),
      ("{"n".repeat(65)} 0 0", "bad_name"),
      ("h1 0 10800", "bad_amount"),
      ("h1 10000 1000000000000000001", "bad_amount"),
      ("h1 10000 10800", "unknown_hold"),
    ] {
      expect ask("ACCEPT a {arguments}") == "ERR a {reason}\n"
    }
  })
}

// How long a hold lasts.

test "setting the clock only ends a hold for good if a reply says that it has expired" {
  with_server(() => {
    _ = hold_euros_twice()
    step = each(-1h, 1h)
    move_clock(step)
    expect ask(each("ACCEPT c h1 10000 10800", "HOLD c h1 SEND 10000 EUR USD 0"))
      == "ERR c expired\n"
    expect ask("ACCEPT c h2 10000 10801") == "ERR c wrong_amounts\n"
    expect ask("HOLD c h2 SEND 10000 EUR USD 1") == "ERR c name_taken\n"
    move_clock(-step)
    expect ask("ACCEPT c h1 10000 10800") == "ERR c expired\n"
    expect ask("ACCEPT c h2 10000 10800") == euro_receipt
  })
}

test "a hold counts toward the limit until it's forgotten, and a restart forgets it" {
  with_server(flags: ["--max-holds", "2"], () => {
    quoted_at = Clock.now()
    answer = hold_euros_twice()
    expect hold_euros("h3") == "ERR a too_many_holds\n"
    expect ask("HOLD a h3 SEND 10000 EUR GBP 0") == "ERR a no_chain\n"
    expect ask("ACCEPT c h1 10000 10800") == euro_receipt
    expect hold_euros("h3") == "ERR a too_many_holds\n"
    expect hold_euros("h2") == answer

    wait(quoted_at + 329s - Clock.now())
    expect ask("ACCEPT c h1 10000 10800") == euro_receipt
    wait(2s)
    expect ask("ACCEPT c h1 10000 10800") == "ERR c unknown_hold\n"
    _ = publish(right_rate)
    expect gives(hold_euros("h3"), 10_800)

    kill()
    start([])
    expect ask("ACCEPT c h3 10000 10800") == "ERR c unknown_hold\n"
  })
}
