// What a withdrawal does to prices and holds.
import tasks
import server/scenarios { kill, move_clock, start, wait }
import ../main { with_server }
import ../samples { signed }
import ./helpers {
  allow_backdating, ask, euro_receipt, gives, hold_euros, hold_euros_twice, hold_quick_and_slow,
  hold_yen_and_move_the_market, mistaken_rate, publish, quote_datagram, right_rate, strangers_key,
  withdraw, withdrawal_datagram,
}

with scenarios

// Taking away a price.

test "a withdrawal's rates are never used, though the feed's clock is ahead" {
  with_server(() => {
    _ = publish("USD JPY 150 151 0 0 0")
    withdrawal = withdrawal_datagram("USD JPY 1 1 0 0 0", Clock.now() + 1500ms)
    expect ask(withdrawal).starts_with("OK q ")
    expect ask("SEND a 1000000 JPY USD") == "ERR a no_chain\n"
  })
}

test "a withdrawal takes the place of a quote with its own date, and of no later one" {
  with_server(() => {
    allow_backdating()
    now = Clock.now()
    quote = quote_datagram(mistaken_rate, now, 60s)
    expect ask(quote).starts_with("OK q ")
    expect gives(hold_euros("h1"), 108_000)
    expect ask(withdrawal_datagram(mistaken_rate, now - 1ms)) == "ERR q superseded\n"
    expect gives(hold_euros("h1"), 108_000)

    expect ask(withdrawal_datagram(mistaken_rate, now)) == "OK q expires={now.ms()}\n"
    expect ask("SEND a 10000 EUR USD") == "ERR a no_chain\n"
    expect ask("ACCEPT a h1 10000 108000") == "ERR a withdrawn\n"
    expect ask(quote) == "ERR q superseded\n"
  })
}

test "a pair can be withdrawn before it's quoted, and again with the same date" {
  with_server(() => {
    allow_backdating()
    now = Clock.now()
    for rates in ["1 1", "2 2"] {
      expect ask(withdrawal_datagram("EUR USD {rates} 0 0 0", now - 10ms))
        == "OK q expires={(now - 10ms).ms()}\n"
    }

    expect ask(quote_datagram(right_rate, now - 20ms, 60s)) == "ERR q superseded\n"
    expect ask("SEND a 10000 EUR USD") == "ERR a no_chain\n"
  })
}

test "a withdrawn rate doesn't come back after a restart, and the pair can be quoted afresh" {
  with_server(() => {
    quote = quote_datagram("USD JPY 150 151 0 0 0", Clock.now(), 60s)
    expect ask(quote).starts_with("OK q ")
    withdrawal = withdrawal_datagram("USD JPY 150 151 0 0 0", Clock.now())
    expect ask(withdrawal).starts_with("OK q ")
    wait(1s)
    kill()
    start([])
    expect ask(quote) == "ERR q before_start\n"
    expect ask("SEND a 10000 USD JPY") == "ERR a no_chain\n"

    expires = publish("USD JPY 149 150 0 0 0", lifetime: 60s)
    expect ask(quote) == "ERR q before_start\n"
    expect ask(withdrawal) == "ERR q before_start\n"
    expect ask("SEND a 10000 USD JPY")
      == "OK a send=10000 receive=14900 chain=USD,JPY expires={expires}\n"
  })
}

// Ending holds.

test "a withdrawal ends its pair's holds for good, and a late copy ends no newer one" {
  with_server(() => {
    hold_quick_and_slow()
    _ = publish("GBP USD 1.26 1.27 0 0 0", lifetime: 60s)
    withdrawal = withdrawal_datagram("USD GBP 1 1 0 0 0", Clock.now())
    expect ask(withdrawal).starts_with("OK q ")
    _ = publish("GBP USD 1.27 1.28 0 0 0", lifetime: 60s)
    expect ask("ACCEPT c slow 10000 10795") == "ERR c withdrawn\n"
    expect ask("ACCEPT c quick 10000 10800") == euro_receipt

    expect gives(ask("HOLD a again SEND 10000 EUR USD 20000"), 10_795)
    expect ask(withdrawal) == "ERR q superseded\n"
    expect ask("ACCEPT c again 10000 10795")
      == "OK c chain=EUR,GBP,USD amounts=10000,8500,10795 fees=0,0\n"
    wait(70s)
    expect ask("ACCEPT c slow 10000 10795") == "ERR c withdrawn\n"
  })
}

test "a withdrawal that's overtaken ends the holds on earlier quotes, and no others" {
  with_server(() => {
    allow_backdating()
    now = Clock.now()
    expect ask(quote_datagram(mistaken_rate, now - 30ms, 60s)).starts_with("OK q ")
    for name in ["h1", "h2"] { expect gives(hold_euros(name), 108_000) }
    receipt = "OK a chain=EUR,USD amounts=10000,108000 fees=0\n"
    expect ask("ACCEPT a h2 10000 108000") == receipt
    expect ask(quote_datagram(right_rate, now - 10ms, 60s)).starts_with("OK q ")
    expect gives(hold_euros("h3"), 10_800)

    expect ask(withdrawal_datagram("USD EUR 1 1 0 0 0", now - 20ms)) == "ERR q superseded\n"
    expect ask("ACCEPT a h1 10000 108000") == "ERR a withdrawn\n"
    expect hold_euros("h1") == "ERR a withdrawn\n"
    expect ask("ACCEPT a h2 10000 108000") == receipt
    expect ask("ACCEPT a h3 10000 10800") == "OK a chain=EUR,USD amounts=10000,10800 fees=0\n"
    expect gives(ask("SEND a 10000 EUR USD"), 10_800)
  })
}

test "a withdrawn hold is told as expired if it's that too, unless it has been told already" {
  with_server(() => {
    _ = hold_yen_and_move_the_market()
    withdraw(each("GBP USD", "JPY USD"))
    expect ask("HOLD a h2 DELIVER 20000 GBP JPY 0") == "ERR a withdrawn\n"
    expect ask("HOLD a h3 DELIVER 1 GBP JPY 0") == "ERR a name_taken\n"
    wait(30s)
    expect ask("HOLD a h2 DELIVER 20000 GBP JPY 0") == "ERR a withdrawn\n"
    expect ask("HOLD a h3 DELIVER 20000 GBP JPY 0") == "ERR a expired\n"
  })
}

test "a quote that arrives expired takes away the price, but isn't a withdrawal" {
  with_server(() => {
    allow_backdating()
    now = Clock.now()
    expect ask(quote_datagram(right_rate, now - 30ms, 60s)).starts_with("OK q ")
    expect gives(hold_euros("h1"), 10_800)
    expect ask(quote_datagram("EUR USD 1.07 1.08 0 0 0", now - 20ms, 1ms))
      == "OK q expires={(now - 19ms).ms()}\n"
    expect ask("SEND a 10000 EUR USD") == "ERR a no_chain\n"
    expect ask("ACCEPT a h1 10000 10800") == "OK a chain=EUR,USD amounts=10000,10800 fees=0\n"
  })
}

// Withdrawals that are refused.

test "a withdrawal from the future counts once, and shuts out the feed for two seconds" {
  with_server(() => {
    began = Clock.now()
    _ = publish(mistaken_rate, lifetime: 60s)
    expect gives(hold_euros("h1"), 108_000)
    withdrawal = withdrawal_datagram(mistaken_rate, Clock.now() + each(3s, 1h))
    expect ask(withdrawal) == "ERR q dated_in_future\n"
    expect ask("SEND a 10000 EUR USD") == "ERR a no_chain\n"
    expect ask("ACCEPT a h1 10000 108000") == "ERR a withdrawn\n"

    wait(began + 1s - Clock.now())
    expect ask(quote_datagram(right_rate, Clock.now(), 60s)) == "ERR q superseded\n"
    wait(began + 3s - Clock.now())
    _ = publish(right_rate, lifetime: 60s)
    expect gives(hold_euros("h2"), 10_800)
    expect ask(withdrawal) == "ERR q dated_in_future\n"
    expect gives(ask("SEND a 10000 EUR USD"), 10_800)
    expect ask("ACCEPT c h2 10000 10800") == euro_receipt
  })
}

test "a withdrawal that's refused while the server's clock is ahead has to be sent again" {
  with_server(() => {
    _ = publish("USD JPY 150 151 0 0 0")
    withdrawal = withdrawal_datagram("USD JPY 150 151 0 0 0", Clock.now())
    move_clock(1h)
    expect ask(withdrawal) == "ERR q before_start\n"
    move_clock(-1h)
    expect gives(ask("SEND a 10000 USD JPY"), 15_000)
    expect ask(withdrawal).starts_with("OK q ")
    expect ask("SEND a 10000 USD JPY") == "ERR a no_chain\n"
  })
}

test "a forged, malformed or ancient withdrawal changes nothing, and nor does a future quote" {
  with_server(() => {
    _ = publish(right_rate, lifetime: 60s)
    expect gives(hold_euros("h1"), 10_800)
    ahead = Clock.now() + 1h
    message = "QUOTE q {right_rate} {ahead.ms()} {ahead.ms()}"
    expect ask(signed(message, key: strangers_key)) == "ERR q bad_signature\n"
    expect ask(withdrawal_datagram("EUR USD 1.09 1.08 0 0 0", ahead)) == "ERR q bad_rate\n"
    expect ask(withdrawal_datagram(right_rate, Clock.now() - 1h)) == "ERR q before_start\n"
    expect ask(quote_datagram(mistaken_rate, ahead, 60s)) == "ERR q dated_in_future\n"
    expect gives(ask("SEND a 10000 EUR USD"), 10_800)
    expect ask("ACCEPT c h1 10000 10800") == euro_receipt
  })
}

// Races.

test "when clients accept a hold just as the feed withdraws it, they're all told one ending" {
  with_server(() => {
    _ = hold_euros_twice()
    withdrawal = withdrawal_datagram("EUR USD 1 1 0 0 0", Clock.now())
    feed = each(0, 2, 4)
    replies = simulate(only: [], () => tasks.map_index(5, i => {
      ask(if i == feed { withdrawal } else { "ACCEPT c h1 10000 10800" }, client: "client-{i}")
    }))

    ending = ask("ACCEPT c h1 10000 10800")
    expect [euro_receipt, "ERR c withdrawn\n"].has(ending)
    expect replies[feed].starts_with("OK q ") and replies.count(reply => reply == ending) == 4
    expect ask("ACCEPT c h2 10000 10800") == "ERR c withdrawn\n"
  })
}

test "when a withdrawal, the right rate and a client race, only the mistaken rate's holds end" {
  with_server(() => {
    _ = publish(mistaken_rate)
    expect gives(hold_euros("h1"), 108_000)
    now = Clock.now()
    datagrams = [
      withdrawal_datagram(mistaken_rate, now),
      quote_datagram(right_rate, now + 1ms),
      "HOLD a h2 SEND 10000 EUR USD 0",
    ]

    order = each([0, 1, 2], [0, 2, 1], [1, 0, 2], [1, 2, 0], [2, 0, 1], [2, 1, 0])
    replies = simulate(only: [], () => tasks.map(order[..], i => {
      ask(datagrams[i], client: "client-{i}")
    }))

    expect ask("ACCEPT c h1 10000 108000") == "ERR c withdrawn\n"
    expect gives(ask("SEND a 10000 EUR USD"), 10_800)
    if replies.any(reply => gives(reply, 108_000)) {
      expect ask("ACCEPT c h2 10000 108000") == "ERR c withdrawn\n"
    } else {
      expect replies.any(reply => gives(reply, 10_800) or reply == "ERR a no_chain\n")
      expect gives(hold_euros("h2"), 10_800)
      expect ask("ACCEPT c h2 10000 10800") == euro_receipt
    }
  })
}
