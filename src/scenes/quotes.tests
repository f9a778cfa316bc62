// Which of the feed's quotes are taken, and for how long they're used.
import tasks
import server/scenarios { kill, move_clock, start, wait }
import ../main { with_server }
import ../samples { signed }
import ./helpers {
  allow_backdating, ask, gives, mistaken_rate, publish, quote_datagram, right_rate, strangers_key,
}

with scenarios

// Taking a quote.

test "the feed is told when its quote expires, or why it wasn't taken" {
  with_server(() => {
    allow_backdating()
    now = Clock.now()
    terms = "EUR USD 1.08 1.10 0 0 0"
    expect ask(quote_datagram(terms, now, 1h)) == "OK q expires={(now + 60s).ms()}\n"
    expect ask(quote_datagram(terms, now, 1h)) == "OK q expires={(now + 60s).ms()}\n"
    expect ask(quote_datagram(terms, now - 1ms)) == "ERR q superseded\n"
    expect ask(quote_datagram(terms, now + 1h)) == "ERR q dated_in_future\n"
    _ = publish(terms)
  })
}

test "a quote that's turned round is only a repeat if it's one smallest unit for another" {
  with_server(() => {
    now = Clock.now()
    for rates in ["EUR USD 1 1", "USD EUR 1 1", "GBP USD 2 2"] {
      expect ask(quote_datagram("{rates} 0 0 0", now, 60s)) == "OK q expires={(now + 60s).ms()}\n"
    }

    expect ask(quote_datagram("USD GBP 0.5 0.5 0 0 0", now, 60s)) == "ERR q superseded\n"
  })
}

test "a quote needs the feed's signature" {
  with_server(() => {
    message = "QUOTE q EUR USD 1.08 1.10 0 0 0 {Clock.now().ms()} {(Clock.now() + 9s).ms()}"
    expect ask(message) == "ERR q bad_signature\n"
    expect ask(signed(message, key: strangers_key)) == "ERR q bad_signature\n"
    expect ask(signed(message).replace("1.08", "1.09")) == "ERR q bad_signature\n"
    expect ask(signed(message)).starts_with("OK q ")
  })
}

test "a malformed quote is refused with a reason" {
  with_server(() => {
    for (arguments, reason) in [
      ("EUR USD 1 1 0 0 0 5", "bad_request"),
      ("EUR USD 1 1 0 0 0 5 5 5", "bad_request"),
      ("EUR XXX 1 1 0 0 0 5 5", "unknown_currency"),
      ("EUR EUR 1 1 0 0 0 5 5", "same_currency"),
      ("EUR USD 1.1 1.08 0 0 0 5 5", "bad_rate"),
      ("EUR USD 0 1 0 0 0 5 5", "bad_rate"),
      ("EUR USD -1 1 0 0 0 5 5", "bad_rate"),
      ("EUR USD 1.0000000001 2 0 0 0 5 5", "bad_rate"),
      ("EUR USD 1 1000000000.000000001 0 0 0 5 5", "bad_rate"),
      ("EUR USD 1 1 10000 0 0 5 5", "bad_fee"),
      ("EUR USD 1 1 0 -1 0 5 5", "bad_fee"),
      ("EUR USD 1 1 0 0 1000000000000000001 5 5", "bad_fee"),
      ("EUR USD 1 1 0 0 0 5 4", "bad_time"),
      ("EUR USD 1 1 0 0 0 now 5", "bad_time"),
      ("EUR USD 1 1 0 0 0 -5 5", "bad_time"),
      ("EUR USD 1 1 0 0 0 5 9223372036854775807", "bad_time"),
    ] {
      expect ask(signed("QUOTE q {arguments}")) == "ERR q {reason}\n"
    }
  })
}

// Expiry.

test "a quote is used until the operator's maximum age, whether that's short or long" {
  max_age = each(500ms, 5s, 2h)
  with_server(flags: ["--max-age", "{max_age}"], () => {
    now = Clock.now()
    expires = (now + max_age).ms()
    expect ask(quote_datagram("EUR USD 1 1 0 0 0", now, 24h)) == "OK q expires={expires}\n"
    wait(now + max_age - 1ms - Clock.now())
    expect ask("SEND a 100 EUR USD")
      == "OK a send=100 receive=100 chain=EUR,USD expires={expires}\n"
    expect ask("SEND a 100 EUR USD") == "ERR a no_chain\n"
  })
}

test "no answer is given once its `expires` has come, though the maximum age has microseconds" {
  with_server(flags: ["--max-age", "500900us"], () => {
    now = Clock.now()
    expires = now.ms() + 500
    expect ask(quote_datagram("EUR USD 1 1 0 0 0", now)) == "OK q expires={expires}\n"
    _ = tasks.sleep(Moment.from_ms(expires) - Clock.now())  // `wait` drops the microseconds.
    expect ask("SEND a 100 EUR USD") == "ERR a no_chain\n"
  })
}

test "a feed whose clock is ahead doesn't stretch the maximum age" {
  with_server(flags: ["--max-age", "500ms"], () => {
    expect ask(quote_datagram("EUR USD 1 1 0 0 0", Clock.now() + 1900ms)).starts_with("OK q ")
    expect ask("SEND a 100 EUR USD").starts_with("OK a send=100 receive=100 ")
    wait(500ms)
    expect ask("SEND a 100 EUR USD") == "ERR a no_chain\n"
  })
}

// Setting the server's clock.

test "a quote expires on time when the clock is set back, and at once when it jumps ahead" {
  with_server(() => {
    _ = publish("EUR USD 1 1 0 0 0")
    move_clock(-1h)
    wait(30s)
    expect ask("SEND a 100 EUR USD") == "ERR a no_chain\n"

    move_clock(1h)
    _ = publish("EUR USD 1 1 0 0 0")
    move_clock(1h)
    expect ask("SEND a 100 EUR USD") == "ERR a no_chain\n"
  })
}

test "a quote isn't used while the clock is set back, and is again once it's put forward" {
  with_server(() => {
    direct = publish(right_rate)
    move_clock(-1h)
    expect ask("SEND a 10000 EUR USD") == "ERR a no_chain\n"
    expect ask("DELIVER a 10800 EUR USD") == "ERR a no_chain\n"
    expect ask(quote_datagram("EUR USD 1.07 1.08 0 0 0", Clock.now())) == "ERR q superseded\n"

    chained = publish("EUR GBP 0.85 0.86 0 0 0")
    _ = publish("GBP USD 1.27 1.28 0 0 0")
    expect ask("SEND a 10000 EUR USD")
      == "OK a send=10000 receive=10795 chain=EUR,GBP,USD expires={chained}\n"

    move_clock(1h)
    expect ask("SEND a 10000 EUR USD")
      == "OK a send=10000 receive=10800 chain=EUR,USD expires={direct}\n"
  })
}

test "small steps back add up, and sending the quote again doesn't undo them" {
  with_server(() => {
    expires = (Clock.now() + 30s).ms()
    quote = quote_datagram(right_rate, Clock.now())
    expect ask(quote) == "OK q expires={expires}\n"
    wait(10s)
    move_clock(-1500ms)
    expect ask("SEND a 10000 EUR USD")
      == "OK a send=10000 receive=10800 chain=EUR,USD expires={expires}\n"

    move_clock(-1500ms)
    expect ask("SEND a 10000 EUR USD") == "ERR a no_chain\n"
    expect ask(quote) == "OK q expires={expires}\n"
    expect ask("SEND a 10000 EUR USD") == "ERR a no_chain\n"
  })
}

// Restarts, and dates before the start.

test "a restart forgets the quotes, until the feed sends them again" {
  with_server(() => {
    _ = publish("EUR USD 1 1 0 0 0")
    kill()
    start([])
    expect ask("SEND a 100 EUR USD") == "ERR a no_chain\n"
    _ = publish("EUR USD 1 1 0 0 0")
    expect ask("SEND a 100 EUR USD").starts_with("OK a send=100 receive=100 ")
  })
}

test "a quote from before the start is first checked for its signature and its form" {
  with_server(() => {
    made = Clock.now() - 1h
    message = "QUOTE q {right_rate} {made.ms()} {(made + 30s).ms()}"
    expect ask(signed(message, key: strangers_key)) == "ERR q bad_signature\n"
    expect ask(quote_datagram("EUR USD 1.09 1.08 0 0 0", made)) == "ERR q bad_rate\n"
    expect ask(signed(message)) == "ERR q before_start\n"
  })
}

test "a late quote is taken if it's dated since the start" {
  with_server(() => {
    wait(20s)
    now = Clock.now()
    expect ask(quote_datagram(right_rate, now - 10s)) == "OK q expires={(now + 20s).ms()}\n"
    expect ask(quote_datagram("GBP USD 1.27 1.28 0 0 0", now - 25s, 60s)) == "ERR q before_start\n"
  })
}

// Dates in the future.

fn with_capital_signature(datagram: Str) -> Text {
  (message, some(signature)) = datagram.cut_last(' ') else panic("it's signed")
  "{message} {signature.upper_ascii()}"
}

test "a quote that was dated in the future is refused again once its time has come" {
  with_server(() => {
    began = Clock.now()
    refused = quote_datagram(mistaken_rate, began + 5s, 60s)
    expect ask(refused) == "ERR q dated_in_future\n"
    _ = publish(right_rate, lifetime: 60s)
    for elapsed in [4s, 6s] {
      wait(began + elapsed - Clock.now())
      for datagram in [refused, "{refused.trim_end()}   ", with_capital_signature(refused)] {
        expect ask(datagram) == "ERR q dated_in_future\n"
        expect gives(ask("SEND a 10000 EUR USD"), 10_800)
      }
    }

    expect ask(quote_datagram("EUR USD 1.07 1.08 0 0 0", began + 5s, 60s)).starts_with("OK q ")
    expect gives(ask("SEND a 10000 EUR USD"), 10_700)
  })
}

test "a repeat that's refused while the clock is set back stays refused, though its quote is used" {
  with_server(() => {
    quote = quote_datagram(right_rate, Clock.now(), 60s)
    expect ask(quote).starts_with("OK q ")
    move_clock(-1h)
    expect ask(quote) == "ERR q dated_in_future\n"
    expect ask("SEND a 10000 EUR USD") == "ERR a no_chain\n"

    move_clock(1h)
    expect ask(quote) == "ERR q dated_in_future\n"
    expect gives(ask("SEND a 10000 EUR USD"), 10_800)
  })
}

test "a refused quote is known by its values, whatever its id, and until a restart" {
  with_server(() => {
    made = Clock.now() + 5s
    refused = quote_datagram(mistaken_rate, made)
    expect ask(refused) == "ERR q dated_in_future\n"
    wait(4s)
    expect ask(signed("QUOTE other EUR USD 10.80 109e-1 00 0 0 0{made.ms()} {(made + 30s).ms()}"))
      == "ERR other dated_in_future\n"

    kill()
    start([])
    expect ask(refused).starts_with("OK q ")
  })
}
