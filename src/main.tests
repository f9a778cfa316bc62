// These tests run the real main on a simulated network and clock.
import fake_net
import system
import tasks
import server/scenarios {
  checkpoint, kill, move_clock, run_command, send_sigterm, start, start_command, udp_connect_to,
  wait, write_bytes,
}
import ./samples { signed, test_feed_key, test_key }

with scenarios

const currency_list = `{"USD": 2, "EUR": 2, "GBP": 2, "JPY": 0, "KWD": 3, "CHF": 2}`

const usual_settings: List<Text> = [
  "--listen",
  "127.0.0.1:8090",
  "--currencies",
  "currencies.json",
  "FEED_KEY={test_key}",
]

fn with_server(flags: [Text] = [], scenario: fn()) {
  scenarios.run(
    main,
    settings: usual_settings + flags,
    files: [("currencies.json", currency_list)],
    scenario,
  )
}

// Sends one datagram and returns the reply, which is empty if there's none.
fn ask(datagram: [u8], client: Str = "client") -> Text {
  udp_connect_to(client, 8090)
  write_bytes(client, datagram, 100ms).bytes().utf8_lossy()
}

// `terms` is the pair, its rates and its fees. The line end isn't part of what's signed.
fn quote_datagram(terms: Str, quoted_at: Moment, lifetime: Duration = 30s) -> Text {
  signed("QUOTE q {terms} {quoted_at.ms()} {(quoted_at + lifetime).ms()}") + "\n"
}

// Publishes a quote that's made now, and returns when it expires.
fn publish(terms: Str, lifetime: Duration = 30s) -> Int {
  now = Clock.now()
  expires = (now + lifetime).ms()
  expect ask(quote_datagram(terms, now, lifetime), client: "feed") == "OK q expires={expires}\n"
  expires
}

fn withdrawal_datagram(terms: Str, quoted_at: Moment) -> Text {
  quote_datagram(terms, quoted_at, lifetime: 0s)
}

// Withdraws the pair as of now.
fn withdraw(pair: Str) { _ = publish("{pair} 1 1 0 0 0", lifetime: 0s) }

// A scene begins as the server starts, so a quote that's dated even a little earlier would get
// `before_start`. After this, one can be backdated by up to three seconds.
fn allow_backdating() { wait(3s) }

const strangers_key = "a stranger's guess at the key"

// At the right rate 100 euros fetch 108 dollars, and at the mistaken one ten times as many.
const right_rate = "EUR USD 1.08 1.09 0 0 0"
const mistaken_rate = "EUR USD 10.8 10.9 0 0 0"

const euro_receipt = "OK c chain=EUR,USD amounts=10000,10800 fees=0\n"

fn hold_euros(name: Str) -> Text { ask("HOLD a {name} SEND 10000 EUR USD 0") }

// Whether this reply offers so much for 10,000 of the smallest unit that's sent.
fn gives(reply: Str, received: Int) -> Bool {
  reply.starts_with("OK a send=10000 receive={received} ")
}

// Holds one price as h1 and as h2, and returns the reply that both got.
fn hold_euros_twice() -> Text {
  expires = publish(right_rate)
  answer = "OK a send=10000 receive=10800 chain=EUR,USD expires={expires}\n"
  for name in ["h1", "h2"] { expect hold_euros(name) == answer }
  answer
}

// Holds a better price for euros in dollars that expires soon, and a worse one that lasts.
fn hold_quick_and_slow() {
  direct = publish(right_rate, lifetime: 8s)
  chained = publish("EUR GBP 0.85 0.86 0 0 0", lifetime: 60s)
  _ = publish("GBP USD 1.27 1.28 0 0 0", lifetime: 60s)
  expect ask("HOLD a quick SEND 10000 EUR USD 5000")
    == "OK a send=10000 receive=10800 chain=EUR,USD expires={direct}\n"
  expect ask("HOLD a slow SEND 10000 EUR USD 61000") == "ERR a no_chain\n"
  expect ask("HOLD a slow SEND 10000 EUR USD 20000")
    == "OK a send=10000 receive=10795 chain=EUR,GBP,USD expires={chained}\n"
}

// Sets up README.md's market, and returns when a price for pounds in yen expires.
fn quote_pounds_and_yen(yen_lifetime: Duration = 60s) -> Int {
  pounds = publish("GBP USD 1.2700 1.2705 20 0 0", lifetime: 60s)
  yen = publish("USD JPY 149.50 149.55 0 30 50", lifetime: yen_lifetime)
  min(pounds, yen)
}

// Holds three prices for pounds in yen, and then quotes a worse rate. Returns when they expire.
fn hold_yen_and_move_the_market() -> Int {
  expires = quote_pounds_and_yen(yen_lifetime: 30s)
  rest = "chain=GBP,USD,JPY expires={expires}\n"
  expect ask("HOLD a h1 SEND 10000 GBP JPY 0") == "OK a send=10000 receive=18902 {rest}"
  expect ask("HOLD a h2 DELIVER 20000 GBP JPY 0") == "OK a send=10580 receive=20000 {rest}"
  expect ask("HOLD a h3 DELIVER 20000 GBP JPY 0") == "OK a send=10580 receive=20000 {rest}"

  _ = publish("USD JPY 140 141 0 40 50", lifetime: 60s)
  expect gives(ask("SEND a 10000 GBP JPY"), 17_687)
  expires
}

test "money is converted through a chain, forward and in reverse" {
  with_server(() => {
    expires = quote_pounds_and_yen(yen_lifetime: 20s)
    rest = "chain=GBP,USD,JPY expires={expires}\n"

    // 100 pounds, less 0.2%, fetch 126.74 dollars. Less 30 cents, those fetch 18,902.78 yen.
    expect ask("SEND a 10000 GBP JPY") == "OK a send=10000 receive=18902 {rest}"
    expect ask("DELIVER b 20000 GBP JPY") == "OK b send=10580 receive=20000 {rest}"
    expect ask("SEND c 10580 GBP JPY") == "OK c send=10580 receive=20000 {rest}"
    expect ask("SEND d 10579 GBP JPY") == "OK d send=10579 receive=19998 {rest}"
    expect ask("DELIVER e 19999 GBP JPY") == "OK e send=10580 receive=20000 {rest}"

    // 20,000 yen, less 50, buy 133.40 dollars. Less 0.2%, those buy 104.78 pounds.
    expect ask("SEND f 20000 JPY GBP")
      == "OK f send=20000 receive=10478 chain=JPY,USD,GBP expires={expires}\n"
  })
}

test "an answer falls back to a worse chain as quotes expire, and then there's none" {
  with_server(() => {
    direct = publish("EUR GBP 0.80 0.90 0 0 0")
    _ = publish("EUR USD 1.10 1.10 0 0 0")
    chained = publish("GBP USD 1.25 1.25 0 0 0", lifetime: 10s)
    expect ask("SEND a 100 EUR GBP")
      == "OK a send=100 receive=88 chain=EUR,USD,GBP expires={chained}\n"
    wait(10s)
    expect ask("SEND a 100 EUR GBP") == "OK a send=100 receive=80 chain=EUR,GBP expires={direct}\n"
    wait(20s)
    expect ask("SEND a 100 EUR GBP") == "ERR a no_chain\n"
    expect ask("DELIVER a 100 EUR GBP") == "ERR a no_chain\n"
  })
}

test "a quote is used until the operator's maximum age, whether that's short or long" {
  max_age = each(500ms, 5s, 2h)
  with_server(flags: ["--max-age", "{max_age}"], () => {
    now = Clock.now()
    expires = (now + max_age).ms()
    expect ask(quote_datagram("EUR USD 1 1 0 0 0", now, 24h)) == "OK q expires={expires}\n"
    wait(now + max_age - 1ms - Clock.now())
    expect ask("SEND a 100 EUR USD")
      == "OK a send=100 receive=100 chain=EUR,USD expires={expires}\n"
    expect ask("SEND a 100 EUR USD") == "ERR a no_chain\n"
  })
}

test "no answer is given once its `expires` has come, though the maximum age has microseconds" {
  with_server(flags: ["--max-age", "500900us"], () => {
    now = Clock.now()
    expires = now.ms() + 500
    expect ask(quote_datagram("EUR USD 1 1 0 0 0", now)) == "OK q expires={expires}\n"
    _ = tasks.sleep(Moment.from_ms(expires) - Clock.now())  // `wait` drops the microseconds.
    expect ask("SEND a 100 EUR USD") == "ERR a no_chain\n"
  })
}

test "a withdrawal's rates are never used, though the feed's clock is ahead" {
  with_server(() => {
    _ = publish("USD JPY 150 151 0 0 0")
    withdrawal = withdrawal_datagram("USD JPY 1 1 0 0 0", Clock.now() + 1500ms)
    expect ask(withdrawal).starts_with("OK q ")
    expect ask("SEND a 1000000 JPY USD") == "ERR a no_chain\n"
  })
}

test "a feed whose clock is ahead doesn't stretch the maximum age" {
  with_server(flags: ["--max-age", "500ms"], () => {
    expect ask(quote_datagram("EUR USD 1 1 0 0 0", Clock.now() + 1900ms)).starts_with("OK q ")
    expect ask("SEND a 100 EUR USD").starts_with("OK a send=100 receive=100 ")
    wait(500ms)
    expect ask("SEND a 100 EUR USD") == "ERR a no_chain\n"
  })
}

test "a quote expires on time when the clock is set back, and at once when it jumps ahead" {
  with_server(() => {
    _ = publish("EUR USD 1 1 0 0 0")
    move_clock(-1h)
    wait(30s)
    expect ask("SEND a 100 EUR USD") == "ERR a no_chain\n"

    move_clock(1h)
    _ = publish("EUR USD 1 1 0 0 0")
    move_clock(1h)
    expect ask("SEND a 100 EUR USD") == "ERR a no_chain\n"
  })
}

test "a quote isn't used while the clock is set back, and is again once it's put forward" {
  with_server(() => {
    direct = publish(right_rate)
    move_clock(-1h)
    expect ask("SEND a 10000 EUR USD") == "ERR a no_chain\n"
    expect ask("DELIVER a 10800 EUR USD") == "ERR a no_chain\n"
    expect ask(quote_datagram("EUR USD 1.07 1.08 0 0 0", Clock.now())) == "ERR q superseded\n"

    chained = publish("EUR GBP 0.85 0.86 0 0 0")
    _ = publish("GBP USD 1.27 1.28 0 0 0")
    expect ask("SEND a 10000 EUR USD")
      == "OK a send=10000 receive=10795 chain=EUR,GBP,USD expires={chained}\n"

    move_clock(1h)
    expect ask("SEND a 10000 EUR USD")
      == "OK a send=10000 receive=10800 chain=EUR,USD expires={direct}\n"
  })
}

test "small steps back add up, and sending the quote again doesn't undo them" {
  with_server(() => {
    expires = (Clock.now() + 30s).ms()
    quote = quote_datagram(right_rate, Clock.now())
    expect ask(quote) == "OK q expires={expires}\n"
    wait(10s)
    move_clock(-1500ms)
    expect ask("SEND a 10000 EUR USD")
      == "OK a send=10000 receive=10800 chain=EUR,USD expires={expires}\n"

    move_clock(-1500ms)
    expect ask("SEND a 10000 EUR USD") == "ERR a no_chain\n"
    expect ask(quote) == "OK q expires={expires}\n"
    expect ask("SEND a 10000 EUR USD") == "ERR a no_chain\n"
  })
}

test "of two chains that cost the same, the one that delivers more wins" {
  with_server(() => {
    now = Clock.now()
    expires = (now + 60s).ms()
    for rates in ["GBP JPY 300 300", "GBP USD 1 1", "USD JPY 400 400"] {
      expect ask(quote_datagram("{rates} 0 0 0", now, 60s)) == "OK q expires={expires}\n"
    }

    expect ask("DELIVER a 3 GBP JPY")
      == "OK a send=1 receive=4 chain=GBP,USD,JPY expires={expires}\n"
  })
}

test "a malformed request for a price is refused with a reason" {
  with_server(() => {
    _ = publish("EUR USD 1 1 0 5 0")
    for verb in ["SEND", "DELIVER"] {
      for (arguments, reason) in [
        ("100 EUR", "bad_request"),
        ("100 EUR USD GBP", "bad_request"),
        ("100 eur USD", "unknown_currency"),
        ("100 EUR EUR", "same_currency"),
        ("0 EUR USD", "bad_amount"),
        ("-1 EUR USD", "bad_amount"),
        ("+1 EUR USD", "bad_amount"),
        ("1.50 EUR USD", "bad_amount"),
        ("1000000000000000001 EUR USD", "bad_amount"),
        ("99999999999999999999999 EUR USD", "bad_amount"),
      ] {
        expect ask("{verb} a {arguments}") == "ERR a {reason}\n"
      }
    }

    expect ask("SEND a 5 EUR USD") == "ERR a unconvertible_amount\n"
    expect ask("DELIVER a 1000000000000000000 EUR USD") == "ERR a unconvertible_amount\n"
  })
}

test "when feeds and clients act at once, each answer is from one whole quote, and the newest stays" {
  with_server(() => {
    now = Clock.now()
    datagrams = List.filled_by(3, i => quote_datagram("EUR USD {i + 1} 9 0 {i} 0", now + i * 1ms))
    answers = List.filled_by(3, i => {
      "OK a send=100 receive={(100 - i) * (i + 1)} chain=EUR,USD expires={(now + 30s).ms() + i}\n"
    })

    expect ask(datagrams[0]).starts_with("OK q ")

    replies = simulate(only: [], () => tasks.map_index(6, i => {
      ask(if i < 3 { datagrams[i] } else { "SEND a 100 EUR USD" }, client: "client-{i}")
    }))

    expect replies[3..].all(reply => answers.has(reply))
    expect ask("SEND a 100 EUR USD") == answers[2]
  })
}

test "a restart forgets the quotes, until the feed sends them again" {
  with_server(() => {
    _ = publish("EUR USD 1 1 0 0 0")
    kill()
    start([])
    expect ask("SEND a 100 EUR USD") == "ERR a no_chain\n"
    _ = publish("EUR USD 1 1 0 0 0")
    expect ask("SEND a 100 EUR USD").starts_with("OK a send=100 receive=100 ")
  })
}

test "a withdrawn rate doesn't come back after a restart, and the pair can be quoted afresh" {
  with_server(() => {
    quote = quote_datagram("USD JPY 150 151 0 0 0", Clock.now(), 60s)
    expect ask(quote).starts_with("OK q ")
    withdrawal = withdrawal_datagram("USD JPY 150 151 0 0 0", Clock.now())
    expect ask(withdrawal).starts_with("OK q ")
    wait(1s)
    kill()
    start([])
    expect ask(quote) == "ERR q before_start\n"
    expect ask("SEND a 10000 USD JPY") == "ERR a no_chain\n"

    expires = publish("USD JPY 149 150 0 0 0", lifetime: 60s)
    expect ask(quote) == "ERR q before_start\n"
    expect ask(withdrawal) == "ERR q before_start\n"
    expect ask("SEND a 10000 USD JPY")
      == "OK a send=10000 receive=14900 chain=USD,JPY expires={expires}\n"
  })
}

test "a quote from before the start is first checked for its signature and its form" {
  with_server(() => {
    made = Clock.now() - 1h
    message = "QUOTE q {right_rate} {made.ms()} {(made + 30s).ms()}"
    expect ask(signed(message, key: strangers_key)) == "ERR q bad_signature\n"
    expect ask(quote_datagram("EUR USD 1.09 1.08 0 0 0", made)) == "ERR q bad_rate\n"
    expect ask(signed(message)) == "ERR q before_start\n"
  })
}

test "a late quote is taken if it's dated since the start" {
  with_server(() => {
    wait(20s)
    now = Clock.now()
    expect ask(quote_datagram(right_rate, now - 10s)) == "OK q expires={(now + 20s).ms()}\n"
    expect ask(quote_datagram("GBP USD 1.27 1.28 0 0 0", now - 25s, 60s)) == "ERR q before_start\n"
  })
}

test "a withdrawal that's refused while the server's clock is ahead has to be sent again" {
  with_server(() => {
    _ = publish("USD JPY 150 151 0 0 0")
    withdrawal = withdrawal_datagram("USD JPY 150 151 0 0 0", Clock.now())
    move_clock(1h)
    expect ask(withdrawal) == "ERR q before_start\n"
    move_clock(-1h)
    expect gives(ask("SEND a 10000 USD JPY"), 15_000)
    expect ask(withdrawal).starts_with("OK q ")
    expect ask("SEND a 10000 USD JPY") == "ERR a no_chain\n"
  })
}

test "a held price outlasts a newer quote until its own expiry, and its name has one set of terms" {
  with_server(() => {
    expires = hold_yen_and_move_the_market()
    answer = "OK b send=10000 receive=18902 chain=GBP,USD,JPY expires={expires}\n"
    expect ask("HOLD b h1 SEND 10000 GBP JPY 0", client: "another") == answer
    expect ask("HOLD b h1 SEND 010000 GBP JPY 00") == answer
    for terms in [
      "SEND 10000 GBP JPY 1",
      "DELIVER 10000 GBP JPY 0",
      "SEND 10001 GBP JPY 0",
      "SEND 10000 USD JPY 0",
      "SEND 10000 GBP USD 0",
    ] {
      expect ask("HOLD b h1 {terms}") == "ERR b name_taken\n"
    }

    wait(Moment.from_ms(expires) - 1ms - Clock.now())
    expect ask("HOLD b h1 SEND 10000 GBP JPY 0") == answer
    expect ask("HOLD b h1 SEND 10000 GBP JPY 0") == "ERR b expired\n"
    expect ask("HOLD b h1 SEND 10000 GBP JPY 1") == "ERR b name_taken\n"
  })
}

test "a hold uses only the quotes that have long enough left when it's made" {
  with_server(() => {
    hold_quick_and_slow()
    expect ask("HOLD a tiny SEND 1 EUR USD 20000") == "ERR a unconvertible_amount\n"
    expect ask("SEND a 1 EUR USD").starts_with("OK a send=1 receive=1 ")
    wait(7s)
    expect gives(ask("HOLD a quick SEND 10000 EUR USD 5000"), 10_800)
  })
}

test "a withdrawn hold is told as expired if it's that too, unless it has been told already" {
  with_server(() => {
    _ = hold_yen_and_move_the_market()
    withdraw(each("GBP USD", "JPY USD"))
    expect ask("HOLD a h2 DELIVER 20000 GBP JPY 0") == "ERR a withdrawn\n"
    expect ask("HOLD a h3 DELIVER 1 GBP JPY 0") == "ERR a name_taken\n"
    wait(30s)
    expect ask("HOLD a h2 DELIVER 20000 GBP JPY 0") == "ERR a withdrawn\n"
    expect ask("HOLD a h3 DELIVER 20000 GBP JPY 0") == "ERR a expired\n"
  })
}

test "a malformed hold is refused with the first reason that applies, and keeps nothing" {
  with_server(() => {
    _ = publish(right_rate)
    for (arguments, reason) in [
      ("h1 BUY 10000 EUR USD 0", "bad_request"),
      ("h1 SEND 10000 EUR USD", "bad_request"),
      ("h1 SEND 10000 EUR USD 0 0", "bad_request"),
      ("é BUY 0 XXX XXX -1", "bad_request"),
      ("{"n".repeat(65)} SEND 10000 EUR USD 0", "bad_name"),
      ("é SEND 0 XXX XXX -1", "bad_name"),
      ("h1 SEND 0 XXX XXX -1", "unknown_currency"),
      ("h1 SEND 0 EUR EUR -1", "same_currency"),
      ("h1 DELIVER 0 EUR USD -1", "bad_amount"),
      ("h1 SEND 10000 EUR USD -1", "bad_time"),
      ("h1 SEND 10000 EUR USD 1.5", "bad_time"),
      ("h1 SEND 10000 EUR USD 86400001", "bad_time"),
      ("h1 SEND 10000 EUR USD 86400000", "no_chain"),
    ] {
      expect ask("HOLD a {arguments}") == "ERR a {reason}\n"
    }

    expect ask("ACCEPT a h1 10000 10800") == "ERR a unknown_hold\n"
    expect ask("HOLD a {each("h1", "n".repeat(64))} SEND 5 EUR USD 0").starts_with("OK a send=5 ")
  })
}

test "an accepted hold gives the amounts that it showed, and its receipt outlasts its quotes" {
  with_server(() => {
    _ = hold_yen_and_move_the_market()
    receipt = "OK c chain=GBP,USD,JPY amounts=10000,12674,18902 fees=20,30\n"
    expect ask("ACCEPT c h1 10000 17687") == "ERR c wrong_amounts\n"
    expect ask("ACCEPT c h1 10001 18902") == "ERR c wrong_amounts\n"
    expect ask("ACCEPT c h1 10000 18902") == receipt
    expect ask("ACCEPT c h2 10580 20000")
      == "OK c chain=GBP,USD,JPY amounts=10580,13408,20000 fees=22,30\n"
    expect ask("ACCEPT c h9 10000 18902") == "ERR c unknown_hold\n"

    wait(31s)
    expect gives(ask("SEND a 10000 GBP JPY"), 17_687)
    expect ask("ACCEPT c h1 10000 18902") == receipt
    expect ask("HOLD a h1 SEND 10000 GBP JPY 0") == "ERR a accepted\n"
    expect ask("ACCEPT c h3 10580 20000") == "ERR c expired\n"
    expect ask("HOLD a h3 DELIVER 20000 GBP JPY 0") == "ERR a expired\n"

    withdraw("GBP USD")
    expect ask("ACCEPT c h1 10000 18902") == receipt
    expect ask("ACCEPT c h1 10000 17687") == "ERR c wrong_amounts\n"
  })
}

test "a withdrawal ends its pair's holds for good, and a late copy ends no newer one" {
  with_server(() => {
    hold_quick_and_slow()
    _ = publish("GBP USD 1.26 1.27 0 0 0", lifetime: 60s)
    withdrawal = withdrawal_datagram("USD GBP 1 1 0 0 0", Clock.now())
    expect ask(withdrawal).starts_with("OK q ")
    _ = publish("GBP USD 1.27 1.28 0 0 0", lifetime: 60s)
    expect ask("ACCEPT c slow 10000 10795") == "ERR c withdrawn\n"
    expect ask("ACCEPT c quick 10000 10800") == euro_receipt

    expect gives(ask("HOLD a again SEND 10000 EUR USD 20000"), 10_795)
    expect ask(withdrawal) == "ERR q superseded\n"
    expect ask("ACCEPT c again 10000 10795")
      == "OK c chain=EUR,GBP,USD amounts=10000,8500,10795 fees=0,0\n"
    wait(70s)
    expect ask("ACCEPT c slow 10000 10795") == "ERR c withdrawn\n"
  })
}

test "setting the clock only ends a hold for good if a reply says that it has expired" {
  with_server(() => {
    _ = hold_euros_twice()
    step = each(-1h, 1h)
    move_clock(step)
    expect ask(each("ACCEPT c h1 10000 10800", "HOLD c h1 SEND 10000 EUR USD 0"))
      == "ERR c expired\n"
    expect ask("ACCEPT c h2 10000 10801") == "ERR c wrong_amounts\n"
    expect ask("HOLD c h2 SEND 10000 EUR USD 1") == "ERR c name_taken\n"
    move_clock(-step)
    expect ask("ACCEPT c h1 10000 10800") == "ERR c expired\n"
    expect ask("ACCEPT c h2 10000 10800") == euro_receipt
  })
}

test "a hold counts toward the limit until it's forgotten, and a restart forgets it" {
  with_server(flags: ["--max-holds", "2"], () => {
    quoted_at = Clock.now()
    answer = hold_euros_twice()
    expect hold_euros("h3") == "ERR a too_many_holds\n"
    expect ask("HOLD a h3 SEND 10000 EUR GBP 0") == "ERR a no_chain\n"
    expect ask("ACCEPT c h1 10000 10800") == euro_receipt
    expect hold_euros("h3") == "ERR a too_many_holds\n"
    expect hold_euros("h2") == answer

    wait(quoted_at + 329s - Clock.now())
    expect ask("ACCEPT c h1 10000 10800") == euro_receipt
    wait(2s)
    expect ask("ACCEPT c h1 10000 10800") == "ERR c unknown_hold\n"
    _ = publish(right_rate)
    expect gives(hold_euros("h3"), 10_800)

    kill()
    start([])
    expect ask("ACCEPT c h3 10000 10800") == "ERR c unknown_hold\n"
  })
}

test "when clients accept a hold just as the feed withdraws it, they're all told one ending" {
  with_server(() => {
    _ = hold_euros_twice()
    withdrawal = withdrawal_datagram("EUR USD 1 1 0 0 0", Clock.now())
    feed = each(0, 2, 4)
    replies = simulate(only: [], () => tasks.map_index(5, i => {
      ask(if i == feed { withdrawal } else { "ACCEPT c h1 10000 10800" }, client: "client-{i}")
    }))

    ending = ask("ACCEPT c h1 10000 10800")
    expect [euro_receipt, "ERR c withdrawn\n"].has(ending)
    expect replies[feed].starts_with("OK q ") and replies.count(reply => reply == ending) == 4
    expect ask("ACCEPT c h2 10000 10800") == "ERR c withdrawn\n"
  })
}

test "a withdrawal that's overtaken ends the holds on earlier quotes, and no others" {
  with_server(() => {
    allow_backdating()
    now = Clock.now()
    expect ask(quote_datagram(mistaken_rate, now - 30ms, 60s)).starts_with("OK q ")
    for name in ["h1", "h2"] { expect gives(hold_euros(name), 108_000) }
    receipt = "OK a chain=EUR,USD amounts=10000,108000 fees=0\n"
    expect ask("ACCEPT a h2 10000 108000") == receipt
    expect ask(quote_datagram(right_rate, now - 10ms, 60s)).starts_with("OK q ")
    expect gives(hold_euros("h3"), 10_800)

    expect ask(withdrawal_datagram("USD EUR 1 1 0 0 0", now - 20ms)) == "ERR q superseded\n"
    expect ask("ACCEPT a h1 10000 108000") == "ERR a withdrawn\n"
    expect hold_euros("h1") == "ERR a withdrawn\n"
    expect ask("ACCEPT a h2 10000 108000") == receipt
    expect ask("ACCEPT a h3 10000 10800") == "OK a chain=EUR,USD amounts=10000,10800 fees=0\n"
    expect gives(ask("SEND a 10000 EUR USD"), 10_800)
  })
}

test "a withdrawal takes the place of a quote with its own date, and of no later one" {
  with_server(() => {
    allow_backdating()
    now = Clock.now()
    quote = quote_datagram(mistaken_rate, now, 60s)
    expect ask(quote).starts_with("OK q ")
    expect gives(hold_euros("h1"), 108_000)
    expect ask(withdrawal_datagram(mistaken_rate, now - 1ms)) == "ERR q superseded\n"
    expect gives(hold_euros("h1"), 108_000)

    expect ask(withdrawal_datagram(mistaken_rate, now)) == "OK q expires={now.ms()}\n"
    expect ask("SEND a 10000 EUR USD") == "ERR a no_chain\n"
    expect ask("ACCEPT a h1 10000 108000") == "ERR a withdrawn\n"
    expect ask(quote) == "ERR q superseded\n"
  })
}

test "a pair can be withdrawn before it's quoted, and again with the same date" {
  with_server(() => {
    allow_backdating()
    now = Clock.now()
    for rates in ["1 1", "2 2"] {
      expect ask(withdrawal_datagram("EUR USD {rates} 0 0 0", now - 10ms))
        == "OK q expires={(now - 10ms).ms()}\n"
    }

    expect ask(quote_datagram(right_rate, now - 20ms, 60s)) == "ERR q superseded\n"
    expect ask("SEND a 10000 EUR USD") == "ERR a no_chain\n"
  })
}

test "a quote that arrives expired takes away the price, but isn't a withdrawal" {
  with_server(() => {
    allow_backdating()
    now = Clock.now()
    expect ask(quote_datagram(right_rate, now - 30ms, 60s)).starts_with("OK q ")
    expect gives(hold_euros("h1"), 10_800)
    expect ask(quote_datagram("EUR USD 1.07 1.08 0 0 0", now - 20ms, 1ms))
      == "OK q expires={(now - 19ms).ms()}\n"
    expect ask("SEND a 10000 EUR USD") == "ERR a no_chain\n"
    expect ask("ACCEPT a h1 10000 10800") == "OK a chain=EUR,USD amounts=10000,10800 fees=0\n"
  })
}

test "when a withdrawal, the right rate and a client race, only the mistaken rate's holds end" {
  with_server(() => {
    _ = publish(mistaken_rate)
    expect gives(hold_euros("h1"), 108_000)
    now = Clock.now()
    datagrams = [
      withdrawal_datagram(mistaken_rate, now),
      quote_datagram(right_rate, now + 1ms),
      "HOLD a h2 SEND 10000 EUR USD 0",
    ]

    order = each([0, 1, 2], [0, 2, 1], [1, 0, 2], [1, 2, 0], [2, 0, 1], [2, 1, 0])
    replies = simulate(only: [], () => tasks.map(order[..], i => {
      ask(datagrams[i], client: "client-{i}")
    }))

    expect ask("ACCEPT c h1 10000 108000") == "ERR c withdrawn\n"
    expect gives(ask("SEND a 10000 EUR USD"), 10_800)
    if replies.any(reply => gives(reply, 108_000)) {
      expect ask("ACCEPT c h2 10000 108000") == "ERR c withdrawn\n"
    } else {
      expect replies.any(reply => gives(reply, 10_800) or reply == "ERR a no_chain\n")
      expect gives(hold_euros("h2"), 10_800)
      expect ask("ACCEPT c h2 10000 10800") == euro_receipt
    }
  })
}

fn with_capital_signature(datagram: Str) -> Text {
  (message, some(signature)) = datagram.cut_last(' ') else panic("it's signed")
  "{message} {signature.upper_ascii()}"
}

test "a quote that was dated in the future is refused again once its time has come" {
  with_server(() => {
    began = Clock.now()
    refused = quote_datagram(mistaken_rate, began + 5s, 60s)
    expect ask(refused) == "ERR q dated_in_future\n"
    _ = publish(right_rate, lifetime: 60s)
    for elapsed in [4s, 6s] {
      wait(began + elapsed - Clock.now())
      for datagram in [refused, "{refused.trim_end()}   ", with_capital_signature(refused)] {
        expect ask(datagram) == "ERR q dated_in_future\n"
        expect gives(ask("SEND a 10000 EUR USD"), 10_800)
      }
    }

    expect ask(quote_datagram("EUR USD 1.07 1.08 0 0 0", began + 5s, 60s)).starts_with("OK q ")
    expect gives(ask("SEND a 10000 EUR USD"), 10_700)
  })
}

test "a repeat that's refused while the clock is set back stays refused, though its quote is used" {
  with_server(() => {
    quote = quote_datagram(right_rate, Clock.now(), 60s)
    expect ask(quote).starts_with("OK q ")
    move_clock(-1h)
    expect ask(quote) == "ERR q dated_in_future\n"
    expect ask("SEND a 10000 EUR USD") == "ERR a no_chain\n"

    move_clock(1h)
    expect ask(quote) == "ERR q dated_in_future\n"
    expect gives(ask("SEND a 10000 EUR USD"), 10_800)
  })
}

test "a refused quote is known by its values, whatever its id, and until a restart" {
  with_server(() => {
    made = Clock.now() + 5s
    refused = quote_datagram(mistaken_rate, made)
    expect ask(refused) == "ERR q dated_in_future\n"
    wait(4s)
    expect ask(signed("QUOTE other EUR USD 10.80 109e-1 00 0 0 0{made.ms()} {(made + 30s).ms()}"))
      == "ERR other dated_in_future\n"

    kill()
    start([])
    expect ask(refused).starts_with("OK q ")
  })
}

test "a withdrawal from the future counts once, and shuts out the feed for two seconds" {
  with_server(() => {
    began = Clock.now()
    _ = publish(mistaken_rate, lifetime: 60s)
    expect gives(hold_euros("h1"), 108_000)
    withdrawal = withdrawal_datagram(mistaken_rate, Clock.now() + each(3s, 1h))
    expect ask(withdrawal) == "ERR q dated_in_future\n"
    expect ask("SEND a 10000 EUR USD") == "ERR a no_chain\n"
    expect ask("ACCEPT a h1 10000 108000") == "ERR a withdrawn\n"

    wait(began + 1s - Clock.now())
    expect ask(quote_datagram(right_rate, Clock.now(), 60s)) == "ERR q superseded\n"
    wait(began + 3s - Clock.now())
    _ = publish(right_rate, lifetime: 60s)
    expect gives(hold_euros("h2"), 10_800)
    expect ask(withdrawal) == "ERR q dated_in_future\n"
    expect gives(ask("SEND a 10000 EUR USD"), 10_800)
    expect ask("ACCEPT c h2 10000 10800") == euro_receipt
  })
}

test "a forged, malformed or ancient withdrawal changes nothing, and nor does a future quote" {
  with_server(() => {
    _ = publish(right_rate, lifetime: 60s)
    expect gives(hold_euros("h1"), 10_800)
    ahead = Clock.now() + 1h
    message = "QUOTE q {right_rate} {ahead.ms()} {ahead.ms()}"
    expect ask(signed(message, key: strangers_key)) == "ERR q bad_signature\n"
    expect ask(withdrawal_datagram("EUR USD 1.09 1.08 0 0 0", ahead)) == "ERR q bad_rate\n"
    expect ask(withdrawal_datagram(right_rate, Clock.now() - 1h)) == "ERR q before_start\n"
    expect ask(quote_datagram(mistaken_rate, ahead, 60s)) == "ERR q dated_in_future\n"
    expect gives(ask("SEND a 10000 EUR USD"), 10_800)
    expect ask("ACCEPT c h1 10000 10800") == euro_receipt
  })
}

test "a malformed acceptance is refused with the first reason that applies" {
  with_server(() => {
    for (arguments, reason) in [
      ("h1 10000", "bad_request"),
      ("é 0 0 0", "bad_request"),
      ("{"n".repeat(65)} 0 0", "bad_name"),
      ("h1 0 10800", "bad_amount"),
      ("h1 10000 1000000000000000001", "bad_amount"),
      ("h1 10000 10800", "unknown_hold"),
    ] {
      expect ask("ACCEPT a {arguments}") == "ERR a {reason}\n"
    }
  })
}

// A scene would take a separate `CHF=5` for an environment variable.
const cash_steps: List<Text> = ["--payout-steps=CHF=5,JPY=10,USD=1"]

test "a payout is rounded down to its currency's step" {
  with_server(flags: cash_steps, () => {
    expires = quote_pounds_and_yen()
    rest = "chain=GBP,USD,JPY expires={expires}\n"
    expect ask("SEND a 10000 GBP JPY") == "OK a send=10000 receive=18900 {rest}"
    expect ask("SEND a 10004 GBP JPY") == "OK a send=10004 receive=18900 {rest}"
    expect ask("DELIVER a 20000 GBP JPY") == "OK a send=10580 receive=20000 {rest}"
    expect ask("DELIVER a 19991 GBP JPY") == "OK a send=10580 receive=20000 {rest}"
    expect ask("SEND a 10579 GBP JPY") == "OK a send=10579 receive=19990 {rest}"
    expect ask("SEND a 36 USD JPY") == "ERR a unconvertible_amount\n"
    expect ask("SEND a 37 USD JPY").starts_with("OK a send=37 receive=10 ")
  })
}

test "without the setting, every step is 1" {
  with_server(() => {
    expires = quote_pounds_and_yen()
    rest = "chain=GBP,USD,JPY expires={expires}\n"
    expect ask("SEND a 10000 GBP JPY") == "OK a send=10000 receive=18902 {rest}"
    expect ask("SEND a 10004 GBP JPY") == "OK a send=10004 receive=18908 {rest}"
    _ = publish("CHF JPY 170.00 170.10 0 0 0")
    expect ask("DELIVER a 1000 CHF JPY").starts_with("OK a send=589 receive=1001 ")
  })
}

test "a hold and its receipt have the rounded payout" {
  with_server(flags: cash_steps, () => {
    expires = quote_pounds_and_yen()
    rest = "chain=GBP,USD,JPY expires={expires}\n"
    expect ask("HOLD a h1 SEND 10000 GBP JPY 0") == "OK a send=10000 receive=18900 {rest}"
    expect ask("ACCEPT c h1 10000 18902") == "ERR c wrong_amounts\n"
    expect ask("ACCEPT c h1 10000 18900")
      == "OK c chain=GBP,USD,JPY amounts=10000,12674,18900 fees=20,30\n"

    expect ask("HOLD a h2 DELIVER 19991 GBP JPY 0") == "OK a send=10580 receive=20000 {rest}"
    expect ask("HOLD a h2 DELIVER 20000 GBP JPY 0") == "ERR a name_taken\n"
  })
}

test "the steps of the currencies that are sent or passed through don't count" {
  with_server(flags: cash_steps, () => {
    _ = publish("EUR CHF 0.9404 0.9410 0 0 0", lifetime: 60s)
    _ = publish("CHF JPY 170.00 170.10 0 0 0", lifetime: 60s)
    expect gives(ask("HOLD a h2 SEND 10000 EUR JPY 0"), 15_980)
    expect ask("ACCEPT c h2 10000 15980")
      == "OK c chain=EUR,CHF,JPY amounts=10000,9404,15980 fees=0,0\n"
    expect ask("DELIVER a 1000 CHF JPY").starts_with("OK a send=589 receive=1000 ")

    _ = quote_pounds_and_yen()
    expect ask("SEND a 18903 JPY GBP").starts_with("OK a send=18903 receive=9901 ")
  })
}

test "chains whose payouts round to the same amount are tied" {
  with_server(flags: cash_steps, () => {
    direct = publish("EUR CHF 0.9404 0.9410 0 0 0")
    chained = publish(right_rate, lifetime: 60s)
    _ = publish("USD CHF 0.8705 0.8710 0 0 0", lifetime: 60s)
    expect ask("SEND a 10000 EUR CHF")
      == "OK a send=10000 receive=9400 chain=EUR,USD,CHF expires={chained}\n"
    expect ask("SEND a 100000 EUR CHF")
      == "OK a send=100000 receive=94040 chain=EUR,CHF expires={direct}\n"
  })
}

test "a client is told a currency's step if it's above 1" {
  with_server(flags: cash_steps, () => {
    expect ask("CURRENCY a CHF") == "OK a places=2 step=5\n"
    expect ask("CURRENCY a JPY") == "OK a places=0 step=10\n"
    expect ask("CURRENCY a USD") == "OK a places=2\n"
    expect ask("CURRENCY a EUR") == "OK a places=2\n"
  })
}

test "a step may be as large as 10^9" {
  with_server(flags: ["--payout-steps=CHF=1000000000"], () => {
    expect ask("CURRENCY a CHF") == "OK a places=2 step=1000000000\n"
  })
}

test "a client can look up a currency's smallest unit" {
  with_server(() => {
    expect ask("CURRENCY a JPY") == "OK a places=0\n"
    expect ask("CURRENCY b KWD\r\n") == "OK b places=3\n"
    expect ask("CURRENCY c XXX") == "ERR c unknown_currency\n"
    expect ask("CURRENCY d") == "ERR d bad_request\n"
    expect ask("CURRENCY e USD EUR") == "ERR e bad_request\n"
  })
}

test "an id may be any 64 printable characters" {
  with_server(() => {
    id = "!".pad_end(64, '~')
    expect ask("CURRENCY {id} USD") == "OK {id} places=2\n"
  })
}

test "a request is refused with a reason even if its arguments aren't UTF-8" {
  with_server(() => {
    pound_sign = [u8(0xa3)]  // in Latin-1
    expect ask(concat(["SEND a ", pound_sign, "100 GBP USD"])) == "ERR a bad_amount\n"
    expect ask(concat(["CURRENCY b ", pound_sign])) == "ERR b unknown_currency\n"
  })
}

test "a datagram that isn't a request gets no reply" {
  with_server(() => {
    expect ask("ERR a bad_request\n") == ""
    expect ask("OK a places=0\n") == ""
    expect ask("CURRENCY") == ""
    expect ask("CURRENCY {"a".repeat(65)} USD") == ""
    expect ask("CURRENCY é USD") == ""
    expect ask("CURRENCY {Char(u8(0x1b))} USD") == ""
    expect ask("CURRENCY {Char(u8(0x7f))} USD") == ""
    expect ask("SENDING a 100 EUR USD") == ""
    expect ask([0xff, 0, 1]) == ""
    expect ask("CURRENCY a USD".pad_end(1201)) == ""
    expect ask("CURRENCY a USD".pad_end(1200)) == "OK a places=2\n"
  })
}

test "each request gets one reply, even after a datagram that got none" {
  while_serving(() => {
    :ok(socket) = Udp.connect("127.0.0.1", 8090) else panic("there's no socket")
    for datagram in ["CURRENCY", "CURRENCY a USD", "CURRENCY b JPY"] {
      expect Udp.write(socket, datagram) is :sent
    }

    expect next_reply(socket) == "OK a places=2\n"
    expect next_reply(socket) == "OK b places=0\n"
    expect next_reply(socket) is none
  })
}

// Returns none if nothing arrives.
fn next_reply(socket: net.Socket) -> Text? {
  var reply = List<u8>()
  :ok(_, _) = tasks.limit_waits(100ms, () => Udp.receive(socket, edit reply, 1200)) else return none
  reply.utf8_lossy()
}

// Like `ask`, but from this address, and outside a scene.
fn ask_from(address: Str, datagram: Str) -> Text {
  fake_net.at(address)
  host: net.Host = if address.contains(":") { "::1" } else { "127.0.0.1" }
  :ok(socket) = Udp.connect(host, 8090) else panic("there's no socket")
  expect Udp.write(socket, datagram) is :sent
  next_reply(socket) else ""
}

// Runs `serve` without a scene, whose clients are all on the loopback address and whose sockets
// never fail.
fn while_serving(host: net.Host = "127.0.0.1", clients: fn()) {
  currencies = Currencies(Map.of_pairs([("EUR", 2), ("USD", 2), ("JPY", 0)]))
  service = Service(currencies, test_feed_key(), 60s, started: Clock.monotonic(), max_holds: 10)
  socket = net.listen_udp(host, 8090)
  tasks.cancel_when(clients, () => { expect serve(socket, service) })
}

test "a public sender never gets more bytes than it sent, and a private one does" {
  while_serving(() => {
    now = Clock.now()
    expires = (now + 30s).ms()
    expect ask_from("8.8.4.4", quote_datagram("EUR USD 1 1 0 0 0", now))
      == "OK q expires={expires}\n"

    request = "SEND a 100 EUR USD"
    answer = "OK a send=100 receive=100 chain=EUR,USD expires={expires}\n"
    expect ask_from("10.1.2.3", request) == answer
    for address in ["8.8.8.8", "100.64.0.1"] {
      expect ask_from(address, request.pad_end(answer.size)) == answer
      expect ask_from(address, request.pad_end(answer.size - 1)) == "ERR a unpadded\n"
      expect ask_from(address, "SEND a") == ""
    }
  })
}

test "a public sender can neither make a hold nor accept one" {
  while_serving(() => {
    expect ask_from("8.8.4.4", quote_datagram(right_rate, Clock.now())).starts_with("OK q ")
    size = each(0, 200, 1200)
    hold = "HOLD a h1 SEND 10000 EUR USD 0".pad_end(size)
    accept = "ACCEPT a h1 10000 10800".pad_end(size)
    expect ask_from("8.8.8.8", hold) == "ERR a not_private\n"
    expect ask_from("127.0.0.1", accept) == "ERR a unknown_hold\n"

    expect ask_from("10.1.2.3", hold).starts_with("OK a ")
    expect ask_from("8.8.8.8", accept) == "ERR a not_private\n"
    expect ask_from("10.1.2.3", hold).starts_with("OK a ")
  })
}

test "a 6to4 or NAT64 sender is public, whatever address is inside" {
  while_serving(host: "::", () => {
    expect ask_from("8.8.4.4", quote_datagram(right_rate, Clock.now(), 60s)).starts_with("OK q ")
    hold = "HOLD a h1 SEND 10000 EUR USD 0"
    for address in ["2002:a00:1::1", "2002:7f00:1::1", "64:ff9b::a00:1", "64:ff9b:1::a00:1"] {
      expect ask_from(address, hold) == "ERR a not_private\n"
      expect ask_from(address, "ACCEPT a h1 10000 10800") == "ERR a not_private\n"
      expect ask_from(address, "SEND a 10000 EUR USD") == "ERR a unpadded\n"
      expect gives(ask_from(address, "SEND a 10000 EUR USD".pad_end(200)), 10_800)
    }

    for address in ["::ffff:10.0.0.1", "fd00::1", "::1"] {
      expect gives(ask_from(address, hold), 10_800)
    }
  })
}

test "the server carries on after a reply that can't be sent, or a passing error" {
  Udp.receive.answer_next(each(:refused, :timed_out))
  Udp.reply.answer_next(each(:refused, :timed_out))
  while_serving(() => {
    _ = tasks.sleep(1ms)  // This lets the server be the first to receive.
    expect ask_from("10.1.2.3", "CURRENCY a USD") == ""
    expect ask_from("10.1.2.3", "CURRENCY a USD") == "OK a places=2\n"
  })
}

test "the feed is told when its quote expires, or why it wasn't taken" {
  with_server(() => {
    allow_backdating()
    now = Clock.now()
    terms = "EUR USD 1.08 1.10 0 0 0"
    expect ask(quote_datagram(terms, now, 1h)) == "OK q expires={(now + 60s).ms()}\n"
    expect ask(quote_datagram(terms, now, 1h)) == "OK q expires={(now + 60s).ms()}\n"
    expect ask(quote_datagram(terms, now - 1ms)) == "ERR q superseded\n"
    expect ask(quote_datagram(terms, now + 1h)) == "ERR q dated_in_future\n"
    _ = publish(terms)
  })
}

test "a quote that's turned round is only a repeat if it's one smallest unit for another" {
  with_server(() => {
    now = Clock.now()
    for rates in ["EUR USD 1 1", "USD EUR 1 1", "GBP USD 2 2"] {
      expect ask(quote_datagram("{rates} 0 0 0", now, 60s)) == "OK q expires={(now + 60s).ms()}\n"
    }

    expect ask(quote_datagram("USD GBP 0.5 0.5 0 0 0", now, 60s)) == "ERR q superseded\n"
  })
}

test "a quote needs the feed's signature" {
  with_server(() => {
    message = "QUOTE q EUR USD 1.08 1.10 0 0 0 {Clock.now().ms()} {(Clock.now() + 9s).ms()}"
    expect ask(message) == "ERR q bad_signature\n"
    expect ask(signed(message, key: strangers_key)) == "ERR q bad_signature\n"
    expect ask(signed(message).replace("1.08", "1.09")) == "ERR q bad_signature\n"
    expect ask(signed(message)).starts_with("OK q ")
  })
}

test "a key is the bytes that the operator gave, even if they aren't text" {
  key = List.filled_by(16, i => u8(0xf0 + i))
  with_server(flags: ["FEED_KEY={system.decode_file_name(key)}"], () => {
    now = Clock.now().ms()
    expect ask(signed("QUOTE q EUR USD 1 1 0 0 0 {now} {now}", key)) == "OK q expires={now}\n"
  })
}

test "the key is never printed or logged" {
  with_server(() => {
    since = checkpoint()
    kill()
    start([])
    _ = publish("EUR USD 1 1 0 0 0")
    expect ask("QUOTE q unsigned") == "ERR q bad_signature\n"
    send_sigterm()
    expect since.output() == "listening on 127.0.0.1:8090\n"
    expect not since.was_logged(test_key)
  })
}

test "a malformed quote is refused with a reason" {
  with_server(() => {
    for (arguments, reason) in [
      ("EUR USD 1 1 0 0 0 5", "bad_request"),
      ("EUR USD 1 1 0 0 0 5 5 5", "bad_request"),
      ("EUR XXX 1 1 0 0 0 5 5", "unknown_currency"),
      ("EUR EUR 1 1 0 0 0 5 5", "same_currency"),
      ("EUR USD 1.1 1.08 0 0 0 5 5", "bad_rate"),
      ("EUR USD 0 1 0 0 0 5 5", "bad_rate"),
      ("EUR USD -1 1 0 0 0 5 5", "bad_rate"),
      ("EUR USD 1.0000000001 2 0 0 0 5 5", "bad_rate"),
      ("EUR USD 1 1000000000.000000001 0 0 0 5 5", "bad_rate"),
      ("EUR USD 1 1 10000 0 0 5 5", "bad_fee"),
      ("EUR USD 1 1 0 -1 0 5 5", "bad_fee"),
      ("EUR USD 1 1 0 0 1000000000000000001 5 5", "bad_fee"),
      ("EUR USD 1 1 0 0 0 5 4", "bad_time"),
      ("EUR USD 1 1 0 0 0 now 5", "bad_time"),
      ("EUR USD 1 1 0 0 0 -5 5", "bad_time"),
      ("EUR USD 1 1 0 0 0 5 9223372036854775807", "bad_time"),
    ] {
      expect ask(signed("QUOTE q {arguments}")) == "ERR q {reason}\n"
    }
  })
}

// Returns the exit code of a server that's expected not to start.
fn exit_code(list: Str = currency_list, key: Str = test_key, flags: Str = "") -> Int {
  var code = 0
  scenarios.run(
    main,
    autostart: false,
    settings: ["FEED_KEY={key}"],
    files: [("list.json", list)],
    () => {
      code = run_command("--listen 127.0.0.1:8090 --currencies list.json {flags}").exit_code
    },
  )
  code
}

test "a missing or short key stops the server from starting" {
  expect exit_code(key: each("", "fifteen letters")) == 2
}

test "a key that isn't text needs 16 bytes too" {
  expect exit_code(key: system.decode_file_name(List.filled(each(4, 15), u8(0xff)))) == 2
}

test "a maximum age of nothing stops the server from starting" {
  expect exit_code(flags: "--max-age 0s") == 2
}

test "a limit of no holds stops the server from starting" {
  expect exit_code(flags: "--max-holds {each("0", "-1", "many")}") == 2
}

test "a bad list of currencies stops the server from starting" {
  list = each(`{"usd": 2}`, `{"USD": 10}`, `{"USD": -1}`, `{"USD": 2, "USD": 3}`, "[")
  expect exit_code(list) == 2
}

test "a bad list of steps stops the server from starting, with a message that names the setting" {
  steps = each(
    "",
    "CHF",
    "CHF=0",
    "CHF=0.05",
    "CHF=1000000001",
    "CHF=5,",
    "CHF=5,CHF=5",
    "XXX=5",
    "USD=1,USD=1",
    "chf=5",
    "=5",
    "CHF=",
    "CHF=-5",
    "CHF=+5",
    "CHF=5=5",
    "CHF=1_000",
    ",CHF=5",
    "CHF=5, JPY=10",
    "CHF=99999999999999999999",
  )

  // The port is taken, so a server that gets as far as listening exits with 1.
  with_server(() => {
    command = "--listen 127.0.0.1:8090 --currencies currencies.json --payout-steps"
    refused = run_command("{command} '{steps}'")
    expect refused.exit_code == 2 and refused.stderr.contains("--payout-steps")
    expect run_command("{command} 'CHF=5'").exit_code == 1
  })
}

test "a setting that's given twice stops the server from starting, with a message that names it" {
  (setting, flags) = each(
    ("--payout-steps", "--payout-steps 'CHF=5' --payout-steps 'JPY=10'"),
    ("--payout-steps", "--payout-steps 'CHF=5' --payout-steps 'CHF=5'"),
    ("--max-age", "--max-age 30s --max-age 60s"),
    ("--max-holds", "--max-holds=1 --max-age 30s --max-holds 2"),
    ("--listen", "--listen 127.0.0.1:8090"),
    ("--currencies", "--currencies currencies.json"),
  )

  // The port is taken, so a server that gets as far as listening exits with 1.
  with_server(flags: ["--payout-steps=CHF=5,JPY=10"], () => {
    refused = run_command("--listen 127.0.0.1:8090 --currencies currencies.json {flags}")
    expect refused.exit_code == 2 and refused.stderr.contains("{setting} was given twice")
    expect ask("CURRENCY a CHF") == "OK a places=2 step=5\n"
  })
}

test "the server stops cleanly when it's told to" {
  with_server(() => {
    since = checkpoint()
    send_sigterm()
    expect since.exit_codes() == [0] and checkpoint().at - since.at < 1000
  })
}

test "the exit code is 0 after SIGINT" {
  with_server(() => {
    send_sigterm()  // This frees the port for a server that the test can signal.
    server = start_command("--listen 127.0.0.1:8090 --currencies currencies.json")
    wait(1s)  // It needs time to start.
    expect ask("CURRENCY a USD") == "OK a places=2\n"
    server.signal(:int)
    expect server.wait_for_exit(1s) == 0
  })
}

test "the exit code is 1 if the socket fails" {
  Udp.receive.answer_next(:closed)
  expect exit_code() == 1
}

test "the exit code is 1 if the port is taken" {
  with_server(() => {
    expect run_command("--listen 127.0.0.1:8090 --currencies currencies.json").exit_code == 1
  })
}
