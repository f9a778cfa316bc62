// `SEND` and `DELIVER`.
import tasks
import server/scenarios { wait }
import ../main { with_server }
import ./helpers { ask, publish, quote_datagram, quote_pounds_and_yen }

with scenarios

test "money is converted through a chain, forward and in reverse" {
  with_server(() => {
    expires = quote_pounds_and_yen(yen_lifetime: 20s)
    rest = "chain=GBP,USD,JPY expires={expires}\n"

    // 100 pounds, less 0.2%, fetch 126.74 dollars. Less 30 cents, those fetch 18,902.78 yen.
    expect ask("SEND a 10000 GBP JPY") == "OK a send=10000 receive=18902 {rest}"
    expect ask("DELIVER b 20000 GBP JPY") == "OK b send=10580 receive=20000 {rest}"
    expect ask("SEND c 10580 GBP JPY") == "OK c send=10580 receive=20000 {rest}"
    expect ask("SEND d 10579 GBP JPY") == "OK d send=10579 receive=19998 {rest}"
    expect ask("DELIVER e 19999 GBP JPY") == "OK e send=10580 receive=20000 {rest}"

    // 20,000 yen, less 50, buy 133.40 dollars. Less 0.2%, those buy 104.78 pounds.
    expect ask("SEND f 20000 JPY GBP")
      == "OK f send=20000 receive=10478 chain=JPY,USD,GBP expires={expires}\n"
  })
}

test "an answer falls back to a worse chain as quotes expire, and then there's none" {
  with_server(() => {
    direct = publish("EUR GBP 0.80 0.90 0 0 0")
    _ = publish("EUR USD 1.10 1.10 0 0 0")
    chained = publish("GBP USD 1.25 1.25 0 0 0", lifetime: 10s)
    expect ask("SEND a 100 EUR GBP")
      == "OK a send=100 receive=88 chain=EUR,USD,GBP expires={chained}\n"
    wait(10s)
    expect ask("SEND a 100 EUR GBP") == "OK a send=100 receive=80 chain=EUR,GBP expires={direct}\n"
    wait(20s)
    expect ask("SEND a 100 EUR GBP") == "ERR a no_chain\n"
    expect ask("DELIVER a 100 EUR GBP") == "ERR a no_chain\n"
  })
}

test "of two chains that cost the same, the one that delivers more wins" {
  with_server(() => {
    now = Clock.now()
    expires = (now + 60s).ms()
    for rates in ["GBP JPY 300 300", "GBP USD 1 1", "USD JPY 400 400"] {
      expect ask(quote_datagram("{rates} 0 0 0", now, 60s)) == "OK q expires={expires}\n"
    }

    expect ask("DELIVER a 3 GBP JPY")
      == "OK a send=1 receive=4 chain=GBP,USD,JPY expires={expires}\n"
  })
}

test "a malformed request for a price is refused with a reason" {
  with_server(() => {
    _ = publish("EUR USD 1 1 0 5 0")
    for verb in ["SEND", "DELIVER"] {
      for (arguments, reason) in [
        ("100 EUR", "bad_request"),
        ("100 EUR USD GBP", "bad_request"),
        ("100 eur USD", "unknown_currency"),
        ("100 EUR EUR", "same_currency"),
        ("0 EUR USD", "bad_amount"),
        ("-1 EUR USD", "bad_amount"),
        ("+1 EUR USD", "bad_amount"),
        ("1.50 EUR USD", "bad_amount"),
        ("1000000000000000001 EUR USD", "bad_amount"),
        ("99999999999999999999999 EUR USD", "bad_amount"),
      ] {
        expect ask("{verb} a {arguments}") == "ERR a {reason}\n"
      }
    }

    expect ask("SEND a 5 EUR USD") == "ERR a unconvertible_amount\n"
    expect ask("DELIVER a 1000000000000000000 EUR USD") == "ERR a unconvertible_amount\n"
  })
}

test "when feeds and clients act at once, each answer is from one whole quote, and the newest stays" {
  with_server(() => {
    now = Clock.now()
    datagrams = List.filled_by(3, i => quote_datagram("EUR USD {i + 1} 9 0 {i} 0", now + i * 1ms))
    answers = List.filled_by(3, i => {
      "OK a send=100 receive={(100 - i) * (i + 1)} chain=EUR,USD expires={(now + 30s).ms() + i}\n"
    })

    expect ask(datagrams[0]).starts_with("OK q ")

    replies = simulate(only: [], () => tasks.map_index(6, i => {
      ask(if i < 3 { datagrams[i] } else { "SEND a 100 EUR USD" }, client: "client-{i}")
    }))

    expect replies[3..].all(reply => answers.has(reply))
    expect ask("SEND a 100 EUR USD") == answers[2]
  })
}
