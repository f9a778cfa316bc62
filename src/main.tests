// These tests run the real main on a simulated network and clock.
import codec
import sha256
import server/scenarios { checkpoint, run_command, send_sigterm, udp_connect_to, write_bytes }

with scenarios

const feed_key = "a key for the tests only"
const currency_list = `{"USD": 2, "EUR": 2, "GBP": 2, "JPY": 0, "KWD": 3}`

fn with_server(scenario: fn()) {
  scenarios.run(
    main,
    settings: [
      "--listen",
      "127.0.0.1:8090",
      "--currencies",
      "currencies.json",
      "FEED_KEY={feed_key}",
    ],
    files: [("currencies.json", currency_list)],
    scenario,
  )
}

// Sends one datagram and returns the reply, which is empty if there's none.
fn ask(datagram: [u8], client: Str = "client") -> Text {
  udp_connect_to(client, 8090)
  write_bytes(client, datagram, 100ms).bytes().utf8_lossy()
}

fn signed(message: Str, key: Str = feed_key) -> Text {
  "{message} {codec.hex(sha256.hmac(key, message).to_send())}\n"
}

// `terms` is the pair, its rates and its fees.
fn quote_datagram(terms: Str, quoted_at: Moment, lifetime: Duration = 30s) -> Text {
  signed("QUOTE q {terms} {quoted_at.ms()} {(quoted_at + lifetime).ms()}")
}

// Publishes a quote that's made now, and returns when it expires.
fn publish(terms: Str, lifetime: Duration = 30s) -> Int {
  now = Clock.now()
  expires = (now + lifetime).ms()
  expect ask(quote_datagram(terms, now, lifetime), client: "feed") == "OK q expires={expires}\n"
  expires
}

test "a client can look up a currency's smallest unit" {
  with_server(() => {
    expect ask("CURRENCY a JPY") == "OK a places=0\n"
    expect ask("CURRENCY b KWD\r\n") == "OK b places=3\n"
    expect ask("CURRENCY c XXX") == "ERR c unknown_currency\n"
    expect ask("CURRENCY d") == "ERR d bad_request\n"
  })
}

test "a datagram that isn't a request gets no reply" {
  with_server(() => {
    expect ask("ERR a bad_request\n") == ""
    expect ask("OK a places=0\n") == ""
    expect ask("CURRENCY") == ""
    expect ask("CURRENCY {"a".repeat(65)} USD") == ""
    expect ask("CURRENCY é USD") == ""
    expect ask([0xff, 0, 1]) == ""
    expect ask("CURRENCY a USD".pad_end(1201)) == ""
    expect ask("CURRENCY a USD".pad_end(1200)) == "OK a places=2\n"
  })
}

test "the feed is told when its quote expires, or why it wasn't taken" {
  with_server(() => {
    now = Clock.now()
    terms = "EUR USD 1.08 1.10 0 0 0"
    expect ask(quote_datagram(terms, now, 1h)) == "OK q expires={(now + 60s).ms()}\n"
    expect ask(quote_datagram(terms, now, 1h)) == "OK q expires={(now + 60s).ms()}\n"
    expect ask(quote_datagram(terms, now - 1ms)) == "ERR q superseded\n"
    expect ask(quote_datagram(terms, now + 1h)) == "ERR q dated_in_future\n"
    _ = publish(terms)
  })
}

test "a quote needs the feed's signature" {
  with_server(() => {
    message = "QUOTE q EUR USD 1.08 1.10 0 0 0 {Clock.now().ms()} {(Clock.now() + 9s).ms()}"
    expect ask(message) == "ERR q bad_signature\n"
    expect ask(signed(message, key: "a stranger's guess at the key")) == "ERR q bad_signature\n"
    expect ask(signed(message).replace("1.08", "1.09")) == "ERR q bad_signature\n"
    expect ask(signed(message)).starts_with("OK q ")
  })
}

test "a malformed quote is refused with a reason" {
  with_server(() => {
    for (arguments, reason) in [
      ("EUR USD 1 1 0 0 0 5", "bad_request"),
      ("EUR USD 1 1 0 0 0 5 5 5", "bad_request"),
      ("EUR XXX 1 1 0 0 0 5 5", "unknown_currency"),
      ("EUR EUR 1 1 0 0 0 5 5", "same_currency"),
      ("EUR USD 1.1 1.08 0 0 0 5 5", "bad_rate"),
      ("EUR USD 0 1 0 0 0 5 5", "bad_rate"),
      ("EUR USD -1 1 0 0 0 5 5", "bad_rate"),
      ("EUR USD 1.0000000001 2 0 0 0 5 5", "bad_rate"),
      ("EUR USD 1 1000000000.000000001 0 0 0 5 5", "bad_rate"),
      ("EUR USD 1 1 10000 0 0 5 5", "bad_fee"),
      ("EUR USD 1 1 0 -1 0 5 5", "bad_fee"),
      ("EUR USD 1 1 0 0 1000000000000000001 5 5", "bad_fee"),
      ("EUR USD 1 1 0 0 0 5 4", "bad_time"),
      ("EUR USD 1 1 0 0 0 5 9223372036854775807", "bad_time"),
    ] {
      expect ask(signed("QUOTE q {arguments}")) == "ERR q {reason}\n"
    }
  })
}

// Returns the exit code of a server that's expected not to start.
fn exit_code(list: Str = currency_list, key: Str = feed_key, flags: Str = "") -> Int {
  var code = 0
  scenarios.run(
    main,
    autostart: false,
    settings: ["FEED_KEY={key}"],
    files: [("list.json", list)],
    () => {
      code = run_command("--listen 127.0.0.1:8090 --currencies list.json {flags}").exit_code
    },
  )
  code
}

test "a missing or short key stops the server from starting" {
  expect exit_code(key: each("", "fifteen letters")) == 2
}

test "a maximum age of nothing stops the server from starting" {
  expect exit_code(flags: "--max-age 0s") == 2
}

test "a bad list of currencies stops the server from starting" {
  list = each(`{"usd": 2}`, `{"USD": 10}`, `{"USD": -1}`, `{"USD": 2, "USD": 3}`, "[")
  expect exit_code(list) == 2
}

test "the server stops cleanly when it's told to" {
  with_server(() => {
    since = checkpoint()
    send_sigterm()
    expect since.exit_codes() == [0] and checkpoint().at - since.at < 1000
  })
}
