// What the scenes share: ways to talk to the server, and the markets that several subjects use.
import fake_net
import net
import tasks
import server/scenarios { udp_connect_to, wait, write_bytes }
import ../samples { signed }

// Sending datagrams.

// Sends one datagram and returns the reply, which is empty if there's none.
pub fn ask(datagram: [u8], client: Str = "client") -> Text {
  udp_connect_to(client, 8090)
  write_bytes(client, datagram, 100ms).bytes().utf8_lossy()
}

// Like `ask`, but from this address, and outside a scene.
pub fn ask_from(address: Str, datagram: Str) -> Text {
  fake_net.at(address)
  host: net.Host = if address.contains(":") { "::1" } else { "127.0.0.1" }
  :ok(socket) = Udp.connect(host, 8090) else panic("there's no socket")
  expect Udp.write(socket, datagram) is :sent
  next_reply(socket) else ""
}

// Returns none if nothing arrives.
pub fn next_reply(socket: net.Socket) -> Text? {
  var reply = List<u8>()
  :ok(_, _) = tasks.limit_waits(100ms, () => Udp.receive(socket, edit reply, 1200)) else return none
  reply.utf8_lossy()
}

// Playing the feed.

pub const strangers_key = "a stranger's guess at the key"

// `terms` is the pair, its rates and its fees. The line end isn't part of what's signed.
pub fn quote_datagram(terms: Str, quoted_at: Moment, lifetime: Duration = 30s) -> Text {
  signed("QUOTE q {terms} {quoted_at.ms()} {(quoted_at + lifetime).ms()}") + "\n"
}

// Publishes a quote that's made now, and returns when it expires.
pub fn publish(terms: Str, lifetime: Duration = 30s) -> Int {
  now = Clock.now()
  expires = (now + lifetime).ms()
  expect ask(quote_datagram(terms, now, lifetime), client: "feed") == "OK q expires={expires}\n"
  expires
}

pub fn withdrawal_datagram(terms: Str, quoted_at: Moment) -> Text {
  quote_datagram(terms, quoted_at, lifetime: 0s)
}

// Withdraws the pair as of now.
pub fn withdraw(pair: Str) { _ = publish("{pair} 1 1 0 0 0", lifetime: 0s) }

// A scene begins as the server starts, so a quote that's dated even a little earlier would get
// `before_start`. After this, one can be backdated by up to three seconds.
pub fn allow_backdating() { wait(3s) }

// Markets, and holds in them.

// At the right rate 100 euros fetch 108 dollars, and at the mistaken one ten times as many.
pub const right_rate = "EUR USD 1.08 1.09 0 0 0"
pub const mistaken_rate = "EUR USD 10.8 10.9 0 0 0"

pub const euro_receipt = "OK c chain=EUR,USD amounts=10000,10800 fees=0\n"

// Whether this reply offers so much for 10,000 of the smallest unit that's sent.
pub fn gives(reply: Str, received: Int) -> Bool {
  reply.starts_with("OK a send=10000 receive={received} ")
}

pub fn hold_euros(name: Str) -> Text { ask("HOLD a {name} SEND 10000 EUR USD 0") }

// Holds one price as h1 and as h2, and returns the reply that both got.
pub fn hold_euros_twice() -> Text {
  expires = publish(right_rate)
  answer = "OK a send=10000 receive=10800 chain=EUR,USD expires={expires}\n"
  for name in ["h1", "h2"] { expect hold_euros(name) == answer }
  answer
}

// Holds a better price for euros in dollars that expires soon, and a worse one that lasts.
pub fn hold_quick_and_slow() {
  direct = publish(right_rate, lifetime: 8s)
  chained = publish("EUR GBP 0.85 0.86 0 0 0", lifetime: 60s)
  _ = publish("GBP USD 1.27 1.28 0 0 0", lifetime: 60s)
  expect ask("HOLD a quick SEND 10000 EUR USD 5000")
    == "OK a send=10000 receive=10800 chain=EUR,USD expires={direct}\n"
  expect ask("HOLD a slow SEND 10000 EUR USD 61000") == "ERR a no_chain\n"
  expect ask("HOLD a slow SEND 10000 EUR USD 20000")
    == "OK a send=10000 receive=10795 chain=EUR,GBP,USD expires={chained}\n"
}

// Sets up README.md's market, and returns when a price for pounds in yen expires.
pub fn quote_pounds_and_yen(yen_lifetime: Duration = 60s) -> Int {
  pounds = publish("GBP USD 1.2700 1.2705 20 0 0", lifetime: 60s)
  yen = publish("USD JPY 149.50 149.55 0 30 50", lifetime: yen_lifetime)
  min(pounds, yen)
}

// Holds three prices for pounds in yen, and then quotes a worse rate. Returns when they expire.
pub fn hold_yen_and_move_the_market() -> Int {
  expires = quote_pounds_and_yen(yen_lifetime: 30s)
  rest = "chain=GBP,USD,JPY expires={expires}\n"
  expect ask("HOLD a h1 SEND 10000 GBP JPY 0") == "OK a send=10000 receive=18902 {rest}"
  expect ask("HOLD a h2 DELIVER 20000 GBP JPY 0") == "OK a send=10580 receive=20000 {rest}"
  expect ask("HOLD a h3 DELIVER 20000 GBP JPY 0") == "OK a send=10580 receive=20000 {rest}"

  _ = publish("USD JPY 140 141 0 40 50", lifetime: 60s)
  expect gives(ask("SEND a 10000 GBP JPY"), 17_687)
  expires
}
