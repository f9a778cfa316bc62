// Tries the built server on real sockets, with about as many currencies as the world has and a
// quote for every pair of them, and then restarts it and gives it as many holds and refused quotes
// as it remembers. The runner gives the program's path in PROGRAM and a free port in PORT.
import codec
import exec
import io
import net
import settings
import sha256
import tasks
import unix

const currency_count = 180
const max_holds = 100_000
const max_refused = 100_000
const max_amount = 1_000_000_000_000_000_000
const max_step = 1_000_000_000
const feed_key = "a key for this script only"

fn main() {
  port = settings.port("PORT") else panic("PORT isn't set")
  io.save("list.json", "\{{List.filled_by(currency_count, i => "\"{code(i)}\": 2").join(",")}}")

  // These four use the market that's published here.
  server = start_server(port)
  quoted_at = Clock.now()
  publish_every_pair(port, quoted_at)
  ask_for_the_largest_prices(port, quoted_at)
  accept_the_largest_hold(port, quoted_at)
  round_to_the_largest_step(port, quoted_at)
  stop_during_a_flood(server, port)

  // These three each publish the quotes that they need.
  restarted = start_server(port)
  check_that_the_first_run_is_forgotten(port, quoted_at)
  fill_with_holds(port)
  fill_with_refusals(port)
  _ = exec.stop(restarted, :term, 10s)
}

// Every exchange loses half, apart from those between neighbors in the list.
fn publish_every_pair(port: net.Port, quoted_at: Moment) {
  feed = connect(port)
  for base in 0..currency_count {
    for counter in base + 1..currency_count {
      rates = if counter == base + 1 { "1 1" } else { "0.5 2" }
      publish(feed, "{code(base)} {code(counter)} {rates}", quoted_at)
    }
  }
}

// Several clients at once ask for the largest amounts, with the longest ids and datagrams.
fn ask_for_the_largest_prices(port: net.Port, quoted_at: Moment) {
  began = Clock.monotonic()
  _ = tasks.map_index(8, client => {
    socket = connect(port)
    id = "{client}".pad_end(64, '-')
    amount = max_amount - client
    chain = List.filled_by(4, i => code(client + i)).join(",")
    expected = price(amount, amount, chain, quoted_at, id)
    for verb in ["SEND", "DELIVER"] {
      request = "{verb} {id} {amount} {code(client)} {code(client + 3)}".pad_end(1200)
      for _ in 0..5 { check(socket, request, expected) }
    }
  })

  Console.print("80 prices took {Clock.monotonic() - began}")
}

fn accept_the_largest_hold(port: net.Port, quoted_at: Moment) {
  customer = connect(port)
  hold = "HOLD a {hold_name(0)} DELIVER {max_amount} AAA AAD 60000".pad_end(1200)
  check(customer, hold, price(max_amount, max_amount, "AAA,AAB,AAC,AAD", quoted_at))
  amounts = List.filled(4, "{max_amount}").join(",")
  check(customer, largest_acceptance(), "OK a chain=AAA,AAB,AAC,AAD amounts={amounts} fees=0,0,0\n")
}

fn largest_acceptance() -> Text {
  "ACCEPT a {hold_name(0)} {max_amount} {max_amount}".pad_end(1200)
}

// The largest payout is a multiple of the largest step, and one just below it loses a whole step.
fn round_to_the_largest_step(port: net.Port, quoted_at: Moment) {
  customer = connect(port)
  (from, to) = (code(currency_count - 2), code(currency_count - 1))
  chain = "{from},{to}"
  (sent, rounded) = (max_amount - 1, max_amount - max_step)
  check(
    customer,
    "DELIVER a {rounded + 1} {from} {to}",
    price(max_amount, max_amount, chain, quoted_at),
  )
  check(customer, "HOLD a cash SEND {sent} {from} {to} 0", price(sent, rounded, chain, quoted_at))
  check(
    customer,
    "ACCEPT a cash {sent} {rounded}",
    "OK a chain={chain} amounts={sent},{rounded} fees=0\n",
  )
}

// The server has to stop when it's told to, even while requests arrive faster than it can answer.
fn stop_during_a_flood(server: exec.Child, port: net.Port) {
  flooder = connect(port)
  stopped = tasks.cancel_when(
    () => {
      _ = tasks.sleep(200ms)
      exec.stop(server, :term, 10s)
    },
    () => while tasks.sleep(1ms) is :woke {
      for _ in 0..10 { _ = Udp.write(flooder, "DELIVER a 100000 AAA AAD") }
    },
  )

  // On Windows, :term is a kill.
  if stopped is not :exited(0) and Process.system() is not :windows {
    panic("the server didn't stop cleanly")
  }
}

// After a restart an old datagram is refused, and a quote that's dated at once is taken. The hold
// that `accept_the_largest_hold` made is gone.
fn check_that_the_first_run_is_forgotten(port: net.Port, first_quoted_at: Moment) {
  now = Clock.now()
  feed = connect(port)
  check(feed, quote_datagram("AAA AAB 1 1", first_quoted_at), "ERR q before_start\n")
  check(feed, "SEND a 100 AAA AAB", "ERR a no_chain\n")
  publish(feed, "AAA AAB 1 1", now)
  check(feed, largest_acceptance(), "ERR a unknown_hold\n")
}

// Several clients at once make as many holds as there's room for, each with three quotes.
fn fill_with_holds(port: net.Port) {
  feed = connect(port)
  quoted_at = Clock.now()
  for pair in ["AAA AAB", "AAB AAC", "AAC AAD"] { publish(feed, "{pair} 1 1", quoted_at) }

  began = Clock.monotonic()
  answer = price(100, 100, "AAA,AAB,AAC,AAD", quoted_at)
  _ = tasks.map_index(8, client => {
    socket = connect(port)
    for index in client..max_holds by 8 {
      check(socket, "HOLD a {hold_name(index)} SEND 100 AAA AAD 0", answer)
    }
  })

  Console.print("{max_holds} holds took {Clock.monotonic() - began}")
  check(feed, "HOLD a {hold_name(max_holds)} SEND 100 AAA AAD 0", "ERR a too_many_holds\n")
  check(feed, "SEND a 100 AAA AAD", answer)

  receipt = "OK a chain=AAA,AAB,AAC,AAD amounts=100,100,100,100 fees=0,0,0\n"
  check(feed, "ACCEPT a {hold_name(0)} 100 100", receipt)
  now = Clock.now()
  check(feed, withdrawal_datagram("AAB AAC", now), "OK q expires={now.ms()}\n")
  check(feed, "ACCEPT a {hold_name(0)} 100 100", receipt)
  check(feed, "ACCEPT a {hold_name(max_holds - 1)} 100 100", "ERR a withdrawn\n")
}

// A withdrawal from the future stays harmless until as many others have been refused as are
// remembered. Then a copy is taken for a new one.
fn fill_with_refusals(port: net.Port) {
  feed = connect(port)
  ahead = Clock.now() + 1h
  refusal = "ERR q dated_in_future\n"
  withdrawal = withdrawal_datagram("AAA AAB", ahead)

  // When it first arrives, the withdrawal takes away a price, and shuts its pair for two seconds.
  quoted_at = Clock.now()
  publish(feed, "AAA AAB 1 1", quoted_at)
  check(feed, "SEND a 100 AAA AAB", price(100, 100, "AAA,AAB", quoted_at))
  check(feed, withdrawal, refusal)
  check(feed, "SEND a 100 AAA AAB", "ERR a no_chain\n")
  _ = tasks.sleep(2100ms)

  began = Clock.monotonic()
  _ = tasks.map_index(8, client => {
    socket = connect(port)
    for index in client + 1..max_refused by 8 {
      check(socket, quote_datagram("AAA AAB 2 2", ahead + index * 1ms).pad_end(1200), refusal)
    }
  })

  Console.print("{max_refused} refusals took {Clock.monotonic() - began}")
  now = Clock.now()
  publish(feed, "AAA AAB 1 1", now)
  check(feed, withdrawal, refusal)
  check(feed, "SEND a 100 AAA AAB", price(100, 100, "AAA,AAB", now))

  // One more refusal makes the server forget the withdrawal.
  check(feed, quote_datagram("AAA AAB 2 2", ahead), refusal)
  check(feed, withdrawal, refusal)
  check(feed, "SEND a 100 AAA AAB", "ERR a no_chain\n")
}

// The rest are helpers.

// Returns once the server says that it's listening.
fn start_server(port: net.Port) -> exec.Child {
  program = Env.get("PROGRAM") else panic("PROGRAM isn't set")
  command = exec.any_program(program, [
    "--listen",
    "127.0.0.1:{port}",
    "--currencies",
    "list.json",
    "--max-age",
    "1h",
    "--payout-steps",
    payout_steps(),
  ])
  start = exec.Start {
    output: :pipe,
    error: :inherit,
    env: [exec.Variable { name: "FEED_KEY", value: feed_key }],
  }

  :started(server) = exec.start(command, start) else panic("the server didn't start")
  if Exec.stream(server, :output)?.next() is none { panic("the server didn't start") }
  server
}

// Every currency is named. The last has the largest step, and the rest have 1.
fn payout_steps() -> Text {
  last = currency_count - 1
  List.filled_by(last, i => "{code(i)}=1,").join("") + "{code(last)}={max_step}"
}

// AAA, AAB and so on.
fn code(index: Int) -> Text { "A{Char(u8(65 + index / 26))}{Char(u8(65 + index % 26))}" }

fn hold_name(index: Int) -> Text { "{index}".pad_end(64, '-') }

fn connect(port: net.Port) -> net.Socket {
  :ok(socket) = Udp.connect("127.0.0.1", port) else panic("there's no socket")
  socket
}

fn ask(socket: net.Socket, request: Str) -> Text {
  if Udp.write(socket, request) is not :sent { panic("a request wasn't sent") }
  var reply = List<u8>()
  :ok(_, _) = tasks.limit_waits(20s, () => Udp.receive(socket, edit reply, 1200))
    else panic("there was no reply")
  reply.utf8_lossy()
}

fn check(socket: net.Socket, request: Str, expected: Str) {
  reply = ask(socket, request)
  if reply != expected { panic("{request} got {reply}") }
}

fn quote_datagram(terms: Str, quoted_at: Moment, lifetime: Duration = 1h) -> Text {
  message = "QUOTE q {terms} 0 0 0 {quoted_at.ms()} {(quoted_at + lifetime).ms()}"
  "{message} {codec.hex(sha256.hmac(feed_key, message).to_send())}"
}

fn withdrawal_datagram(pair: Str, quoted_at: Moment) -> Text {
  quote_datagram("{pair} 1 1", quoted_at, lifetime: 0s)
}

// Publishes a quote that lasts for an hour.
fn publish(feed: net.Socket, terms: Str, quoted_at: Moment) {
  check(feed, quote_datagram(terms, quoted_at), "OK q expires={(quoted_at + 1h).ms()}\n")
}

// The reply that gives a price from quotes that were published with this date.
fn price(sent: Int, received: Int, chain: Str, quoted_at: Moment, id: Str = "a") -> Text {
  "OK {id} send={sent} receive={received} chain={chain} expires={(quoted_at + 1h).ms()}\n"
}
