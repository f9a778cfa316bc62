// Tries the built server on real sockets, with about as many currencies as the world has and a
// quote for every pair of them, and then restarts it and gives it as many holds and refused quotes
// as it remembers. The runner gives the program's path in PROGRAM and a free port in PORT.
import codec
import exec
import io
import net
import settings
import sha256
import tasks
import unix

const currency_count = 180
const max_holds = 100_000
const max_refused = 100_000
const max_step = 1_000_000_000
const feed_key = "a key for this script only"

// AAA, AAB and so on.
fn code(index: Int) -> Text { "A{Char(u8(65 + index / 26))}{Char(u8(65 + index % 26))}" }

fn connect(port: net.Port) -> net.Socket {
  :ok(socket) = Udp.connect("127.0.0.1", port) else panic("there's no socket")
  socket
}

fn ask(socket: net.Socket, request: Str) -> Text {
  if Udp.write(socket, request) is not :sent { panic("a request wasn't sent") }
  var reply = List<u8>()
  :ok(_, _) = tasks.limit_waits(20s, () => Udp.receive(socket, edit reply, 1200))
    else panic("there was no reply")
  reply.utf8_lossy()
}

fn check(socket: net.Socket, request: Str, expected: Str) {
  reply = ask(socket, request)
  if reply != expected { panic("{request} got {reply}") }
}

fn quote_datagram(terms: Str, quoted_at: Moment, lifetime: Duration = 1h) -> Text {
  message = "QUOTE q {terms} 0 0 0 {quoted_at.ms()} {(quoted_at + lifetime).ms()}"
  "{message} {codec.hex(sha256.hmac(feed_key, message).to_send())}"
}

// Every exchange loses half, apart from those between neighbors in the list. Returns the expiry.
fn publish_every_pair(feed: net.Socket, now: Moment) -> Int {
  expires = (now + 1h).ms()
  for base in 0..currency_count {
    for counter in base + 1..currency_count {
      rates = if counter == base + 1 { "1 1" } else { "0.5 2" }
      quote = quote_datagram("{code(base)} {code(counter)} {rates}", now)
      check(feed, quote, "OK q expires={expires}\n")
    }
  }

  expires
}

fn hold_name(index: Int) -> Text { "{index}".pad_end(64, '-') }

// Several clients at once make as many holds as there's room for, each with three quotes.
fn fill_with_holds(port: net.Port, quoted_at: Moment) {
  feed = connect(port)
  expires = (quoted_at + 1h).ms()
  for pair in ["AAA AAB", "AAB AAC", "AAC AAD"] {
    check(feed, quote_datagram("{pair} 1 1", quoted_at), "OK q expires={expires}\n")
  }

  began = Clock.monotonic()
  answer = "OK a send=100 receive=100 chain=AAA,AAB,AAC,AAD expires={expires}\n"
  _ = tasks.map_index(8, client => {
    socket = connect(port)
    for index in client..max_holds by 8 {
      check(socket, "HOLD a {hold_name(index)} SEND 100 AAA AAD 0", answer)
    }
  })

  Console.print("{max_holds} holds took {Clock.monotonic() - began}")
  check(feed, "HOLD a {hold_name(max_holds)} SEND 100 AAA AAD 0", "ERR a too_many_holds\n")
  check(feed, "SEND a 100 AAA AAD", answer)

  receipt = "OK a chain=AAA,AAB,AAC,AAD amounts=100,100,100,100 fees=0,0,0\n"
  check(feed, "ACCEPT a {hold_name(0)} 100 100", receipt)
  now = Clock.now()
  check(feed, quote_datagram("AAB AAC 1 1", now, lifetime: 0s), "OK q expires={now.ms()}\n")
  check(feed, "ACCEPT a {hold_name(0)} 100 100", receipt)
  check(feed, "ACCEPT a {hold_name(max_holds - 1)} 100 100", "ERR a withdrawn\n")
}

// A withdrawal from the future stays harmless until as many others have been refused as are
// remembered. Then a copy is taken for a new one.
fn fill_with_refusals(port: net.Port) {
  feed = connect(port)
  ahead = Clock.now() + 1h
  refusal = "ERR q dated_in_future\n"
  withdrawal = quote_datagram("AAA AAB 1 1", ahead, lifetime: 0s)
  check(feed, withdrawal, refusal)
  check(feed, "SEND a 100 AAA AAB", "ERR a no_chain\n")
  _ = tasks.sleep(2100ms)

  began = Clock.monotonic()
  _ = tasks.map_index(8, client => {
    socket = connect(port)
    for index in client + 1..max_refused by 8 {
      check(socket, quote_datagram("AAA AAB 2 2", ahead + index * 1ms).pad_end(1200), refusal)
    }
  })

  Console.print("{max_refused} refusals took {Clock.monotonic() - began}")
  now = Clock.now()
  expires = (now + 1h).ms()
  check(feed, quote_datagram("AAA AAB 1 1", now), "OK q expires={expires}\n")
  check(feed, withdrawal, refusal)
  check(feed, "SEND a 100 AAA AAB", "OK a send=100 receive=100 chain=AAA,AAB expires={expires}\n")

  check(feed, quote_datagram("AAA AAB 2 2", ahead), refusal)
  check(feed, withdrawal, refusal)
  check(feed, "SEND a 100 AAA AAB", "ERR a no_chain\n")
}

// Every currency is named. The last has the largest step, and the rest have 1.
fn payout_steps() -> Text {
  last = currency_count - 1
  List.filled_by(last, i => "{code(i)}=1,").join("") + "{code(last)}={max_step}"
}

// Returns once the server says that it's listening.
fn start_server(port: net.Port) -> exec.Child {
  program = Env.get("PROGRAM") else panic("PROGRAM isn't set")
  command = exec.any_program(program, [
    "--listen",
    "127.0.0.1:{port}",
    "--currencies",
    "list.json",
    "--max-age",
    "1h",
    "--payout-steps",
    payout_steps(),
  ])
  start = exec.Start {
    output: :pipe,
    error: :inherit,
    env: [exec.Variable { name: "FEED_KEY", value: feed_key }],
  }

  :started(server) = exec.start(command, start) else panic("the server didn't start")
  if Exec.stream(server, :output)?.next() is none { panic("the server didn't start") }
  server
}

fn main() {
  port = settings.port("PORT") else panic("PORT isn't set")
  io.save("list.json", "\{{List.filled_by(currency_count, i => "\"{code(i)}\": 2").join(",")}}")
  server = start_server(port)
  quoted_at = Clock.now()
  expires = publish_every_pair(connect(port), quoted_at)

  // Several clients at once ask for the largest amounts, with the longest ids and datagrams.
  began = Clock.monotonic()
  _ = tasks.map_index(8, client => {
    socket = connect(port)
    id = "{client}".pad_end(64, '-')
    amount = 1_000_000_000_000_000_000 - client
    chain = List.filled_by(4, i => code(client + i)).join(",")
    expected = "OK {id} send={amount} receive={amount} chain={chain} expires={expires}\n"
    for verb in ["SEND", "DELIVER"] {
      request = "{verb} {id} {amount} {code(client)} {code(client + 3)}".pad_end(1200)
      for _ in 0..5 { check(socket, request, expected) }
    }
  })

  Console.print("80 prices took {Clock.monotonic() - began}")

  // The largest hold is accepted.
  customer = connect(port)
  most = 1_000_000_000_000_000_000
  check(
    customer,
    "HOLD a {hold_name(0)} DELIVER {most} AAA AAD 60000".pad_end(1200),
    "OK a send={most} receive={most} chain=AAA,AAB,AAC,AAD expires={expires}\n",
  )
  accept = "ACCEPT a {hold_name(0)} {most} {most}".pad_end(1200)
  check(
    customer,
    accept,
    "OK a chain=AAA,AAB,AAC,AAD amounts={most},{most},{most},{most} fees=0,0,0\n",
  )

  // With the largest step, the largest payout is a multiple, and one just below it loses a step.
  (from, to) = (code(currency_count - 2), code(currency_count - 1))
  rest = "chain={from},{to} expires={expires}\n"
  rounded = most - max_step
  check(customer, "DELIVER a {rounded + 1} {from} {to}", "OK a send={most} receive={most} {rest}")
  check(
    customer,
    "HOLD a cash SEND {most - 1} {from} {to} 0",
    "OK a send={most - 1} receive={rounded} {rest}",
  )
  check(
    customer,
    "ACCEPT a cash {most - 1} {rounded}",
    "OK a chain={from},{to} amounts={most - 1},{rounded} fees=0\n",
  )

  // The server has to stop when it's told to, even while requests arrive faster than it can answer.
  flooder = connect(port)
  stopped = tasks.cancel_when(
    () => {
      _ = tasks.sleep(200ms)
      exec.stop(server, :term, 10s)
    },
    () => while tasks.sleep(1ms) is :woke {
      for _ in 0..10 { _ = Udp.write(flooder, "DELIVER a 100000 AAA AAD") }
    },
  )

  // On Windows, :term is a kill.
  if stopped is not :exited(0) and Process.system() is not :windows {
    panic("the server didn't stop cleanly")
  }

  // After a restart an old datagram is refused, and a quote that's dated at once is taken.
  restarted = start_server(port)
  now = Clock.now()
  feed = connect(port)
  check(feed, quote_datagram("AAA AAB 1 1", quoted_at), "ERR q before_start\n")
  check(feed, "SEND a 100 AAA AAB", "ERR a no_chain\n")
  check(feed, quote_datagram("AAA AAB 1 1", now), "OK q expires={(now + 1h).ms()}\n")
  check(feed, accept, "ERR a unknown_hold\n")

  fill_with_holds(port, now)
  fill_with_refusals(port)
  _ = exec.stop(restarted, :term, 10s)
}
