// Tries the built server on real sockets, with about as many currencies as the world has and a
// quote for every pair of them, and then restarts it. The runner gives the program's path in
// PROGRAM and a free port in PORT.
import codec
import exec
import io
import net
import settings
import sha256
import tasks
import unix

const currency_count = 180
const feed_key = "a key for this script only"

// AAA, AAB and so on.
fn code(index: Int) -> Text { "A{Char(u8(65 + index / 26))}{Char(u8(65 + index % 26))}" }

fn connect(port: net.Port) -> net.Socket {
  :ok(socket) = Udp.connect("127.0.0.1", port) else panic("there's no socket")
  socket
}

fn ask(socket: net.Socket, request: Str) -> Text {
  if Udp.write(socket, request) is not :sent { panic("a request wasn't sent") }
  var reply = List<u8>()
  :ok(_, _) = tasks.limit_waits(20s, () => Udp.receive(socket, edit reply, 1200))
    else panic("there was no reply")
  reply.utf8_lossy()
}

fn check(socket: net.Socket, request: Str, expected: Str) {
  reply = ask(socket, request)
  if reply != expected { panic("{request} got {reply}") }
}

fn quote_datagram(terms: Str, quoted_at: Moment) -> Text {
  message = "QUOTE q {terms} 0 0 0 {quoted_at.ms()} {(quoted_at + 1h).ms()}"
  "{message} {codec.hex(sha256.hmac(feed_key, message).to_send())}"
}

// Every exchange loses half, apart from those between neighbors in the list. Returns the expiry.
fn publish_every_pair(feed: net.Socket, now: Moment) -> Int {
  expires = (now + 1h).ms()
  for base in 0..currency_count {
    for counter in base + 1..currency_count {
      rates = if counter == base + 1 { "1 1" } else { "0.5 2" }
      quote = quote_datagram("{code(base)} {code(counter)} {rates}", now)
      check(feed, quote, "OK q expires={expires}\n")
    }
  }

  expires
}

// Returns once the server says that it's listening.
fn start_server(port: net.Port) -> exec.Child {
  program = Env.get("PROGRAM") else panic("PROGRAM isn't set")
  command = exec.any_program(program, [
    "--listen",
    "127.0.0.1:{port}",
    "--currencies",
    "list.json",
    "--max-age",
    "1h",
  ])
  start = exec.Start {
    output: :pipe,
    error: :inherit,
    env: [exec.Variable { name: "FEED_KEY", value: feed_key }],
  }

  :started(server) = exec.start(command, start) else panic("the server didn't start")
  if Exec.stream(server, :output)?.next() is none { panic("the server didn't start") }
  server
}

fn main() {
  port = settings.port("PORT") else panic("PORT isn't set")
  io.save("list.json", "\{{List.filled_by(currency_count, i => "\"{code(i)}\": 2").join(",")}}")
  server = start_server(port)
  quoted_at = Clock.now()
  expires = publish_every_pair(connect(port), quoted_at)

  // Several clients at once ask for the largest amounts, with the longest ids and datagrams.
  began = Clock.monotonic()
  _ = tasks.map_index(8, client => {
    socket = connect(port)
    id = "{client}".pad_end(64, '-')
    amount = 1_000_000_000_000_000_000 - client
    chain = List.filled_by(4, i => code(client + i)).join(",")
    expected = "OK {id} send={amount} receive={amount} chain={chain} expires={expires}\n"
    for verb in ["SEND", "DELIVER"] {
      request = "{verb} {id} {amount} {code(client)} {code(client + 3)}".pad_end(1200)
      for _ in 0..5 { check(socket, request, expected) }
    }
  })

  Console.print("80 prices took {Clock.monotonic() - began}")

  // The server has to stop when it's told to, even while requests arrive faster than it can answer.
  flooder = connect(port)
  stopped = tasks.cancel_when(
    () => {
      _ = tasks.sleep(200ms)
      exec.stop(server, :term, 10s)
    },
    () => while tasks.sleep(1ms) is :woke {
      for _ in 0..10 { _ = Udp.write(flooder, "DELIVER a 100000 AAA AAD") }
    },
  )

  // On Windows, :term is a kill.
  if stopped is not :exited(0) and Process.system() is not :windows {
    panic("the server didn't stop cleanly")
  }

  // After a restart an old datagram is refused, and a quote that's dated at once is taken.
  restarted = start_server(port)
  now = Clock.now()
  feed = connect(port)
  check(feed, quote_datagram("AAA AAB 1 1", quoted_at), "ERR q before_start\n")
  check(feed, "SEND a 100 AAA AAB", "ERR a no_chain\n")
  check(feed, quote_datagram("AAA AAB 1 1", now), "OK q expires={(now + 1h).ms()}\n")
  _ = exec.stop(restarted, :term, 10s)
}
