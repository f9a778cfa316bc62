// Starting and stopping the server, its settings, and its loop. The tests in scenes/ cover what it
// answers, with a file for each subject. All of them use a simulated network and clock.
import system
import tasks
import server/scenarios { checkpoint, kill, run_command, send_sigterm, start, start_command, wait }
import ./samples { signed, test_feed_key, test_key }
import ./scenes/helpers { ask, ask_from, next_reply, publish }

with scenarios

const currency_list = `{"USD": 2, "EUR": 2, "GBP": 2, "JPY": 0, "KWD": 3, "CHF": 2}`

const usual_settings: List<Text> = [
  "--listen",
  "127.0.0.1:8090",
  "--currencies",
  "currencies.json",
  "FEED_KEY={test_key}",
]

// Runs a scene against the real main.
pub fn with_server(flags: [Text] = [], scenario: fn()) {
  scenarios.run(
    main,
    settings: usual_settings + flags,
    files: [("currencies.json", currency_list)],
    scenario,
  )
}

// Runs `serve` without a scene, whose clients are all on the loopback address and whose sockets
// never fail.
pub fn while_serving(host: net.Host = "127.0.0.1", clients: fn()) {
  currencies = Currencies(Map.of_pairs([("EUR", 2), ("USD", 2), ("JPY", 0)]))
  service = Service(currencies, test_feed_key(), 60s, started: Clock.monotonic(), max_holds: 10)
  socket = net.listen_udp(host, 8090)
  tasks.cancel_when(clients, () => { expect serve(socket, service) })
}

// Returns the exit code of a server that's expected not to start.
fn exit_code(list: Str = currency_list, key: Str = test_key, flags: Str = "") -> Int {
  var code = 0
  scenarios.run(
    main,
    autostart: false,
    settings: ["FEED_KEY={key}"],
    files: [("list.json", list)],
    () => {
      code = run_command("--listen 127.0.0.1:8090 --currencies list.json {flags}").exit_code
    },
  )
  code
}

// The key.

test "a missing or short key stops the server from starting" {
  expect exit_code(key: each("", "fifteen letters")) == 2
}

test "a key that isn't text needs 16 bytes too" {
  expect exit_code(key: system.decode_file_name(List.filled(each(4, 15), u8(0xff)))) == 2
}

test "a key is the bytes that the operator gave, even if they aren't text" {
  key = List.filled_by(16, i => u8(0xf0 + i))
  with_server(flags: ["FEED_KEY={system.decode_file_name(key)}"], () => {
    now = Clock.now().ms()
    expect ask(signed("QUOTE q EUR USD 1 1 0 0 0 {now} {now}", key)) == "OK q expires={now}\n"
  })
}

test "the key is never printed or logged" {
  with_server(() => {
    since = checkpoint()
    kill()
    start([])
    _ = publish("EUR USD 1 1 0 0 0")
    expect ask("QUOTE q unsigned") == "ERR q bad_signature\n"
    send_sigterm()
    expect since.output() == "listening on 127.0.0.1:8090\n"
    expect not since.was_logged(test_key)
  })
}

// The other settings.

test "a maximum age of nothing stops the server from starting" {
  expect exit_code(flags: "--max-age 0s") == 2
}

test "a limit of no holds stops the server from starting" {
  expect exit_code(flags: "--max-holds {each("0", "-1", "many")}") == 2
}

test "a bad list of currencies stops the server from starting" {
  list = each(`{"usd": 2}`, `{"USD": 10}`, `{"USD": -1}`, `{"USD": 2, "USD": 3}`, "[")
  expect exit_code(list) == 2
}

test "a bad list of steps stops the server from starting, with a message that names the setting" {
  steps = each(
    "",
    "CHF",
    "CHF=0",
    "CHF=0.05",
    "CHF=1000000001",
    "CHF=5,",
    "CHF=5,CHF=5",
    "XXX=5",
    "USD=1,USD=1",
    "chf=5",
    "=5",
    "CHF=",
    "CHF=-5",
    "CHF=+5",
    "CHF=5=5",
    "CHF=1_000",
    ",CHF=5",
    "CHF=5, JPY=10",
    "CHF=99999999999999999999",
  )

  // The port is taken, so a server that gets as far as listening exits with 1.
  with_server(() => {
    command = "--listen 127.0.0.1:8090 --currencies currencies.json --payout-steps"
    refused = run_command("{command} '{steps}'")
    expect refused.exit_code == 2 and refused.stderr.contains("--payout-steps")
    expect run_command("{command} 'CHF=5'").exit_code == 1
  })
}

test "a setting that's given twice stops the server from starting, with a message that names it" {
  (setting, flags) = each(
    ("--payout-steps", "--payout-steps 'CHF=5' --payout-steps 'JPY=10'"),
    ("--payout-steps", "--payout-steps 'CHF=5' --payout-steps 'CHF=5'"),
    ("--max-age", "--max-age 30s --max-age 60s"),
    ("--max-holds", "--max-holds=1 --max-age 30s --max-holds 2"),
    ("--listen", "--listen 127.0.0.1:8090"),
    ("--currencies", "--currencies currencies.json"),
  )

  // The port is taken, so a server that gets as far as listening exits with 1.
  with_server(flags: ["--payout-steps=CHF=5,JPY=10"], () => {
    refused = run_command("--listen 127.0.0.1:8090 --currencies currencies.json {flags}")
    expect refused.exit_code == 2 and refused.stderr.contains("{setting} was given twice")
    expect ask("CURRENCY a CHF") == "OK a places=2 step=5\n"
  })
}

// The loop.

test "each request gets one reply, even after a datagram that got none" {
  while_serving(() => {
    :ok(socket) = Udp.connect("127.0.0.1", 8090) else panic("there's no socket")
    for datagram in ["CURRENCY", "CURRENCY a USD", "CURRENCY b JPY"] {
      expect Udp.write(socket, datagram) is :sent
    }

    expect next_reply(socket) == "OK a places=2\n"
    expect next_reply(socket) == "OK b places=0\n"
    expect next_reply(socket) is none
  })
}

test "the server carries on after a reply that can't be sent, or a passing error" {
  Udp.receive.answer_next(each(:refused, :timed_out))
  Udp.reply.answer_next(each(:refused, :timed_out))
  while_serving(() => {
    _ = tasks.sleep(1ms)  // This lets the server be the first to receive.
    expect ask_from("10.1.2.3", "CURRENCY a USD") == ""
    expect ask_from("10.1.2.3", "CURRENCY a USD") == "OK a places=2\n"
  })
}

// Stopping.

test "the server stops cleanly when it's told to" {
  with_server(() => {
    since = checkpoint()
    send_sigterm()
    expect since.exit_codes() == [0] and checkpoint().at - since.at < 1000
  })
}

test "the exit code is 0 after SIGINT" {
  with_server(() => {
    send_sigterm()  // This frees the port for a server that the test can signal.
    server = start_command("--listen 127.0.0.1:8090 --currencies currencies.json")
    wait(1s)  // It needs time to start.
    expect ask("CURRENCY a USD") == "OK a places=2\n"
    server.signal(:int)
    expect server.wait_for_exit(1s) == 0
  })
}

test "the exit code is 1 if the socket fails" {
  Udp.receive.answer_next(:closed)
  expect exit_code() == 1
}

test "the exit code is 1 if the port is taken" {
  with_server(() => {
    expect run_command("--listen 127.0.0.1:8090 --currencies currencies.json").exit_code == 1
  })
}
