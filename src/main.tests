// These tests run the real main on a simulated network and clock.
import server/scenarios { checkpoint, run_command, send_sigterm, udp_connect_to, write_bytes }

with scenarios

fn with_server(scenario: fn()) {
  scenarios.run(
    main,
    settings: ["--listen", "127.0.0.1:8090", "--currencies", "currencies.json"],
    files: [("currencies.json", `{"USD": 2, "EUR": 2, "GBP": 2, "JPY": 0, "KWD": 3}`)],
    scenario,
  )
}

// Sends one datagram and returns the reply, which is empty if there's none.
fn ask(datagram: [u8], client: Str = "client") -> Text {
  udp_connect_to(client, 8090)
  write_bytes(client, datagram, 100ms).bytes().utf8_lossy()
}

test "a client can look up a currency's smallest unit" {
  with_server(() => {
    expect ask("CURRENCY a JPY") == "OK a places=0\n"
    expect ask("CURRENCY b KWD\r\n") == "OK b places=3\n"
    expect ask("CURRENCY c XXX") == "ERR c unknown_currency\n"
    expect ask("CURRENCY d") == "ERR d bad_request\n"
  })
}

test "a datagram that isn't a request gets no reply" {
  with_server(() => {
    expect ask("ERR a bad_request\n") == ""
    expect ask("OK a places=0\n") == ""
    expect ask("CURRENCY") == ""
    expect ask("CURRENCY {"a".repeat(65)} USD") == ""
    expect ask("CURRENCY é USD") == ""
    expect ask([0xff, 0, 1]) == ""
    expect ask("CURRENCY a USD".pad_end(1201)) == ""
    expect ask("CURRENCY a USD".pad_end(1200)) == "OK a places=2\n"
  })
}

test "a bad list of currencies stops the server from starting" {
  list = each(`{"usd": 2}`, `{"USD": 10}`, `{"USD": -1}`, `{"USD": 2, "USD": 3}`, "[")
  scenarios.run(main, autostart: false, files: [("list.json", list)], () => {
    expect run_command("--listen 127.0.0.1:8090 --currencies list.json").exit_code == 2
  })
}

test "the server stops cleanly when it's told to" {
  with_server(() => {
    since = checkpoint()
    send_sigterm()
    expect since.exit_codes() == [0] and checkpoint().at - since.at < 1000
  })
}
