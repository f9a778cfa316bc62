// What a public sender may do, and what a private one may.
import server/scenarios
import ../main { while_serving }
import ./helpers { ask_from, gives, quote_datagram, right_rate }

with scenarios

test "a public sender never gets more bytes than it sent, and a private one does" {
  while_serving(() => {
    now = Clock.now()
    expires = (now + 30s).ms()
    expect ask_from("8.8.4.4", quote_datagram("EUR USD 1 1 0 0 0", now))
      == "OK q expires={expires}\n"

    request = "SEND a 100 EUR USD"
    answer = "OK a send=100 receive=100 chain=EUR,USD expires={expires}\n"
    expect ask_from("10.1.2.3", request) == answer
    for address in ["8.8.8.8", "100.64.0.1"] {
      expect ask_from(address, request.pad_end(answer.size)) == answer
      expect ask_from(address, request.pad_end(answer.size - 1)) == "ERR a unpadded\n"
      expect ask_from(address, "SEND a") == ""
    }
  })
}

test "a public sender can neither make a hold nor accept one" {
  while_serving(() => {
    expect ask_from("8.8.4.4", quote_datagram(right_rate, Clock.now())).starts_with("OK q ")
    size = each(0, 200, 1200)
    hold = "HOLD a h1 SEND 10000 EUR USD 0".pad_end(size)
    accept = "ACCEPT a h1 10000 10800".pad_end(size)
    expect ask_from("8.8.8.8", hold) == "ERR a not_private\n"
    expect ask_from("127.0.0.1", accept) == "ERR a unknown_hold\n"

    expect ask_from("10.1.2.3", hold).starts_with("OK a ")
    expect ask_from("8.8.8.8", accept) == "ERR a not_private\n"
    expect ask_from("10.1.2.3", hold).starts_with("OK a ")
  })
}

test "a 6to4 or NAT64 sender is public, whatever address is inside" {
  while_serving(host: "::", () => {
    expect ask_from("8.8.4.4", quote_datagram(right_rate, Clock.now(), 60s)).starts_with("OK q ")
    hold = "HOLD a h1 SEND 10000 EUR USD 0"
    for address in ["2002:a00:1::1", "2002:7f00:1::1", "64:ff9b::a00:1", "64:ff9b:1::a00:1"] {
      expect ask_from(address, hold) == "ERR a not_private\n"
      expect ask_from(address, "ACCEPT a h1 10000 10800") == "ERR a not_private\n"
      expect ask_from(address, "SEND a 10000 EUR USD") == "ERR a unpadded\n"
      expect gives(ask_from(address, "SEND a 10000 EUR USD".pad_end(200)), 10_800)
    }

    for address in ["::ffff:10.0.0.1", "fd00::1", "::1"] {
      expect gives(ask_from(address, hold), 10_800)
    }
  })
}
