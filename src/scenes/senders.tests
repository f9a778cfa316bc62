// What a public sender may do, and what a private one may.
import server/scenarios
import ../main { while_serving }
import ../protocol
import ./helpers { ask_from, quote_datagram, right_rate }

with scenarios

const public_addresses: List<Text> = ["8.8.8.8", "100.64.0.1", "::ffff:8.8.8.8", "2606:4700::1111"]

const private_addresses: List<Text> = [
  "127.0.0.1", "10.1.2.3", "169.254.1.2", "::ffff:192.168.0.9", "::1", "fd00::1",
]

const send = "SEND a 10000 EUR USD"
const hold = "HOLD a h1 SEND 10000 EUR USD 0"
const accept = "ACCEPT a h1 10000 10800"

// Listens where this address can reach it, and has a feed at a public address quote euros.
// `clients` gets the reply that gives their price.
fn while_euros_are_quoted(address: Str, clients: fn(Str)) {
  while_serving(host: if address.contains(":") { "::" } else { "127.0.0.1" }, () => {
    now = Clock.now()
    expires = (now + 30s).ms()
    expect ask_from("8.8.4.4", quote_datagram(right_rate, now)) == "OK q expires={expires}\n"
    clients("OK a send=10000 receive=10800 chain=EUR,USD expires={expires}\n")
  })
}

test "a private sender needs no padding, and can hold a price" {
  address = each(private_addresses)
  while_euros_are_quoted(address, price => {
    expect ask_from(address, send) == price
    expect ask_from(address, hold) == price
  })
}

test "a public sender never gets more bytes than it sent, so it has to pad its request" {
  address = each(public_addresses)
  while_euros_are_quoted(address, price => {
    expect ask_from(address, send.pad_end(200)) == price
    expect ask_from(address, send.pad_end(price.size)) == price
    expect ask_from(address, send.pad_end(price.size - 1)) == "ERR a unpadded\n"
    expect ask_from(address, send) == "ERR a unpadded\n"
    expect ask_from(address, "SEND a") == ""
  })
}

test "a public sender can neither make a hold nor accept one, however it pads its request" {
  address = each(public_addresses)
  size = each(0, 200, 1200)
  while_euros_are_quoted(address, price => {
    expect ask_from(address, hold.pad_end(size)) == "ERR a not_private\n"
    expect ask_from("127.0.0.1", accept.pad_end(size)) == "ERR a unknown_hold\n"

    expect ask_from("10.1.2.3", hold.pad_end(size)) == price
    expect ask_from(address, accept.pad_end(size)) == "ERR a not_private\n"
    expect ask_from("10.1.2.3", hold.pad_end(size)) == price
  })
}

test "a public sender is only told `not_private` if its request is as long as that reply" {
  address = each(public_addresses)
  while_euros_are_quoted(address, _ => {
    expect ask_from(address, "HOLD a".pad_end(18)) == "ERR a not_private\n"
    expect ask_from(address, "HOLD a".pad_end(17)) == "ERR a unpadded\n"
    expect ask_from(address, "HOLD a") == ""
  })
}

test "a 6to4 or NAT64 sender is public, whatever address is inside" {
  while_euros_are_quoted("::", price => {
    for address in ["2002:a00:1::1", "2002:7f00:1::1", "64:ff9b::a00:1", "64:ff9b:1::a00:1"] {
      expect ask_from(address, hold) == "ERR a not_private\n"
      expect ask_from(address, accept) == "ERR a not_private\n"
      expect ask_from(address, send) == "ERR a unpadded\n"
      expect ask_from(address, send.pad_end(200)) == price
    }

    for address in ["::ffff:10.0.0.1", "fd00::1", "::1"] { expect ask_from(address, hold) == price }
  })
}

test "a sender whose address isn't known is public" { expect not protocol.is_private(none) }
