// What counts as a request, and looking up a currency.
import server/scenarios
import ../main { with_server }
import ./helpers { ask }

with scenarios

test "a client can look up a currency's smallest unit" {
  with_server(() => {
    expect ask("CURRENCY a JPY") == "OK a places=0\n"
    expect ask("CURRENCY b KWD\r\n") == "OK b places=3\n"
    expect ask("CURRENCY c XXX") == "ERR c unknown_currency\n"
    expect ask("CURRENCY d") == "ERR d bad_request\n"
    expect ask("CURRENCY e USD EUR") == "ERR e bad_request\n"
  })
}

test "an id may be any 64 printable characters" {
  with_server(() => {
    id = "!".pad_end(64, '~')
    expect ask("CURRENCY {id} USD") == "OK {id} places=2\n"
  })
}

test "a request is refused with a reason even if its arguments aren't UTF-8" {
  with_server(() => {
    pound_sign = [u8(0xa3)]  // in Latin-1
    expect ask(concat(["SEND a ", pound_sign, "100 GBP USD"])) == "ERR a bad_amount\n"
    expect ask(concat(["CURRENCY b ", pound_sign])) == "ERR b unknown_currency\n"
  })
}

test "a datagram that isn't a request gets no reply" {
  with_server(() => {
    expect ask("ERR a bad_request\n") == ""
    expect ask("OK a places=0\n") == ""
    expect ask("CURRENCY") == ""
    expect ask("CURRENCY {"a".repeat(65)} USD") == ""
    expect ask("CURRENCY é USD") == ""
    expect ask("CURRENCY {Char(u8(0x1b))} USD") == ""
    expect ask("CURRENCY {Char(u8(0x7f))} USD") == ""
    expect ask("SENDING a 100 EUR USD") == ""
    expect ask([0xff, 0, 1]) == ""
    expect ask("CURRENCY a USD".pad_end(1201)) == ""
    expect ask("CURRENCY a USD".pad_end(1200)) == "OK a places=2\n"
  })
}
