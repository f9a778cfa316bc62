// The service by itself, on odd and extreme input. model/ compares its replies with a slow model.
import ./samples { signed, test_feed_key }

fn new_service() -> Service {
  places: Map<Text, currency.Places> =
    Map.of_pairs([("USD", 2), ("EUR", 2), ("JPY", 0), ("KWD", 3), ("BTC", 8), ("SOL", 9)])
  Service(Currencies(places), test_feed_key(), 20s, started: Clock.monotonic(), max_holds: 4)
}

// The reply to a private sender, this long after the service started.
pub fn ask(edit service: Service, datagram: [u8], wall_ms: Int, elapsed_ms: Int = 0) -> Text {
  now = Now { wall: Moment.from_ms(wall_ms), steady: Clock.monotonic() + elapsed_ms * 1ms }
  service.respond(datagram, now, is_private: true) else panic("a request gets a reply")
}

test "any words get a reply with their id, and leave the quotes alone" (
  verb: protocol.Verb,
  words: List<Text>,
) {
  var service = new_service()
  reply = ask(edit service, "{verb.word} a {words.join(" ")}", 0)
  expect reply.starts_with("OK a ") or reply.starts_with("ERR a ")
  expect service.book.legs.is_empty()
}

test "any bytes after a verb and an id get a reply, and leave the quotes alone" (
  verb: protocol.Verb,
  arguments: List<u8>,
) {
  var service = new_service()
  reply = ask(edit service, concat(["{verb.word} a ", arguments]), 0)
  expect reply.starts_with("OK a ") or reply.starts_with("ERR a ")
  expect service.book.legs.is_empty()
}

test "200 bytes are enough padding for the longest reply" {
  var service = new_service()
  last_ms = 576_460_752_000_000  // This is near the end of the clock's range.
  for pair in ["USD EUR 1 1", "EUR JPY 100 100", "JPY KWD 0.001 0.001"] {
    _ = ask(edit service, signed("QUOTE q {pair} 0 0 0 {last_ms} {last_ms + 1}"), last_ms)
  }

  id = "a".repeat(64)
  amount = 10.pow(18)
  reply = ask(edit service, "SEND {id} {amount} USD KWD", last_ms)
  expect reply
    == "OK {id} send={amount} receive={amount} chain=USD,EUR,JPY,KWD expires={last_ms + 1}\n"
  expect reply.size <= 200
}
