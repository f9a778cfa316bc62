// Turns each datagram into its reply. Nothing here waits, or touches the network or the clock.
import ./book { Book, MaxAge }
import ./currency { Currencies }
import ./expiry { Now }
import ./feed { FeedKey }
import ./exchange { Amount }
import ./pricing { Goal }
import ./protocol { Refusal, Request }

pub type Service { currencies: Currencies, feed_key: FeedKey, pub readonly book: Book }
  claim every method { @book.follows(old @book) }

pub fn Service.new(
  take currencies: Currencies,
  take feed_key: FeedKey,
  max_age: MaxAge,
) -> Service {
  claim result.book.max_age == max_age

  Service { currencies, feed_key, book: Book(max_age) }
}

// Returns none if the datagram isn't a request, or if not even a refusal fits in `max_size`.
pub fn Service.respond(edit self, datagram: [u8], now: Now, max_size: Int) -> Text? {
  claim if result is some(reply) { reply.size <= max_size }

  // Only a datagram that the feed signed can change a quote.
  claim (old @feed_key).has_signed(datagram) or identical(self, old self)
  claim @feed_key == old @feed_key

  request = try protocol.parse_request(datagram)
  var reply = protocol.ok_reply(request.id, @run(request, datagram, now)) catch refusal {
    protocol.error_reply(request.id, refusal)
  }

  if reply.size > max_size { reply = protocol.error_reply(request.id, :unpadded) }
  if reply.size > max_size { none } else { reply }
}

// Returns the fields of the reply.
fn Service.run(edit self, request: Request, datagram: [u8], now: Now) -> Text fails Refusal {
  match request.verb {
    :currency => @describe_currency(request.arguments)
    :quote => @publish(request.arguments, datagram, now)
    :send => @price(request.arguments, now, amount => :send(amount))
    :deliver => @price(request.arguments, now, amount => :deliver(amount))
  }
}

fn Service.describe_currency(self, arguments: [Str]) -> Text fails Refusal {
  [name] = arguments else fail :bad_request
  "places={protocol.parse_currency(name, @currencies).places}"
}

fn Service.publish(edit self, arguments: [Str], datagram: [u8], now: Now) -> Text fails Refusal {
  if not @feed_key.has_signed(datagram) { fail :bad_signature }
  quote = protocol.parse_quote(arguments, @currencies)
  expires_at = @book.publish(quote, now) catch rejection {
    match rejection {
      :dated_in_future => fail :dated_in_future
      :superseded => fail :superseded
    }
  }

  "expires={expires_at.ms()}"
}

fn Service.price(self, arguments: [Str], now: Now, goal: fn(Amount) -> Goal) -> Text fails Refusal {
  order = protocol.parse_order(arguments, @currencies, goal)
  offer = pricing.best_offer(@book, order, now) catch reason {
    match reason {
      :no_chain => fail :no_chain
      :unconvertible_amount => fail :unconvertible_amount
    }
  }

  protocol.offer_fields(order, offer)
}
