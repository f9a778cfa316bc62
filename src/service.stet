// Turns each datagram into its reply. Nothing here waits, or touches the network or the clock.
import ./book { Book, Leg, MaxAge, Rejection }
import ./currency { Currencies }
import ./expiry { Now }
import ./feed { FeedKey }
import ./exchange { Amount }
import ./holds { HoldRefusal, Holds, MaxHolds }
import ./pricing { Goal, NoOffer, Order }
import ./protocol { Refusal, Request }
import ./quote { Quote }

pub type Service {
  currencies: Currencies,
  feed_key: FeedKey,
  pub readonly book: Book,
  pub readonly holds: Holds,
}
  claim @holds.is_from(@book)
  claim @holds.has_steps_of(@currencies)
  claim every method { @book.follows(old @book) }

pub fn Service.new(
  take currencies: Currencies,
  take feed_key: FeedKey,
  max_age: MaxAge,
  started: MonotonicTime,
  max_holds: MaxHolds,
) -> Service {
  claim result.book.max_age == max_age
    and result.book.started == started
    and result.book.legs.is_empty()
    and result.book.refused.list().is_empty()
    and result.holds.max_holds == max_holds

  Service { currencies, feed_key, book: Book(max_age, started), holds: Holds(max_holds) }
}

// Returns none if the datagram isn't a request, or if even a refusal would be too long for its
// sender. `is_private` says whether that sender is on a private network.
pub fn Service.respond(edit self, datagram: [u8], now: Now, is_private: Bool) -> Text? {
  // A public sender never gets more bytes than it sent.
  spec allowed_size = if is_private { protocol.max_datagram_size } else { datagram.size }
  claim if result is some(reply) { reply.size <= allowed_size }

  // Only a datagram that the feed signed can change a quote.
  claim (old @feed_key).has_signed(datagram)
    or identical(self, Service { ..old self, holds: @holds })
  claim @feed_key == old @feed_key
  claim identical(@currencies, old @currencies)

  // A well-formed request for a price gets the best offer, or the reason why there's none.
  claim if protocol.parse_request(datagram) is some(request) and @order_in(request) is some(order) {
    due = @reply_to(request.id, order, now)
    if due.size <= allowed_size {
      result == due
    } else {
      result is none or result == protocol.error_reply(request.id, :unpadded)
    }
  }

  // Every price, held or not, comes from a book that has this service's maximum age.
  claim before pricing.best_offer(quotes, _, _) { quotes.max_age == old @book.max_age }

  // Every amount that a client is told will arrive is a multiple of its currency's step.
  claim before protocol.offer_fields(order, offer) {
    offer.received % (old @currencies).step_of(order.to) == 0
  }

  claim before protocol.receipt_fields(receipt) { receipt.is_payable_in(old @currencies) }

  // A well-formed quote that the feed signed is given to the book, and nothing else changes it.
  claim identical(@book, (old self).book_after(datagram, now))

  // No datagram drops a hold before its time, or changes its price or an ending that it has.
  claim @holds.follows(old @holds, now)
  claim @holds.max_holds == old @holds.max_holds

  // A quote counts as withdrawn from just when a signed withdrawal that covers it arrives.
  spec signed_quote = (old self).quote_in(datagram)
  claim every leg: Leg {
    is_covered = signed_quote is some(quote) and (old @book).withdraws(leg, quote, now)
    @book.has_withdrawn(leg) == ((old @book).has_withdrawn(leg) or is_covered)
  }

  // While a quote that got `dated_in_future` is remembered, no copy changes a price or a hold.
  claim if signed_quote is some(quote) and (old @book).refused.list().has(quote) {
    identical(self, old self)
  }

  // A private sender's well-formed `HOLD` or `ACCEPT` is given to the holds, and gets their answer.
  // Nothing else changes them.
  claim if is_private and (old self).outcome_for_holds(datagram, now) is some((after, due)) {
    identical(@holds, after) and (due.size > allowed_size or result == due)
  } else {
    identical(@holds, old @holds)
  }

  request = try protocol.parse_request(datagram)
  var reply = protocol.ok_reply(
    request.id,
    @run(request, datagram, now, is_private),
  ) catch refusal {
    protocol.error_reply(request.id, refusal)
  }

  // A sender's address can be forged, so replies that are longer than their requests could be used
  // to flood a stranger. Only a sender on a private network is trusted with those.
  max_size = if is_private { protocol.max_datagram_size } else { datagram.size }
  if reply.size > max_size { reply = protocol.error_reply(request.id, :unpadded) }
  if reply.size > max_size { none } else { reply }
}

// Returns the fields of the reply.
fn Service.run(edit self, request: Request, datagram: [u8], now: Now, is_private: Bool) -> Text
    fails Refusal {
  match request.verb {
    :currency => @describe_currency(request.arguments)
    :quote => @publish(request.arguments, datagram, now)
    :send => @price(request.arguments, now, amount => :send(amount))
    :deliver => @price(request.arguments, now, amount => :deliver(amount))
    :hold | :accept if not is_private => fail :not_private
    :hold => @hold(request.arguments, now)
    :accept => @accept(request.arguments, now)
  }
}

fn Service.describe_currency(self, arguments: [[u8]]) -> Text fails Refusal {
  [name] = arguments else fail :bad_request
  protocol.currency_fields(protocol.parse_currency(name, @currencies))
}

fn Service.publish(edit self, arguments: [[u8]], datagram: [u8], now: Now) -> Text fails Refusal {
  if not @feed_key.has_signed(datagram) { fail :bad_signature }
  quote = protocol.parse_quote(arguments, @currencies)
  expires_at = @book.publish(quote, now) catch reason { fail refusal_for_quote(reason) }
  "expires={expires_at.ms()}"
}

fn Service.price(self, arguments: [[u8]], now: Now, goal: fn(Amount) -> Goal) -> Text
    fails Refusal {
  order = protocol.parse_order(arguments, @currencies, goal)
  offer = pricing.best_offer(@book, order, now) catch reason { fail refusal_for_price(reason) }
  protocol.offer_fields(order, offer)
}

fn Service.hold(edit self, arguments: [[u8]], now: Now) -> Text fails Refusal {
  (name, order) = protocol.parse_hold(arguments, @currencies)
  offer = @holds.hold(name, order, @book, now) catch reason { fail refusal_for_hold(reason) }
  protocol.offer_fields(order, offer)
}

fn Service.accept(edit self, arguments: [[u8]], now: Now) -> Text fails Refusal {
  (name, sent, received) = protocol.parse_acceptance(arguments)
  receipt = @holds.accept(name, sent, received, @book, now) catch reason {
    fail refusal_for_hold(reason)
  }

  protocol.receipt_fields(receipt)
}

// The book, pricing and the holds each have their own reasons to fail. These three tables say what
// the sender is told for each.

table refusal_for_quote(reason: Rejection) -> Refusal {
  :before_start    => :before_start
  :dated_in_future => :dated_in_future
  :superseded      => :superseded
}

table refusal_for_price(reason: NoOffer) -> Refusal {
  :no_chain             => :no_chain
  :unconvertible_amount => :unconvertible_amount
}

table refusal_for_hold(reason: HoldRefusal) -> Refusal {
  :name_taken        => :name_taken
  :too_many_holds    => :too_many_holds
  :unknown_hold      => :unknown_hold
  :wrong_amounts     => :wrong_amounts
  :ended(:accepted)  => :accepted
  :ended(:expired)   => :expired
  :ended(:withdrawn) => :withdrawn
  :no_offer(why)     => refusal_for_price(why)
}

// The rest is only for the claims on `respond`. It's kept apart from the code that they check, so
// that one slip can't change both.

fn Service.order_in(self, request: Request) -> Order? {
  {
    match request.verb {
      :send => protocol.parse_order(request.arguments, @currencies, amount => :send(amount))
      :deliver => protocol.parse_order(request.arguments, @currencies, amount => :deliver(amount))
      :currency | :quote | :hold | :accept => return none
    }
  } catch _ {
    return none
  }
}

fn Service.reply_to(self, id: Str, order: Order, now: Now) -> Text {
  offer = pricing.best_offer(@book, order, now) catch reason {
    return protocol.error_reply(
      id,
      if reason is :no_chain { :no_chain } else { :unconvertible_amount },
    )
  }

  protocol.ok_reply(id, protocol.offer_fields(order, offer))
}

// The well-formed quote that the feed signed, if this is one.
fn Service.quote_in(self, datagram: [u8]) -> Quote? {
  request = try protocol.parse_request(datagram)
  if request.verb is not :quote or not @feed_key.has_signed(datagram) { return none }
  protocol.parse_quote(request.arguments, @currencies) catch _ { return none }
}

fn Service.book_after(self, datagram: [u8], now: Now) -> Book {
  var book = copy @book
  if @quote_in(datagram) is some(quote) {
    _ = book.publish(quote, now) catch _ {}
  }

  book
}

// The holds after a well-formed `HOLD` or `ACCEPT`, and the reply to it.
fn Service.outcome_for_holds(self, datagram: [u8], now: Now) -> (Holds, Text)? {
  request = try protocol.parse_request(datagram)
  var after = copy @holds
  fields = {
    match request.verb {
      :hold => {
        (name, order) = protocol.parse_hold(request.arguments, @currencies) catch _ { return none }
        protocol.offer_fields(order, after.hold(name, order, @book, now))
      }
      :accept => {
        (name, sent, received) = protocol.parse_acceptance(request.arguments) catch _ {
          return none
        }

        protocol.receipt_fields(after.accept(name, sent, received, @book, now))
      }
      :currency | :quote | :send | :deliver => return none
    }
  } catch reason {
    return (after, protocol.error_reply(request.id, refusal_for_hold(reason)))
  }

  (after, protocol.ok_reply(request.id, fields))
}

// No reply gives away anything about the key, now or through the quotes, beyond whether this
// datagram was signed with it.
pub fn Service.hides_its_key(
  edit self,
  other_key: FeedKey,
  datagram: [u8],
  now: Now,
  is_private: Bool,
) -> ProofOnly<Bool> fails nothing {
  claim result

  if @feed_key.has_signed(datagram) != other_key.has_signed(datagram) { return proof_only(true) }
  var other = Service { ..self, feed_key: other_key }
  reply = @respond(datagram, now, is_private)
  other_reply = other.respond(datagram, now, is_private)
  proof_only(reply == other_reply and identical(other, Service { ..self, feed_key: other_key }))
}
