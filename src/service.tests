// Compares the service's replies with a slow model, which is written from README.md. The model
// keeps every quote, tries every route, and finds a reverse amount by bisection.
import addr
import codec
import random
import sha256

const key = "a key for the tests only"
const max_age_ms = 20_000

table Money | code: Str | places: Int {
  usd       | "USD"     | 2
  eur       | "EUR"     | 2
  jpy       | "JPY"     | 0
  kwd       | "KWD"     | 3
  btc       | "BTC"     | 8
  sol       | "SOL"     | 9
}

type Billionths = Int where 1 <= it <= 1_000_000_000_000_000_000
type Fee = Int where 0 <= it <= 1_000_000_000_000_000_000

data Terms {
  base: Money,
  counter: Money,
  rates: (Billionths, Billionths),  // The lower one is the bid.
  has_exponents: Bool,              // how the rates are written
  fee_bps: Int where 0 <= it <= 9_999,
  base_fee: Fee,
  counter_fee: Fee,
  age_ms: Int where 0 <= it <= 5_000,
  lifetime_ms: u16,
}

fn Terms.bid(self) -> Int { min(@rates.0, @rates.1) }

fn Terms.ask(self) -> Int { max(@rates.0, @rates.1) }

type PauseMs = Int where 0 <= it <= 4_000
type Step = publish(Terms) | wait(PauseMs)

data Published { terms: Terms, quoted_ms: Int }
data Model { quotes: List<Published> = [], now_ms: Int = 1_000_000 }

// Of two quotes with the same time, the first stays.
fn Model.latest(self, a: Money, b: Money) -> Published? {
  var latest: Published? = none
  for quote in @quotes {
    if not [(a, b), (b, a)].has((quote.terms.base, quote.terms.counter)) { continue }
    if quote.quoted_ms > (latest?.quoted_ms else 0) { latest = quote }
  }

  latest
}

// A missing quote counts as one that expired long ago.
fn Model.expiry(self, route: [Money]) -> Int {
  var earliest = Int.max_value()
  for i in 1..route.size {
    quote = @latest(route[i - 1], route[i]) else return 0
    earliest = min(earliest, quote.quoted_ms + min(Int(quote.terms.lifetime_ms), max_age_ms))
  }

  earliest
}

fn Model.fresh_routes(self, from: Money, to: Money) -> List<List<Money>> {
  others = Money.all.filter(money => money != from and money != to)
  var routes: List<List<Money>> = [[from, to]]
  for first in others {
    routes.push([from, first, to])
    for second in others {
      if second != first { routes.push([from, first, second, to]) }
    }
  }

  routes.filter(route => @expiry(route) > @now_ms)
}

// Returns more than the largest amount if any amount on the way is.
fn Model.convert(self, route: [Money], sent: Int) -> i128 {
  var amount = i128(sent)
  for i in 1..route.size {
    (from, to) = (route[i - 1], route[i])
    terms = (@latest(from, to) else panic("the route is fresh")).terms
    is_selling = from == terms.base
    fixed_fee = if is_selling { terms.base_fee } else { terms.counter_fee }
    net = max(amount * (10_000 - terms.fee_bps) / 10_000 - fixed_fee, 0)

    // The powers of ten are canceled first, so that the product fits.
    amount = if is_selling {
      net * terms.bid() / 10.pow(9 + from.places - to.places)
    } else {
      net * 10.pow(9 + to.places - from.places) / terms.ask()
    }

    if amount > 10.pow(18) { break }
  }

  amount
}

fn Model.least_to_send(self, route: [Money], wanted: Int) -> Int {
  var low = 1, high = 10.pow(18)
  while low < high {
    middle = (low + high) / 2
    if @convert(route, middle) >= wanted { high = middle } else { low = middle + 1 }
  }

  low
}

fn Model.reply(self, verb: Str, amount: Int, from: Money, to: Money) -> Text {
  routes = @fresh_routes(from, to)
  if routes.is_empty() { return "ERR a no_chain\n" }

  offers = routes.filter_map(route => {
    sent = if verb == "SEND" { amount } else { @least_to_send(route, amount) }
    received = @convert(route, sent)
    if received < (if verb == "SEND" { 1 } else { amount }) or received > 10.pow(18) { return none }
    (
      sent,
      -Int(received),
      -@expiry(route),
      route.size,
      route.map(money => Text(money.code)).join(","),
    )
  })

  best = offers.min() else return "ERR a unconvertible_amount\n"
  "OK a send={best.0} receive={-best.1} chain={best.4} expires={-best.2}\n"
}

fn new_service() -> Service {
  currencies =
    Currencies(Map.of(Money.all, money => (Text(money.code), currency.Places(money.places))))
  Service(currencies, FeedKey.of(key) else panic("it's long enough"), max_age_ms * 1ms)
}

fn Service.ask(edit self, datagram: Str, now_ms: Int) -> Text {
  now = Now { wall: Moment.from_ms(now_ms), steady: Clock.monotonic() + now_ms * 1ms }
  @respond(datagram, now, protocol.max_datagram_size) else panic("a request gets a reply")
}

fn signed(message: Str) -> Text { "{message} {codec.hex(sha256.hmac(key, message).to_send())}" }

fn Terms.rate_text(self, billionths: Int) -> Text {
  if @has_exponents { return "{billionths}e-9" }
  "{billionths / 10.pow(9)}.{(billionths % 10.pow(9)).zero_pad(9)}"
}

fn Published.datagram(self) -> Text {
  terms = @terms
  rates = "{terms.rate_text(terms.bid())} {terms.rate_text(terms.ask())}"
  fees = "{terms.fee_bps} {terms.base_fee} {terms.counter_fee}"
  times = "{@quoted_ms} {@quoted_ms + terms.lifetime_ms}"
  signed("QUOTE q {terms.base.code} {terms.counter.code} {rates} {fees} {times}")
}

// Takes the steps, asks for a price between every two currencies, and returns the replies.
fn compare_with_model(steps: [Step], amount: Amount) -> List<Text> {
  var service = new_service(), model = Model {}
  for step in steps {
    match step {
      :wait(ms) => model.now_ms += ms
      :publish(terms) => {
        quote = Published { terms, quoted_ms: model.now_ms - terms.age_ms }
        _ = service.ask(quote.datagram(), model.now_ms)
        model.quotes.push(quote)
      }
    }
  }

  var replies = List<Text>()
  for from in Money.all {
    for to in Money.all.filter(money => money != from) {
      for verb in ["SEND", "DELIVER"] {
        reply = service.ask("{verb} a {amount} {from.code} {to.code}", model.now_ms)
        expect reply == model.reply(verb, amount, from, to)
        replies.push(reply)
      }
    }
  }

  replies
}

test "every price agrees with the model" (steps: List<Step>, amount: Amount) {
  _ = compare_with_model(steps, amount)
}

// Rates near 1, and small fees.
fn ordinary_terms(edit rng: random.Rng) -> Terms {
  bid = 900_000_000 + rng.below(200_000_000)
  Terms {
    base: Money.all[rng.below(Money.all.size)],
    counter: Money.all[rng.below(Money.all.size)],
    rates: (bid, bid + rng.below(20_000_000)),
    has_exponents: rng.below(2) == 0,
    fee_bps: rng.below(100),
    base_fee: rng.below(50),
    counter_fee: rng.below(50),
    age_ms: rng.below(5_000),
    lifetime_ms: u16(rng.below(30_000)),
  }
}

// From 1 to 10^18, and as likely to have few digits as many.
fn any_magnitude(edit rng: random.Rng) -> Int { 1 + rng.below(10.pow(1 + rng.below(18))) }

// Generated steps seldom leave many quotes fresh at once, so this makes long chains compete.
test "prices in a busy market agree with the model" {
  var rng = random.new(1), replies = List<Text>()
  for _ in 0..100 {
    steps = List.filled_by(20, _ => Step.publish(ordinary_terms(edit rng)))
    replies.append(compare_with_model(steps, any_magnitude(edit rng)))
  }

  for legs in 1..=3 {
    expect replies.count(reply => reply.count(",") == legs) > 200
  }
}

test "prices agree with the model for rates and fees of every size" {
  var rng = random.new(2), replies = List<Text>()
  for _ in 0..100 {
    steps = List.filled_by(20, _ => Step.publish(Terms {
      ..ordinary_terms(edit rng),
      rates: (any_magnitude(edit rng), any_magnitude(edit rng)),
      fee_bps: rng.below(10_000),
      base_fee: any_magnitude(edit rng) - 1,
      counter_fee: any_magnitude(edit rng) - 1,
    }))

    replies.append(compare_with_model(steps, any_magnitude(edit rng)))
  }

  expect replies.count(reply => reply == "ERR a unconvertible_amount\n") > 100
  for legs in 1..=3 {
    expect replies.count(reply => reply.count(",") == legs) > 100
  }
}

test "any words get a reply with their id, and leave the quotes alone" (
  verb: protocol.Verb,
  words: List<Text>,
) {
  var service = new_service()
  reply = service.ask("{verb.word} a {words.join(" ")}", 0)
  expect reply.starts_with("OK a ") or reply.starts_with("ERR a ")
  expect service.book.legs.is_empty()
}

// The reply to a sender at this address, from a service that has one quote, for dollars in euros.
fn reply_to(address: Str, datagram: Str) -> Text? {
  var service = new_service()
  _ = service.ask(signed("QUOTE q USD EUR 1 1 0 0 0 1000 9000"), 1000)
  now = Now { wall: Moment.from_ms(1000), steady: Clock.monotonic() }
  service.respond(datagram, now, protocol.max_reply_size(addr.parse(address), datagram.size))
}

const dollar_in_euros = "OK a send=100 receive=100 chain=USD,EUR expires=9000\n"

test "a sender at a public address has to pad its request" {
  address = each("8.8.8.8", "::ffff:8.8.8.8", "2606:4700::1111", "unknown")
  expect reply_to(address, "SEND a 100 USD EUR") == "ERR a unpadded\n"
  expect reply_to(address, "SEND a 100 USD EUR".pad_end(200)) == dollar_in_euros
  expect reply_to(address, "SEND a") is none
}

test "a sender on a private network doesn't" {
  address = each("127.0.0.1", "10.1.2.3", "::ffff:192.168.0.9", "::1", "fd00::1")
  expect reply_to(address, "SEND a 100 USD EUR") == dollar_in_euros
}
