// What datagrams look like. A request is `VERB ID ARGUMENTS`, and its reply is `OK ID FIELDS` or
// `ERR ID REASON`. README.md has the details.
import addr
import ./currency { Currencies, Currency, name_of }
import ./exchange { Amount, BasisPoints, FixedFee }
import ./pricing { Goal, Offer, Order }
import ./quote { Quote, parse_rate }
import ./receipt { Receipt }

// This fits in one packet on any network. The server drops a longer datagram.
pub const max_datagram_size = 1200

const max_id_size = 64

const max_min_left_ms = 86_400_000

pub table Verb | word: Str {
  currency     | "CURRENCY"
  quote        | "QUOTE"
  send         | "SEND"
  deliver      | "DELIVER"
  hold         | "HOLD"
  accept       | "ACCEPT"
}

// The client chooses the id, and uses it to match a reply to its request.
pub data Request { verb: Verb, id: Str, arguments: List<[u8]> }

// A reply gives the case's name as its reason.
pub type Refusal =
  | bad_request
  | unknown_currency
  | same_currency
  | bad_signature
  | bad_rate
  | bad_fee
  | bad_time
  | before_start
  | dated_in_future
  | superseded
  | bad_amount
  | no_chain
  | unconvertible_amount
  | not_private
  | bad_name
  | name_taken
  | too_many_holds
  | unknown_hold
  | wrong_amounts
  | accepted
  | expired
  | withdrawn
  | unpadded

// Returns none for a datagram that must get no reply. That includes any reply, since two servers
// that answered each other's errors would never stop.
pub fn parse_request(datagram: [u8]) -> Request? {
  words = datagram.words().list()
  [word, id, ..] = words[..] else return none
  verb = try Verb.all.first_where(verb => verb.word.bytes == word)
  Request { verb, id: try parse_id(id), arguments: copy words[2..] }
}

fn parse_id(word: [u8]) -> Str? {
  if word.size <= max_id_size and word.all(byte => byte is '!'..='~') { word.utf8() } else { none }
}

pub fn parse_currency(word: [u8], currencies: Currencies) -> Currency fails Refusal {
  currencies.find(word) else fail :unknown_currency
}

fn parse_pair(first: [u8], second: [u8], currencies: Currencies) -> (Currency, Currency)
    fails Refusal {
  pair = (parse_currency(first, currencies), parse_currency(second, currencies))
  if pair.0.code == pair.1.code { fail :same_currency }
  pair
}

// `goal` says which of the two amounts the request gives.
pub fn parse_order(arguments: [[u8]], currencies: Currencies, goal: fn(Amount) -> Goal) -> Order
    fails Refusal {
  // Pricing is told of no step but that of the currency that arrives.
  claim if succeeds { result.step == currencies.step_of(result.to) }

  [amount, from_name, to_name] = arguments else fail :bad_request
  (from, to) = parse_pair(from_name, to_name, currencies)
  Order {
    from: from.code,
    to: to.code,
    goal: goal(parse_amount(amount) else fail :bad_amount),
    step: to.step,
  }
}

// Returns the hold's name and its terms.
pub fn parse_hold(arguments: [[u8]], currencies: Currencies) -> (Str, Order) fails Refusal {
  claim if succeeds { result.1.step == currencies.step_of(result.1.to) }

  [name_word, kind, _, _, _, min_ms] = arguments else fail :bad_request
  is_send = kind == Verb.send.word.bytes
  if not is_send and kind != Verb.deliver.word.bytes { fail :bad_request }

  name = parse_id(name_word) else fail :bad_name
  order = parse_order(arguments[2..5], currencies, amount => {
    if is_send { :send(amount) } else { :deliver(amount) }
  })

  (name, Order { ..order, min_left: parse_min_left(min_ms) else fail :bad_time })
}

// Returns the hold's name, and the amounts to send and to receive that the customer saw.
pub fn parse_acceptance(arguments: [[u8]]) -> (Str, Amount, Amount) fails Refusal {
  [name, sent, received] = arguments else fail :bad_request
  (
    parse_id(name) else fail :bad_name,
    parse_amount(sent) else fail :bad_amount,
    parse_amount(received) else fail :bad_amount,
  )
}

// The last argument is the signature, which the caller checks.
pub fn parse_quote(arguments: [[u8]], currencies: Currencies) -> Quote fails Refusal {
  if arguments.size != 10 { fail :bad_request }
  (base, counter) = parse_pair(arguments[0], arguments[1], currencies)

  bid = parse_rate(arguments[2]) else fail :bad_rate
  ask = parse_rate(arguments[3]) else fail :bad_rate
  if bid > ask { fail :bad_rate }

  fee_bps = parse_basis_points(arguments[4]) else fail :bad_fee
  base_fee = parse_fixed_fee(arguments[5]) else fail :bad_fee
  counter_fee = parse_fixed_fee(arguments[6]) else fail :bad_fee

  quoted_at = parse_time(arguments[7]) else fail :bad_time
  expires_at = parse_time(arguments[8]) else fail :bad_time
  if expires_at < quoted_at { fail :bad_time }

  Quote { base, counter, bid, ask, fee_bps, base_fee, counter_fee, quoted_at, expires_at }
}

fn parse_amount(word: [u8]) -> Amount? { Amount.of(try word.parse_digits(10)) }

fn parse_basis_points(word: [u8]) -> BasisPoints? { BasisPoints.of(try word.parse_digits(10)) }

fn parse_fixed_fee(word: [u8]) -> FixedFee? { FixedFee.of(try word.parse_digits(10)) }

// A time is a count of milliseconds since 1970.
fn parse_time(word: [u8]) -> Moment? { Moment.checked_from_ms(try word.parse_digits(10)) }

fn parse_min_left(word: [u8]) -> Duration? {
  ms = try word.parse_digits(10)
  if ms <= max_min_left_ms { Duration.from_ms(ms) } else { none }
}

pub fn currency_fields(currency: Currency) -> Text {
  places = "places={currency.places}"
  if currency.step > 1 { "{places} step={currency.step}" } else { places }
}

pub fn offer_fields(order: Order, offer: Offer) -> Text {
  var chain = name_of(order.from)
  for leg in offer.legs { chain.add(",{name_of(leg.to)}") }
  "send={offer.sent} receive={offer.received} chain={chain} expires={offer.expires_at.ms()}"
}

pub fn receipt_fields(receipt: Receipt) -> Text {
  chain = receipt.currencies.map(name_of).join(",")
  amounts = receipt.amounts.map(amount => "{amount}").join(",")
  fees = receipt.fees.map(fee => "{fee}").join(",")
  "chain={chain} amounts={amounts} fees={fees}"
}

// `scope` judges a 6to4 or NAT64 address by the IPv4 address inside it, but a sender with one is
// outside our network. `destination` unwraps those and IPv4-mapped addresses, and `unmapped` only
// the last, so the two differ for just those senders.
pub fn is_private(sender: addr.Addr?) -> Bool {
  address = sender else return false
  address.destination() == address.unmapped()
    and address.scope() is :loopback | :private | :link_local
}

pub fn ok_reply(id: Str, fields: Str) -> Text { "OK {id} {fields}\n" }

pub fn error_reply(id: Str, refusal: Refusal) -> Text { "ERR {id} {refusal.name}\n" }
