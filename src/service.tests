// Compares the service's replies with a slow model, which is written from README.md. The model
// keeps every quote, tries every route, and finds a reverse amount by bisection.
import random
import ./samples { signed, test_feed_key }

const max_age_ms = 20_000
const max_holds = 4

table Money | code: Str | places: Int {
  usd       | "USD"     | 2
  eur       | "EUR"     | 2
  jpy       | "JPY"     | 0
  kwd       | "KWD"     | 3
  btc       | "BTC"     | 8
  sol       | "SOL"     | 9
}

// Each currency's step, in the table's order.
type PayoutSteps = [currency.PayoutStep; 6]

const steps_of_one: PayoutSteps = [1; 6]

type Billionths = Int where 1 <= it <= 1_000_000_000_000_000_000
type Fee = Int where 0 <= it <= 1_000_000_000_000_000_000

data QuoteTerms {
  base: Money,
  counter: Money,
  rates: (Billionths, Billionths),  // The lower one is the bid.
  has_exponents: Bool,              // how the rates are written
  fee_bps: Int where 0 <= it <= 9_999,
  base_fee: Fee,
  counter_fee: Fee,
  age_ms: Int where -3_000 <= it <= 25_000,  // by the wall clock, when it's first sent
  lifetime_ms: u16,
}

fn QuoteTerms.bid(self) -> Int { min(@rates.0, @rates.1) }

fn QuoteTerms.ask(self) -> Int { max(@rates.0, @rates.1) }

type PauseMs = Int where 0 <= it <= 4_000
type JumpMs = Int where -30_000 <= it <= 30_000

type HoldName = Int where 0 <= it < 6

data HoldTerms { is_send: Bool, amount: Amount, from: Money, to: Money, min_ms: u16 }

fn HoldTerms.verb(self) -> Str {
  if @is_send { "SEND" } else { "DELIVER" }
}

// `resend` repeats an earlier quote, and `set_clock` moves the wall clock alone. `hold_again` and
// `accept` use the terms and the amounts of the name's hold, if it has one. After `idle`, the holds
// are all within seconds of being forgotten.
type Action =
  | publish(QuoteTerms)
  | resend(u8)
  | wait(PauseMs)
  | set_clock(JumpMs)
  | hold(HoldName, HoldTerms)
  | hold_again(HoldName)
  | accept(HoldName)
  | accept_other_amounts(HoldName)
  | idle

data SentQuote { terms: QuoteTerms, quoted_ms: Int }

// By the feed's clock.
fn SentQuote.expires_ms(self) -> Int { @quoted_ms + min(Int(@terms.lifetime_ms), max_age_ms) }

// Whether a quote for the same pair is taken to say the same, as NOTES.md describes.
fn SentQuote.repeats(self, other: SentQuote) -> Bool {
  (a, b) = (@terms, other.terms)
  if (@quoted_ms, @expires_ms(), a.fee_bps) != (other.quoted_ms, other.expires_ms(), b.fee_bps) {
    return false
  }

  if a.base == b.base {
    (a.bid(), a.ask(), a.base_fee, a.counter_fee) == (b.bid(), b.ask(), b.base_fee, b.counter_fee)
  } else {
    a.is_reversible()
      and b.is_reversible()
      and (a.base_fee, a.counter_fee) == (b.counter_fee, b.base_fee)
  }
}

// Whether the two have the same currencies, rates, fees and times, however they're written.
fn SentQuote.is_copy_of(self, other: SentQuote) -> Bool {
  (a, b) = (@terms, other.terms)
  (a.base, a.counter, a.bid(), a.ask()) == (b.base, b.counter, b.bid(), b.ask())
    and (a.fee_bps, a.base_fee, a.counter_fee) == (b.fee_bps, b.base_fee, b.counter_fee)
    and (@quoted_ms, a.lifetime_ms) == (other.quoted_ms, b.lifetime_ms)
}

fn QuoteTerms.is_reversible(self) -> Bool {
  @bid() == @ask() and @bid() == 10.pow(9 + @counter.places - @base.places)
}

// Where the server keeps a deadline, the model counts down the time that's left. It also adds up
// how far the clock has been set back since each quote arrived.
data TakenQuote { quote: SentQuote, expires_ms: Int, left_ms: Int, behind_ms: Int = 0 }

// `quote_positions` are in the model's list of quotes. Where the server keeps a date for each pair,
// the model marks a hold as the withdrawal arrives.
data Hold {
  terms: HoldTerms,
  quote_positions: List<Int>,
  amounts: (Int, Int),
  answer: Text,
  receipt: Text,
  is_withdrawn: Bool = false,
  told: Text? = none,
}

data Model {
  taken_quotes: List<TakenQuote> = [],
  from_the_future: List<SentQuote> = [],  // No run here has enough for one to be forgotten.
  holds: Map<Int, Hold> = Map(),
  wall_ms: Int = 1_800_000_000_000,
  elapsed_ms: Int,  // since the server started
  payout_steps: PayoutSteps,
}

fn Model.wait(edit self, ms: Int) {
  @wall_ms += ms
  @elapsed_ms += ms
  for edit taken in @taken_quotes { taken.left_ms -= ms }
  @holds.retain((_, hold) => hold.quote_positions.all(at => @taken_quotes[at].left_ms > -300_000))
}

fn Model.set_clock(edit self, ms: Int) {
  @wall_ms += ms
  for edit taken in @taken_quotes { taken.behind_ms -= ms }
}

fn TakenQuote.joins(self, a: Money, b: Money) -> Bool {
  [(a, b), (b, a)].has((@quote.terms.base, @quote.terms.counter))
}

fn TakenQuote.is_usable(self, wall_ms: Int) -> Bool {
  @left_ms > 0 and @expires_ms > wall_ms and @behind_ms <= 2_000
}

fn Model.latest(self, a: Money, b: Money) -> TakenQuote? {
  @taken_quotes.last_where(taken => taken.joins(a, b))
}

// Returns the reply to the feed.
fn Model.publish(edit self, quote: SentQuote) -> Text {
  if quote.terms.base == quote.terms.counter { return "ERR q same_currency\n" }
  if quote.quoted_ms < @wall_ms - @elapsed_ms { return "ERR q before_start\n" }
  if @from_the_future.any(refused => quote.is_copy_of(refused)) { return "ERR q dated_in_future\n" }
  if quote.quoted_ms <= @wall_ms + 2_000 { return @take_quote(quote) }
  @from_the_future.push(quote)
  if quote.terms.lifetime_ms == 0 {
    _ = @take_quote(SentQuote { ..quote, quoted_ms: @wall_ms + 2_000 })
  }

  "ERR q dated_in_future\n"
}

fn Model.end_holds(edit self, withdrawal: SentQuote) {
  for _, edit hold in @holds {
    for at in hold.quote_positions {
      used = @taken_quotes[at]
      is_for_pair = used.joins(withdrawal.terms.base, withdrawal.terms.counter)
      if is_for_pair and used.quote.quoted_ms <= withdrawal.quoted_ms { hold.is_withdrawn = true }
    }
  }
}

fn Model.take_quote(edit self, quote: SentQuote) -> Text {
  is_withdrawal = quote.terms.lifetime_ms == 0
  if is_withdrawal { @end_holds(quote) }
  if @latest(quote.terms.base, quote.terms.counter) is some(rival) {
    if quote.repeats(rival.quote) { return "OK q expires={rival.expires_ms}\n" }
    if rival.quote.quoted_ms > quote.quoted_ms { return "ERR q superseded\n" }
    if rival.quote.quoted_ms == quote.quoted_ms and not is_withdrawal {
      return "ERR q superseded\n"
    }
  }

  expires_ms = quote.expires_ms() - max(quote.quoted_ms - @wall_ms, 0)
  @taken_quotes.push(TakenQuote { quote, expires_ms, left_ms: expires_ms - @wall_ms })
  "OK q expires={expires_ms}\n"
}

// Returns none if a quote on the route is missing, has expired or is out of use.
fn Model.expiry(self, route: [Money]) -> Int? {
  var earliest = Int.max_value()
  for i in 1..route.size {
    taken = try @latest(route[i - 1], route[i])
    if not taken.is_usable(@wall_ms) { return none }
    earliest = min(earliest, taken.expires_ms)
  }

  earliest
}

fn Model.fresh_routes(self, from: Money, to: Money) -> List<List<Money>> {
  others = Money.all.filter(money => money != from and money != to)
  var routes: List<List<Money>> = [[from, to]]
  for first in others {
    routes.push([from, first, to])
    for second in others {
      if second != first { routes.push([from, first, second, to]) }
    }
  }

  routes.filter(route => @expiry(route) is not none)
}

// Returns more than the largest amount if any amount on the way is.
fn Model.convert(self, route: [Money], sent: Int) -> i128 {
  var amount = i128(sent)
  for i in 1..route.size {
    (from, to) = (route[i - 1], route[i])
    terms = (@latest(from, to) else panic("the route is fresh")).quote.terms
    is_selling = from == terms.base
    fixed_fee = if is_selling { terms.base_fee } else { terms.counter_fee }
    net = max(amount * (10_000 - terms.fee_bps) / 10_000 - fixed_fee, 0)

    // The powers of ten are canceled first, so that the product fits.
    amount = if is_selling {
      net * terms.bid() / 10.pow(9 + from.places - to.places)
    } else {
      net * 10.pow(9 + to.places - from.places) / terms.ask()
    }

    if amount > 10.pow(18) { break }
  }

  amount
}

// What's handed over at the end of the route. A payout that's too large isn't rounded.
fn Model.pay_out(self, route: [Money], sent: Int) -> i128 {
  amount = @convert(route, sent)
  step = @payout_steps[Int(route[route.size - 1])]
  if amount > 10.pow(18) { amount } else { amount - amount % step }
}

fn Model.least_to_send(self, route: [Money], wanted: Int) -> Int {
  var low = 1, high = 10.pow(18)
  while low < high {
    middle = (low + high) / 2
    if @pay_out(route, middle) >= wanted { high = middle } else { low = middle + 1 }
  }

  low
}

fn Model.reply(self, verb: Str, amount: Int, from: Money, to: Money) -> Text {
  routes = @fresh_routes(from, to)
  if routes.is_empty() { return "ERR a no_chain\n" }

  offers = routes.filter_map(route => {
    sent = if verb == "SEND" { amount } else { @least_to_send(route, amount) }
    received = @pay_out(route, sent)
    if received < (if verb == "SEND" { 1 } else { amount }) or received > 10.pow(18) { return none }
    (
      sent,
      -Int(received),
      -(@expiry(route) else panic("the route is fresh")),
      route.size,
      route.map(money => Text(money.code)).join(","),
    )
  })

  best = offers.min() else return "ERR a unconvertible_amount\n"
  "OK a send={best.0} receive={-best.1} chain={best.4} expires={-best.2}\n"
}

// The same market, but with only the quotes that have this long left on both clocks.
fn Model.lasting(self, min_ms: Int) -> Model {
  taken_quotes = @taken_quotes.filter(taken => {
    @latest(taken.quote.terms.base, taken.quote.terms.counter) == taken
      and taken.left_ms >= min_ms
      and taken.expires_ms - @wall_ms >= min_ms
  })

  Model { ..self, taken_quotes }
}

fn field(reply: Str, name: Str) -> Str {
  reply.words().filter_map(word => word.strip_prefix("{name}="))[0]
}

fn Model.new_hold(self, terms: HoldTerms, answer: Str) -> Hold {
  chain = field(answer, "chain")
  route = chain.split(',').filter_map(code => Money.from_name(code.lower_ascii()))
  sent = field(answer, "send").to_int() else panic("it's a number")
  amounts = List.filled_by(route.size - 1, i => Int(@convert(route[..i + 1], sent)))
    + [Int(@pay_out(route, sent))]
  var quote_positions = List<Int>(), fees = List<Text>()
  for i in 0..route.size - 1 {
    at = @taken_quotes.find_last_where(taken => taken.joins(route[i], route[i + 1]))
      else panic("the route is fresh")
    quoted = @taken_quotes[at].quote.terms
    percentage = amounts[i] - i128(amounts[i]) * (10_000 - quoted.fee_bps) / 10_000
    fixed_fee = if route[i] == quoted.base { quoted.base_fee } else { quoted.counter_fee }
    quote_positions.push(at)
    fees.push("{percentage + fixed_fee}")
  }

  listed = amounts.map(amount => "{amount}").join(",")
  receipt = "OK a chain={chain} amounts={listed} fees={fees.join(",")}\n"
  Hold { terms, quote_positions, amounts: (sent, amounts[route.size - 1]), answer, receipt }
}

// Returns how the hold ended, if it has, which is then final.
fn Model.tell_ending(edit self, name: HoldName) -> Text? {
  edit hold = @holds[name]
  if hold.told is none {
    if hold.is_withdrawn { hold.told = "withdrawn" }
    if hold.quote_positions.any(at => not @taken_quotes[at].is_usable(@wall_ms)) {
      hold.told = "expired"
    }
  }

  hold.told
}

fn Model.hold(edit self, name: HoldName, terms: HoldTerms) -> Text {
  if terms.from == terms.to { return "ERR a same_currency\n" }
  if @holds.has(name) {
    if @holds[name].terms != terms { return "ERR a name_taken\n" }
    ending = @tell_ending(name) else return @holds[name].answer
    return "ERR a {ending}\n"
  }

  answer = @lasting(terms.min_ms).reply(terms.verb(), terms.amount, terms.from, terms.to)
  if answer.starts_with("ERR") { return answer }
  if @holds.size == max_holds { return "ERR a too_many_holds\n" }
  @holds[name] = @new_hold(terms, answer)
  answer
}

fn Model.accept(edit self, name: HoldName, amounts: (Int, Int)) -> Text {
  if not @holds.has(name) { return "ERR a unknown_hold\n" }
  if @holds[name].amounts != amounts { return "ERR a wrong_amounts\n" }
  if @tell_ending(name) is some(ending) and ending != "accepted" { return "ERR a {ending}\n" }
  @holds[name].told = "accepted"
  @holds[name].receipt
}

fn new_service(payout_steps: PayoutSteps = steps_of_one) -> Service {
  var currencies =
    Currencies(Map.of(Money.all, money => (Text(money.code), currency.Places(money.places))))
  entries = Money.all.map(money => "{money.code}={payout_steps[Int(money)]}")
  currencies.set_payout_steps(entries.join(","))
  Service(currencies, test_feed_key(), max_age_ms * 1ms, Clock.monotonic(), max_holds)
}

fn Service.ask(edit self, datagram: [u8], wall_ms: Int, elapsed_ms: Int = 0) -> Text {
  now = Now { wall: Moment.from_ms(wall_ms), steady: Clock.monotonic() + elapsed_ms * 1ms }
  @respond(datagram, now, is_private: true) else panic("a request gets a reply")
}

fn QuoteTerms.rate_text(self, billionths: Int) -> Text {
  if @has_exponents { return "{billionths}e-9" }
  "{billionths / 10.pow(9)}.{(billionths % 10.pow(9)).zero_pad(9)}"
}

fn SentQuote.datagram(self) -> Text {
  terms = @terms
  rates = "{terms.rate_text(terms.bid())} {terms.rate_text(terms.ask())}"
  fees = "{terms.fee_bps} {terms.base_fee} {terms.counter_fee}"
  times = "{@quoted_ms} {@quoted_ms + terms.lifetime_ms}"
  signed("QUOTE q {terms.base.code} {terms.counter.code} {rates} {fees} {times}")
}

// Gives both the same `HOLD`, and returns the reply that they agree on.
fn compare_hold(
  edit service: Service,
  edit model: Model,
  name: HoldName,
  terms: HoldTerms,
) -> Text {
  order = "{terms.verb()} {terms.amount} {terms.from.code} {terms.to.code}"
  reply = service.ask("HOLD a h{name} {order} {terms.min_ms}", model.wall_ms, model.elapsed_ms)
  expect reply == model.hold(name, terms)
  reply
}

fn compare_accept(
  edit service: Service,
  edit model: Model,
  name: HoldName,
  amounts: (Int, Int),
) -> Text {
  reply = service.ask("ACCEPT a h{name} {amounts.0} {amounts.1}", model.wall_ms, model.elapsed_ms)
  expect reply == model.accept(name, amounts)
  reply
}

// Takes the actions, asks for a price between every two currencies, and returns all the replies.
// The server has been running for `elapsed_ms` before the first action.
fn compare_with_model(
  actions: [Action],
  amount: Amount,
  elapsed_ms: Int = 60_000,
  payout_steps: PayoutSteps = steps_of_one,
) -> List<Text> {
  var service = new_service(payout_steps), model = Model { elapsed_ms, payout_steps }
  var sent = List<SentQuote>(), replies = List<Text>()
  for action in actions {
    quote = match action {
      :publish(terms) => SentQuote { terms, quoted_ms: model.wall_ms - terms.age_ms }
      :resend(_) if sent.is_empty() => continue
      :resend(index) => sent[index % sent.size]
      :wait(ms) => {
        model.wait(ms)
        continue
      }
      :set_clock(ms) => {
        model.set_clock(ms)
        continue
      }
      :idle => {
        model.wait(300_000)
        continue
      }
      :hold(name, terms) => {
        replies.push(compare_hold(edit service, edit model, name, terms))
        continue
      }
      :hold_again(name) => {
        terms = model.holds.get(name)?.terms else continue
        replies.push(compare_hold(edit service, edit model, name, terms))
        continue
      }
      :accept(name) => {
        amounts = model.holds.get(name)?.amounts else (1, 1)
        replies.push(compare_accept(edit service, edit model, name, amounts))
        continue
      }
      :accept_other_amounts(name) => {
        replies.push(compare_accept(edit service, edit model, name, (1, 1)))
        continue
      }
    }

    reply = service.ask(quote.datagram(), model.wall_ms, model.elapsed_ms)
    expect reply == model.publish(quote)
    sent.push(quote)
    replies.push(reply)
  }

  for from in Money.all {
    for to in Money.all.filter(money => money != from) {
      for verb in ["SEND", "DELIVER"] {
        reply =
          service.ask("{verb} a {amount} {from.code} {to.code}", model.wall_ms, model.elapsed_ms)
        expect reply == model.reply(verb, amount, from, to)
        replies.push(reply)
      }
    }
  }

  replies
}

test "every reply agrees with the model" (actions: List<Action>, amount: Amount, elapsed_ms: u16) {
  _ = compare_with_model(actions, amount, elapsed_ms)
}

test "every reply agrees with the model, whatever the payout steps are" (
  actions: List<Action>,
  amount: Amount,
  payout_steps: PayoutSteps,
) {
  _ = compare_with_model(actions, amount, payout_steps: payout_steps)
}

// Rates near 1, and small fees.
fn ordinary_terms(edit rng: random.Rng) -> QuoteTerms {
  bid = 900_000_000 + rng.below(200_000_000)
  QuoteTerms {
    base: Money.all[rng.below(Money.all.size)],
    counter: Money.all[rng.below(Money.all.size)],
    rates: (bid, bid + rng.below(20_000_000)),
    has_exponents: rng.below(2) == 0,
    fee_bps: rng.below(100),
    base_fee: rng.below(50),
    counter_fee: rng.below(50),
    age_ms: rng.below(5_000),
    lifetime_ms: u16(rng.below(30_000)),
  }
}

// From 1 to 10^18, and as likely to have few digits as many.
fn any_magnitude(edit rng: random.Rng) -> Int { 1 + rng.below(10.pow(1 + rng.below(18))) }

// Generated actions seldom leave many quotes fresh at once, so this makes long chains compete.
test "prices in a busy market agree with the model" {
  var rng = random.new(1), replies = List<Text>()
  for _ in 0..100 {
    actions = List.filled_by(20, _ => Action.publish(ordinary_terms(edit rng)))
    replies.append(compare_with_model(actions, any_magnitude(edit rng)))
  }

  for legs in 1..=3 {
    expect replies.count(reply => reply.count(",") == legs) > 200
  }
}

test "prices agree with the model for rates and fees of every size" {
  var rng = random.new(2), replies = List<Text>()
  for _ in 0..100 {
    actions = List.filled_by(20, _ => Action.publish(QuoteTerms {
      ..ordinary_terms(edit rng),
      rates: (any_magnitude(edit rng), any_magnitude(edit rng)),
      fee_bps: rng.below(10_000),
      base_fee: any_magnitude(edit rng) - 1,
      counter_fee: any_magnitude(edit rng) - 1,
    }))

    replies.append(compare_with_model(actions, any_magnitude(edit rng)))
  }

  expect replies.count(reply => reply == "ERR a unconvertible_amount\n") > 100
  for legs in 1..=3 {
    expect replies.count(reply => reply.count(",") == legs) > 100
  }
}

// With so few rates and times, chains tie, quotes clash, and requests fall on the instant of
// expiry.
fn coarse_action(edit rng: random.Rng) -> Action {
  match rng.below(10) {
    0 => :wait(1_000 * rng.below(5))
    1 => :set_clock(1_000 * (rng.below(13) - 8))
    2 | 3 => :resend(u8(rng.below(256)))
    else => {
      (base, counter) = (Money.all[rng.below(4)], Money.all[rng.below(4)])
      one_for_one = 10.pow(9 + base.places - counter.places)
      :publish(QuoteTerms {
        base,
        counter,
        rates: (one_for_one, one_for_one * (1 + rng.below(5) / 4)),
        has_exponents: rng.below(2) == 0,
        fee_bps: rng.below(10) / 9,
        base_fee: rng.below(10) / 9,
        counter_fee: rng.below(10) / 9,
        age_ms: 1_000 * (rng.below(6) - 3),
        lifetime_ms: u16(5_000 * rng.below(7)),
      })
    }
  }
}

test "replies agree with the model when quotes clash, chains tie and the clock is set" {
  var rng = random.new(3), replies = List<Text>()
  for _ in 0..300 {
    actions = List.filled_by(40, _ => coarse_action(edit rng))
    replies.append(compare_with_model(actions, 100))
    replies.append(compare_with_model(actions, 100, elapsed_ms: 0))
  }

  expect replies.count(reply => reply == "ERR q before_start\n") > 500
  for start in ["OK q", "ERR q superseded", "ERR q dated_in_future", "OK a", "ERR a no_chain"] {
    expect replies.count(reply => reply.starts_with(start)) > 1_000
  }
}

fn hold_terms(edit rng: random.Rng, amount: Amount, currency_count: Int) -> HoldTerms {
  HoldTerms {
    is_send: rng.below(2) == 0,
    amount,
    from: Money.all[rng.below(currency_count)],
    to: Money.all[rng.below(currency_count)],
    min_ms: u16(5_000 * rng.below(3)),
  }
}

fn action_with_holds(edit rng: random.Rng) -> Action {
  name = HoldName(rng.below(6))
  match rng.below(100) {
    0..=19 => :hold(name, hold_terms(edit rng, if rng.below(8) == 0 { 1 } else { 100 }, 4))
    20..=31 => :hold_again(name)
    32..=37 => :accept(name)
    38..=39 => :accept_other_amounts(name)
    40 => :idle
    else => coarse_action(edit rng)
  }
}

test "holds agree with the model as quotes are replaced or withdrawn, and the clock is set" {
  var rng = random.new(4), replies = List<Text>()
  for _ in 0..200 {
    actions = List.filled_by(300, _ => action_with_holds(edit rng))
    replies.append(compare_with_model(actions, 100))
  }

  expect replies.count(reply => reply.starts_with("OK a chain=")) > 100
  for reason in [
    "accepted", "expired", "withdrawn", "name_taken", "too_many_holds", "unknown_hold",
    "wrong_amounts",
  ] {
    expect replies.count(reply => reply == "ERR a {reason}\n") > 100
  }
}

test "receipts agree with the model for amounts of every size, after the market has moved" {
  var rng = random.new(5), receipts = List<Text>()
  for _ in 0..100 {
    var actions = List.filled_by(20, _ => Action.publish(ordinary_terms(edit rng)))
    for name in 0..max_holds {
      actions.push(:hold(name, hold_terms(edit rng, any_magnitude(edit rng), Money.all.size)))
    }

    actions.append(List.filled_by(20, _ => Action.publish(QuoteTerms {
      ..ordinary_terms(edit rng),
      age_ms: 0,
    })))

    for name in 0..max_holds { actions.push(:accept(name)) }
    receipts.append(compare_with_model(actions, 100).filter(reply => reply.contains("fees=")))
  }

  for legs in 1..=3 {
    expect receipts.count(receipt => field(receipt, "chain").count(",") == legs) > 20
  }
}

// About a third are 1, and the rest are as likely to have few digits as many.
fn any_payout_steps(edit rng: random.Rng) -> PayoutSteps {
  var steps = steps_of_one
  for edit step in steps {
    if rng.below(3) > 0 { step = 1 + rng.below(10.pow(1 + rng.below(9))) }
  }

  steps
}

test "prices and receipts agree with the model for payout steps of every size" {
  var rng = random.new(6), replies = List<Text>()
  for round in 0..150 {
    // Some amounts are within a step of the largest.
    amount = if round % 5 == 0 { 10.pow(18) - rng.below(1_000) } else { any_magnitude(edit rng) }
    var actions = List.filled_by(20, _ => Action.publish(ordinary_terms(edit rng)))
    for name in 0..max_holds {
      actions.push(:hold(name, hold_terms(edit rng, amount, Money.all.size)))
      actions.push(:hold_again(name))
      actions.push(:accept(name))
    }

    replies.append(compare_with_model(actions, amount, payout_steps: any_payout_steps(edit rng)))
  }

  expect replies.count(reply => reply == "ERR a unconvertible_amount\n") > 100
  receipts = replies.filter(reply => reply.contains("fees="))
  for legs in 1..=3 {
    expect replies.count(reply => reply.contains("send=") and reply.count(",") == legs) > 200
    expect receipts.count(receipt => field(receipt, "chain").count(",") == legs) > 20
  }
}

test "any words get a reply with their id, and leave the quotes alone" (
  verb: protocol.Verb,
  words: List<Text>,
) {
  var service = new_service()
  reply = service.ask("{verb.word} a {words.join(" ")}", 0)
  expect reply.starts_with("OK a ") or reply.starts_with("ERR a ")
  expect service.book.legs.is_empty()
}

test "any bytes after a verb and an id get a reply, and leave the quotes alone" (
  verb: protocol.Verb,
  arguments: List<u8>,
) {
  var service = new_service()
  reply = service.ask(concat(["{verb.word} a ", arguments]), 0)
  expect reply.starts_with("OK a ") or reply.starts_with("ERR a ")
  expect service.book.legs.is_empty()
}

test "200 bytes are enough padding for the longest reply" {
  var service = new_service()
  last_ms = 576_460_752_000_000  // This is near the end of the clock's range.
  for pair in ["USD EUR 1 1", "EUR JPY 100 100", "JPY KWD 0.001 0.001"] {
    _ = service.ask(signed("QUOTE q {pair} 0 0 0 {last_ms} {last_ms + 1}"), last_ms)
  }

  id = "a".repeat(64)
  amount = 10.pow(18)
  reply = service.ask("SEND {id} {amount} USD KWD", last_ms)
  expect reply
    == "OK {id} send={amount} receive={amount} chain=USD,EUR,JPY,KWD expires={last_ms + 1}\n"
  expect reply.size <= 200
}
