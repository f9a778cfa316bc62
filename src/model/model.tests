// A slow model of the service, which is written from README.md. It keeps every quote, tries every
// route, and finds a reverse amount by bisection. It calls none of the code that it checks, so that
// one slip can't change both.
import ../currency { PayoutStep }
import ../exchange { Amount }

pub const max_age_ms = 20_000
pub const max_holds = 4

pub table Money | code: Str | places: Int {
  usd           | "USD"     | 2
  eur           | "EUR"     | 2
  jpy           | "JPY"     | 0
  kwd           | "KWD"     | 3
  btc           | "BTC"     | 8
  sol           | "SOL"     | 9
}

// Each currency's step, in the table's order.
pub type PayoutSteps = [PayoutStep; 6]

pub type Billionths = Int where 1 <= it <= 1_000_000_000_000_000_000
pub type Fee = Int where 0 <= it <= 1_000_000_000_000_000_000

pub data QuoteTerms {
  base: Money,
  counter: Money,
  rates: (Billionths, Billionths),  // The lower one is the bid.
  has_exponents: Bool,              // how the rates are written
  fee_bps: Int where 0 <= it <= 9_999,
  base_fee: Fee,
  counter_fee: Fee,
  age_ms: Int where -3_000 <= it <= 25_000,  // by the wall clock, when it's first sent
  lifetime_ms: u16,
}

pub fn QuoteTerms.bid(self) -> Int { min(@rates.0, @rates.1) }

pub fn QuoteTerms.ask(self) -> Int { max(@rates.0, @rates.1) }

pub type HoldName = Int where 0 <= it < 6

pub data HoldTerms { is_send: Bool, amount: Amount, from: Money, to: Money, min_ms: u16 }

pub fn HoldTerms.verb(self) -> Str {
  if @is_send { "SEND" } else { "DELIVER" }
}

pub data SentQuote { terms: QuoteTerms, quoted_ms: Int }

// By the feed's clock.
fn SentQuote.expires_ms(self) -> Int { @quoted_ms + min(Int(@terms.lifetime_ms), max_age_ms) }

// Whether a quote for the same pair is taken to say the same, as NOTES.md describes.
fn SentQuote.repeats(self, other: SentQuote) -> Bool {
  (a, b) = (@terms, other.terms)
  if (@quoted_ms, @expires_ms(), a.fee_bps) != (other.quoted_ms, other.expires_ms(), b.fee_bps) {
    return false
  }

  if a.base == b.base {
    (a.bid(), a.ask(), a.base_fee, a.counter_fee) == (b.bid(), b.ask(), b.base_fee, b.counter_fee)
  } else {
    a.is_reversible()
      and b.is_reversible()
      and (a.base_fee, a.counter_fee) == (b.counter_fee, b.base_fee)
  }
}

// Whether the two have the same currencies, rates, fees and times, however they're written.
fn SentQuote.is_copy_of(self, other: SentQuote) -> Bool {
  (a, b) = (@terms, other.terms)
  (a.base, a.counter, a.bid(), a.ask()) == (b.base, b.counter, b.bid(), b.ask())
    and (a.fee_bps, a.base_fee, a.counter_fee) == (b.fee_bps, b.base_fee, b.counter_fee)
    and (@quoted_ms, a.lifetime_ms) == (other.quoted_ms, b.lifetime_ms)
}

fn QuoteTerms.is_reversible(self) -> Bool {
  @bid() == @ask() and @bid() == 10.pow(9 + @counter.places - @base.places)
}

// Where the server keeps a deadline, the model counts down the time that's left. It also adds up
// how far the clock has been set back since each quote arrived.
pub data TakenQuote { quote: SentQuote, expires_ms: Int, left_ms: Int, behind_ms: Int = 0 }

// `quote_positions` are in the model's list of quotes. Where the server keeps a date for each pair,
// the model marks a hold as the withdrawal arrives.
pub data Hold {
  terms: HoldTerms,
  quote_positions: List<Int>,
  amounts: (Int, Int),
  answer: Text,
  receipt: Text,
  is_withdrawn: Bool = false,
  told: Text? = none,
}

pub data Model {
  taken_quotes: List<TakenQuote> = [],
  from_the_future: List<SentQuote> = [],  // No run here has enough for one to be forgotten.
  holds: Map<Int, Hold> = Map(),
  wall_ms: Int = 1_800_000_000_000,
  elapsed_ms: Int,  // since the server started
  payout_steps: PayoutSteps,
}

pub fn Model.wait(edit self, ms: Int) {
  @wall_ms += ms
  @elapsed_ms += ms
  for edit taken in @taken_quotes { taken.left_ms -= ms }
  @holds.retain((_, hold) => hold.quote_positions.all(at => @taken_quotes[at].left_ms > -300_000))
}

pub fn Model.set_clock(edit self, ms: Int) {
  @wall_ms += ms
  for edit taken in @taken_quotes { taken.behind_ms -= ms }
}

fn TakenQuote.joins(self, a: Money, b: Money) -> Bool {
  [(a, b), (b, a)].has((@quote.terms.base, @quote.terms.counter))
}

fn TakenQuote.is_usable(self, wall_ms: Int) -> Bool {
  @left_ms > 0 and @expires_ms > wall_ms and @behind_ms <= 2_000
}

fn Model.latest(self, a: Money, b: Money) -> TakenQuote? {
  @taken_quotes.last_where(taken => taken.joins(a, b))
}

// Returns the reply to the feed.
pub fn Model.publish(edit self, quote: SentQuote) -> Text {
  if quote.terms.base == quote.terms.counter { return "ERR q same_currency\n" }
  if quote.quoted_ms < @wall_ms - @elapsed_ms { return "ERR q before_start\n" }
  if @from_the_future.any(refused => quote.is_copy_of(refused)) { return "ERR q dated_in_future\n" }
  if quote.quoted_ms <= @wall_ms + 2_000 { return @take_quote(quote) }
  @from_the_future.push(quote)
  if quote.terms.lifetime_ms == 0 {
    _ = @take_quote(SentQuote { ..quote, quoted_ms: @wall_ms + 2_000 })
  }

  "ERR q dated_in_future\n"
}

fn Model.end_holds(edit self, withdrawal: SentQuote) {
  for _, edit hold in @holds {
    for at in hold.quote_positions {
      used = @taken_quotes[at]
      is_for_pair = used.joins(withdrawal.terms.base, withdrawal.terms.counter)
      if is_for_pair and used.quote.quoted_ms <= withdrawal.quoted_ms { hold.is_withdrawn = true }
    }
  }
}

fn Model.take_quote(edit self, quote: SentQuote) -> Text {
  is_withdrawal = quote.terms.lifetime_ms == 0
  if is_withdrawal { @end_holds(quote) }
  if @latest(quote.terms.base, quote.terms.counter) is some(rival) {
    if quote.repeats(rival.quote) { return "OK q expires={rival.expires_ms}\n" }
    if rival.quote.quoted_ms > quote.quoted_ms { return "ERR q superseded\n" }
    if rival.quote.quoted_ms == quote.quoted_ms and not is_withdrawal {
      return "ERR q superseded\n"
    }
  }

  expires_ms = quote.expires_ms() - max(quote.quoted_ms - @wall_ms, 0)
  @taken_quotes.push(TakenQuote { quote, expires_ms, left_ms: expires_ms - @wall_ms })
  "OK q expires={expires_ms}\n"
}

// Returns none if a quote on the route is missing, has expired or is out of use.
fn Model.expiry(self, route: [Money]) -> Int? {
  var earliest = Int.max_value()
  for i in 1..route.size {
    taken = try @latest(route[i - 1], route[i])
    if not taken.is_usable(@wall_ms) { return none }
    earliest = min(earliest, taken.expires_ms)
  }

  earliest
}

fn Model.fresh_routes(self, from: Money, to: Money) -> List<List<Money>> {
  others = Money.all.filter(money => money != from and money != to)
  var routes: List<List<Money>> = [[from, to]]
  for first in others {
    routes.push([from, first, to])
    for second in others {
      if second != first { routes.push([from, first, second, to]) }
    }
  }

  routes.filter(route => @expiry(route) is not none)
}

// Returns more than the largest amount if any amount on the way is.
fn Model.convert(self, route: [Money], sent: Int) -> i128 {
  var amount = i128(sent)
  for i in 1..route.size {
    (from, to) = (route[i - 1], route[i])
    terms = (@latest(from, to) else panic("the route is fresh")).quote.terms
    is_selling = from == terms.base
    fixed_fee = if is_selling { terms.base_fee } else { terms.counter_fee }
    net = max(amount * (10_000 - terms.fee_bps) / 10_000 - fixed_fee, 0)

    // The powers of ten are canceled first, so that the product fits.
    amount = if is_selling {
      net * terms.bid() / 10.pow(9 + from.places - to.places)
    } else {
      net * 10.pow(9 + to.places - from.places) / terms.ask()
    }

    if amount > 10.pow(18) { break }
  }

  amount
}

// What's handed over at the end of the route. A payout that's too large isn't rounded.
fn Model.pay_out(self, route: [Money], sent: Int) -> i128 {
  amount = @convert(route, sent)
  step = @payout_steps[Int(route[route.size - 1])]
  if amount > 10.pow(18) { amount } else { amount - amount % step }
}

fn Model.least_to_send(self, route: [Money], wanted: Int) -> Int {
  var low = 1, high = 10.pow(18)
  while low < high {
    middle = (low + high) / 2
    if @pay_out(route, middle) >= wanted { high = middle } else { low = middle + 1 }
  }

  low
}

pub fn Model.reply(self, verb: Str, amount: Int, from: Money, to: Money) -> Text {
  routes = @fresh_routes(from, to)
  if routes.is_empty() { return "ERR a no_chain\n" }

  offers = routes.filter_map(route => {
    sent = if verb == "SEND" { amount } else { @least_to_send(route, amount) }
    received = @pay_out(route, sent)
    if received < (if verb == "SEND" { 1 } else { amount }) or received > 10.pow(18) { return none }
    (
      sent,
      -Int(received),
      -(@expiry(route) else panic("the route is fresh")),
      route.size,
      route.map(money => Text(money.code)).join(","),
    )
  })

  best = offers.min() else return "ERR a unconvertible_amount\n"
  "OK a send={best.0} receive={-best.1} chain={best.4} expires={-best.2}\n"
}

// The same market, but with only the quotes that have this long left on both clocks.
fn Model.lasting(self, min_ms: Int) -> Model {
  taken_quotes = @taken_quotes.filter(taken => {
    @latest(taken.quote.terms.base, taken.quote.terms.counter) == taken
      and taken.left_ms >= min_ms
      and taken.expires_ms - @wall_ms >= min_ms
  })

  Model { ..self, taken_quotes }
}

pub fn field(reply: Str, name: Str) -> Str {
  reply.words().filter_map(word => word.strip_prefix("{name}="))[0]
}

fn Model.new_hold(self, terms: HoldTerms, answer: Str) -> Hold {
  chain = field(answer, "chain")
  route = chain.split(',').filter_map(code => Money.from_name(code.lower_ascii()))
  sent = field(answer, "send").to_int() else panic("it's a number")
  amounts = List.filled_by(route.size - 1, i => Int(@convert(route[..i + 1], sent)))
    + [Int(@pay_out(route, sent))]
  var quote_positions = List<Int>(), fees = List<Text>()
  for i in 0..route.size - 1 {
    at = @taken_quotes.find_last_where(taken => taken.joins(route[i], route[i + 1]))
      else panic("the route is fresh")
    quoted = @taken_quotes[at].quote.terms
    percentage = amounts[i] - i128(amounts[i]) * (10_000 - quoted.fee_bps) / 10_000
    fixed_fee = if route[i] == quoted.base { quoted.base_fee } else { quoted.counter_fee }
    quote_positions.push(at)
    fees.push("{percentage + fixed_fee}")
  }

  listed = amounts.map(amount => "{amount}").join(",")
  receipt = "OK a chain={chain} amounts={listed} fees={fees.join(",")}\n"
  Hold { terms, quote_positions, amounts: (sent, amounts[route.size - 1]), answer, receipt }
}

// Returns how the hold ended, if it has, which is then final.
fn Model.tell_ending(edit self, name: HoldName) -> Text? {
  edit hold = @holds[name]
  if hold.told is none {
    if hold.is_withdrawn { hold.told = "withdrawn" }
    if hold.quote_positions.any(at => not @taken_quotes[at].is_usable(@wall_ms)) {
      hold.told = "expired"
    }
  }

  hold.told
}

pub fn Model.hold(edit self, name: HoldName, terms: HoldTerms) -> Text {
  if terms.from == terms.to { return "ERR a same_currency\n" }
  if @holds.has(name) {
    if @holds[name].terms != terms { return "ERR a name_taken\n" }
    ending = @tell_ending(name) else return @holds[name].answer
    return "ERR a {ending}\n"
  }

  answer = @lasting(terms.min_ms).reply(terms.verb(), terms.amount, terms.from, terms.to)
  if answer.starts_with("ERR") { return answer }
  if @holds.size == max_holds { return "ERR a too_many_holds\n" }
  @holds[name] = @new_hold(terms, answer)
  answer
}

pub fn Model.accept(edit self, name: HoldName, amounts: (Int, Int)) -> Text {
  if not @holds.has(name) { return "ERR a unknown_hold\n" }
  if @holds[name].amounts != amounts { return "ERR a wrong_amounts\n" }
  if @tell_ending(name) is some(ending) and ending != "accepted" { return "ERR a {ending}\n" }
  @holds[name].told = "accepted"
  @holds[name].receipt
}
