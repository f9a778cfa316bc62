// Gives the service and the slow model the same actions, and expects the same replies.
import random
import ../currency { Currencies, Places }
import ../exchange { Amount }
import ../samples { signed, test_feed_key }
import ../service { Service, ask }
import ./inputs {
  Action, action_with_holds, any_magnitude, any_payout_steps, coarse_action, hold_terms,
  ordinary_terms, steps_of_one,
}
import ./model {
  HoldName, HoldTerms, Model, Money, PayoutSteps, QuoteTerms, SentQuote, field, max_age_ms,
  max_holds,
}

fn new_service(payout_steps: PayoutSteps = steps_of_one) -> Service {
  var currencies = Currencies(Map.of(Money.all, money => (Text(money.code), Places(money.places))))
  entries = Money.all.map(money => "{money.code}={payout_steps[Int(money)]}")
  currencies.set_payout_steps(entries.join(","))
  Service(currencies, test_feed_key(), max_age_ms * 1ms, Clock.monotonic(), max_holds)
}

fn QuoteTerms.rate_text(self, billionths: Int) -> Text {
  if @has_exponents { return "{billionths}e-9" }
  "{billionths / 10.pow(9)}.{(billionths % 10.pow(9)).zero_pad(9)}"
}

fn SentQuote.datagram(self) -> Text {
  terms = @terms
  rates = "{terms.rate_text(terms.bid())} {terms.rate_text(terms.ask())}"
  fees = "{terms.fee_bps} {terms.base_fee} {terms.counter_fee}"
  times = "{@quoted_ms} {@quoted_ms + terms.lifetime_ms}"
  signed("QUOTE q {terms.base.code} {terms.counter.code} {rates} {fees} {times}")
}

// Gives both the same `HOLD`, and returns the reply that they agree on.
fn compare_hold(
  edit service: Service,
  edit model: Model,
  name: HoldName,
  terms: HoldTerms,
) -> Text {
  order = "{terms.verb()} {terms.amount} {terms.from.code} {terms.to.code}"
  reply =
    ask(edit service, "HOLD a h{name} {order} {terms.min_ms}", model.wall_ms, model.elapsed_ms)
  expect reply == model.hold(name, terms)
  reply
}

fn compare_accept(
  edit service: Service,
  edit model: Model,
  name: HoldName,
  amounts: (Int, Int),
) -> Text {
  reply =
    ask(edit service, "ACCEPT a h{name} {amounts.0} {amounts.1}", model.wall_ms, model.elapsed_ms)
  expect reply == model.accept(name, amounts)
  reply
}

// Takes the actions, asks for a price between every two currencies, and returns all the replies.
// The server has been running for `elapsed_ms` before the first action.
fn compare_with_model(
  actions: [Action],
  amount: Amount,
  elapsed_ms: Int = 60_000,
  payout_steps: PayoutSteps = steps_of_one,
) -> List<Text> {
  var service = new_service(payout_steps), model = Model { elapsed_ms, payout_steps }
  var sent = List<SentQuote>(), replies = List<Text>()
  for action in actions {
    quote = match action {
      :publish(terms) => SentQuote { terms, quoted_ms: model.wall_ms - terms.age_ms }
      :resend(_) if sent.is_empty() => continue
      :resend(index) => sent[index % sent.size]
      :wait(ms) => {
        model.wait(ms)
        continue
      }
      :set_clock(ms) => {
        model.set_clock(ms)
        continue
      }
      :idle => {
        model.wait(300_000)
        continue
      }
      :hold(name, terms) => {
        replies.push(compare_hold(edit service, edit model, name, terms))
        continue
      }
      :hold_again(name) => {
        terms = model.holds.get(name)?.terms else continue
        replies.push(compare_hold(edit service, edit model, name, terms))
        continue
      }
      :accept(name) => {
        amounts = model.holds.get(name)?.amounts else (1, 1)
        replies.push(compare_accept(edit service, edit model, name, amounts))
        continue
      }
      :accept_other_amounts(name) => {
        replies.push(compare_accept(edit service, edit model, name, (1, 1)))
        continue
      }
    }

    reply = ask(edit service, quote.datagram(), model.wall_ms, model.elapsed_ms)
    expect reply == model.publish(quote)
    sent.push(quote)
    replies.push(reply)
  }

  for from in Money.all {
    for to in Money.all.filter(money => money != from) {
      for verb in ["SEND", "DELIVER"] {
        reply = ask(
          edit service,
          "{verb} a {amount} {from.code} {to.code}",
          model.wall_ms,
          model.elapsed_ms,
        )
        expect reply == model.reply(verb, amount, from, to)
        replies.push(reply)
      }
    }
  }

  replies
}

test "every reply agrees with the model" (actions: List<Action>, amount: Amount, elapsed_ms: u16) {
  _ = compare_with_model(actions, amount, elapsed_ms)
}

test "every reply agrees with the model, whatever the payout steps are" (
  actions: List<Action>,
  amount: Amount,
  payout_steps: PayoutSteps,
) {
  _ = compare_with_model(actions, amount, payout_steps: payout_steps)
}

// Generated actions seldom leave many quotes fresh at once, so this makes long chains compete.
test "prices in a busy market agree with the model" {
  var rng = random.new(1), replies = List<Text>()
  for _ in 0..100 {
    actions = List.filled_by(20, _ => Action.publish(ordinary_terms(edit rng)))
    replies.append(compare_with_model(actions, any_magnitude(edit rng)))
  }

  for legs in 1..=3 {
    expect replies.count(reply => reply.count(",") == legs) > 200
  }
}

test "prices agree with the model for rates and fees of every size" {
  var rng = random.new(2), replies = List<Text>()
  for _ in 0..100 {
    actions = List.filled_by(20, _ => Action.publish(QuoteTerms {
      ..ordinary_terms(edit rng),
      rates: (any_magnitude(edit rng), any_magnitude(edit rng)),
      fee_bps: rng.below(10_000),
      base_fee: any_magnitude(edit rng) - 1,
      counter_fee: any_magnitude(edit rng) - 1,
    }))

    replies.append(compare_with_model(actions, any_magnitude(edit rng)))
  }

  expect replies.count(reply => reply == "ERR a unconvertible_amount\n") > 100
  for legs in 1..=3 {
    expect replies.count(reply => reply.count(",") == legs) > 100
  }
}

test "replies agree with the model when quotes clash, chains tie and the clock is set" {
  var rng = random.new(3), replies = List<Text>()
  for _ in 0..300 {
    actions = List.filled_by(40, _ => coarse_action(edit rng))
    replies.append(compare_with_model(actions, 100))
    replies.append(compare_with_model(actions, 100, elapsed_ms: 0))
  }

  expect replies.count(reply => reply == "ERR q before_start\n") > 500
  for start in ["OK q", "ERR q superseded", "ERR q dated_in_future", "OK a", "ERR a no_chain"] {
    expect replies.count(reply => reply.starts_with(start)) > 1_000
  }
}

test "holds agree with the model as quotes are replaced or withdrawn, and the clock is set" {
  var rng = random.new(4), replies = List<Text>()
  for _ in 0..200 {
    actions = List.filled_by(300, _ => action_with_holds(edit rng))
    replies.append(compare_with_model(actions, 100))
  }

  expect replies.count(reply => reply.starts_with("OK a chain=")) > 100
  for reason in [
    "accepted", "expired", "withdrawn", "name_taken", "too_many_holds", "unknown_hold",
    "wrong_amounts",
  ] {
    expect replies.count(reply => reply == "ERR a {reason}\n") > 100
  }
}

test "receipts agree with the model for amounts of every size, after the market has moved" {
  var rng = random.new(5), receipts = List<Text>()
  for _ in 0..100 {
    var actions = List.filled_by(20, _ => Action.publish(ordinary_terms(edit rng)))
    for name in 0..max_holds {
      actions.push(:hold(name, hold_terms(edit rng, any_magnitude(edit rng), Money.all.size)))
    }

    actions.append(List.filled_by(20, _ => Action.publish(QuoteTerms {
      ..ordinary_terms(edit rng),
      age_ms: 0,
    })))

    for name in 0..max_holds { actions.push(:accept(name)) }
    receipts.append(compare_with_model(actions, 100).filter(reply => reply.contains("fees=")))
  }

  for legs in 1..=3 {
    expect receipts.count(receipt => field(receipt, "chain").count(",") == legs) > 20
  }
}

test "prices and receipts agree with the model for payout steps of every size" {
  var rng = random.new(6), replies = List<Text>()
  for round in 0..150 {
    // Some amounts are within a step of the largest.
    amount = if round % 5 == 0 { 10.pow(18) - rng.below(1_000) } else { any_magnitude(edit rng) }
    var actions = List.filled_by(20, _ => Action.publish(ordinary_terms(edit rng)))
    for name in 0..max_holds {
      actions.push(:hold(name, hold_terms(edit rng, amount, Money.all.size)))
      actions.push(:hold_again(name))
      actions.push(:accept(name))
    }

    replies.append(compare_with_model(actions, amount, payout_steps: any_payout_steps(edit rng)))
  }

  expect replies.count(reply => reply == "ERR a unconvertible_amount\n") > 100
  receipts = replies.filter(reply => reply.contains("fees="))
  for legs in 1..=3 {
    expect replies.count(reply => reply.contains("send=") and reply.count(",") == legs) > 200
    expect receipts.count(receipt => field(receipt, "chain").count(",") == legs) > 20
  }
}
