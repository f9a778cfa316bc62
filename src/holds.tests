import ./quote { Quote }
import ./samples { after, eur, gbp, new_book, noon, plain_quote, usd }

const euros = Order { from: eur.code, to: usd.code, goal: :send(100) }

// Holds 100 cents at par, from a quote that's made this long after noon.
fn Holds.hold_at(edit self, name: Str, elapsed: Duration, lifetime: Duration = 30s) {
  var book = new_book()
  quoted_at = noon + elapsed
  quote = Quote { ..plain_quote(eur, usd, 1, 1), quoted_at, expires_at: quoted_at + lifetime }
  _ = book.publish(quote, after(elapsed))
  _ = @hold(name, euros, book, after(elapsed))
}

fn Holds.accept_at(edit self, name: Str, now: Now) { _ = @accept(name, 100, 100, new_book(), now) }

test "a hold is remembered for five minutes after its quote runs out, however the clock is set" {
  var holds = Holds(1)
  holds.hold_at("a", 0s)
  wall = noon + each(-1h, 330s, 1h)
  expect holds.accept_at("a", Now { ..after(330s - 1us), wall }) fails :ended(:expired)
  expect holds.accept_at("a", Now { ..after(330s), wall }) fails :unknown_hold
}

test "the first quote to run out is found by the steady clock" {
  var book = new_book(), holds = Holds(1)
  _ = book.publish(plain_quote(eur, gbp, 1, 1), after(0s))

  // This one expires a second later by the wall clock, and a second sooner by the steady one.
  now = Now { ..after(0s), wall: noon + 2s }
  _ = book.publish(Quote { ..plain_quote(gbp, usd, 1, 1), expires_at: noon + 31s }, now)
  expect holds.hold("a", euros, book, now).expires_at == noon + 30s
  expect holds.accept_at("a", after(329s - 1us)) fails :ended(:expired)
  expect holds.accept_at("a", after(329s)) fails :unknown_hold
}

test "a place is free as soon as any hold is forgotten, even if an older one isn't" {
  var holds = Holds(2)
  holds.hold_at("long", 0s, lifetime: 60s)
  holds.hold_at("short", 1s, lifetime: 9s)
  expect holds.hold_at("new", 310s - 1ms) fails :too_many_holds
  holds.hold_at("new", 310s)
  expect holds.hold_at("short", 310s) fails :too_many_holds
  expect holds.accept_at("long", after(310s)) fails :ended(:expired)
}

test "a name that's used again keeps its new hold when the old one's place is taken" {
  var holds = Holds(2)
  holds.hold_at("a", 0s)
  holds.hold_at("b", 1s)
  holds.hold_at("b", 400s)
  holds.hold_at("c", 400s)
  expect holds.hold_at("a", 400s) fails :too_many_holds
  for name in ["b", "c"] { holds.accept_at(name, after(400s)) }
}

test "forgotten holds don't pile up, however high the limit is" {
  var holds = Holds(Int.max_value())
  for round in 0..10 {
    for i in 0..5 { holds.hold_at("{round}-{i}", round * 330s) }
  }

  expect holds.by_name.size == 5 and holds.places.size == 5
}
