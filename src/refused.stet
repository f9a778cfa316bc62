// The latest quotes that were refused for being dated in the future. Anyone can send a copy of one,
// and by then its date may have come.
import ./quote { Quote }

const max_remembered = 100_000

// Quotes are compared by value, since one quote can be written in many ways.
pub type RefusedQuotes { oldest_first: Deque<Quote>, quotes: Set<Quote> }
  claim @oldest_first.size <= max_remembered
  claim every quote: Quote {
    @oldest_first.items().count(other => other == quote) == if @quotes.has(quote) { 1 } else { 0 }
  }

pub fn RefusedQuotes.new() -> RefusedQuotes {
  claim result.list().is_empty()

  RefusedQuotes { oldest_first: Deque(), quotes: Set() }
}

pub fn RefusedQuotes.has(self, quote: Quote) -> Bool {
  claim result == @list().has(quote)

  @quotes.has(quote)
}

pub fn RefusedQuotes.add(edit self, quote: Quote) {
  proved require not @has(quote)
  claim @list() == ((old self).list() + [quote]).last_items(100_000)

  if @oldest_first.size == max_remembered and @oldest_first.pop_front() is some(oldest) {
    @quotes.swap_remove(oldest)
  }

  @oldest_first.push_back(quote)
  @quotes.add(quote)
}

// The quotes that are remembered, oldest first.
pub spec fn RefusedQuotes.list(self) -> [Quote] { @oldest_first.items() }
