// The currencies, quotes and key that several modules' tests share.
import codec
import sha256
import ./book { Book, MaxAge }
import ./currency { Currency }
import ./expiry { Now }
import ./feed { FeedKey }
import ./quote { Quote, Rate }

pub const usd = Currency { code: ['U', 'S', 'D'], places: 2 }
pub const eur = Currency { code: ['E', 'U', 'R'], places: 2 }
pub const gbp = Currency { code: ['G', 'B', 'P'], places: 2 }
pub const jpy = Currency { code: ['J', 'P', 'Y'], places: 0 }
pub const kwd = Currency { code: ['K', 'W', 'D'], places: 3 }

pub const noon = Moment.from_seconds(1_800_014_400)

// The time this long after noon, on both clocks.
pub fn after(elapsed: Duration) -> Now {
  Now { wall: noon + elapsed, steady: Clock.monotonic() + elapsed }
}

// An empty book, whose server started an hour before noon.
pub fn new_book(max_age: MaxAge = 60s) -> Book { Book(max_age, started: after(-1h).steady) }

// A quote with no fees, which is made at noon and lasts for 30 seconds.
pub fn plain_quote(base: Currency, counter: Currency, bid: Rate, ask: Rate) -> Quote {
  Quote {
    base,
    counter,
    bid,
    ask,
    fee_bps: 0,
    base_fee: 0,
    counter_fee: 0,
    quoted_at: noon,
    expires_at: noon + 30s,
  }
}

pub const test_key = "a key for the tests only"

pub fn test_feed_key() -> FeedKey { FeedKey.of(test_key) else panic("it's long enough") }

pub fn signed(message: Str, key: [u8] = test_key) -> Text {
  "{message} {codec.hex(sha256.hmac(key, message).to_send())}"
}
