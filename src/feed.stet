// Tells the feed's datagrams from anyone else's. A sender's address can be forged, so the feed
// signs each datagram, and the key itself never crosses the network.
import codec
import settings
import sha256

const min_key_size = 16

pub type FeedKey { bytes: List<u8> } where bytes.size >= min_key_size

pub fn FeedKey.of(key: [u8]) -> FeedKey? {
  if key.size >= min_key_size { FeedKey { bytes: copy key } } else { none }
}

pub fn FeedKey.from_env() -> FeedKey {
  secret = settings.secret("FEED_KEY") else fail settings.invalid("FEED_KEY", "isn't set")
  FeedKey.of(secret.expose().exact_bytes())
    else fail settings.invalid("FEED_KEY", "must have at least {min_key_size} bytes")
}

// The last word must be the HMAC-SHA-256, in hex, of all that comes before the space in front of
// it.
pub fn FeedKey.has_signed(self, datagram: [u8]) -> Bool {
  (message, last_word) = datagram.trim_end().cut_last(' ')
  signature = codec.from_hex(last_word else return false) else return false
  sha256.hmac(@bytes, message).matches(signature)
}
