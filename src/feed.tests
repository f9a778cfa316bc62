// The first test case of RFC 4231.
const signed = "Hi There b0344c61d8db38535ca8afceaf0bf12b881dc200c9833da726e9376c2e32cff7"

fn key(byte: u8 = 0x0b) -> FeedKey { FeedKey.of([byte; 20]) else panic("it's long enough") }

expect key().has_signed(signed)
expect key().has_signed("{signed}  \r\n")
expect not key(0x0c).has_signed(signed)
expect FeedKey.of("fifteen letters") is none

test "changing any byte, or cutting the datagram short, breaks the signature" {
  at = each(0..signed.size)
  var changed = copy signed.bytes
  changed[at] ^= 1
  expect not key().has_signed(changed)
  expect not key().has_signed(signed[..at])
}
