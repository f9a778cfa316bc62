// The first test case of RFC 4231.
const signed = "Hi There b0344c61d8db38535ca8afceaf0bf12b881dc200c9833da726e9376c2e32cff7"

fn key(byte: u8 = 0x0b) -> FeedKey { FeedKey.of([byte; 20]) else panic("it's long enough") }

expect key().has_signed(signed)
expect key().has_signed("{signed}  \r\n")
expect not key(0x0c).has_signed(signed)
expect FeedKey.of("fifteen letters") is none
expect FeedKey.of("just sixteen ...") is not none

test "changing any byte, or cutting the datagram short, breaks the signature" {
  at = each(0..signed.size)
  var changed = copy signed.bytes
  changed[at] ^= 1
  expect not key().has_signed(changed)
  expect not key().has_signed(signed[..at])
}

// The sixth test case of RFC 4231.
test "every byte of a long key counts" {
  message = "Test Using Larger Than Block-Size Key - Hash Key First"
  datagram = "{message} 60e431591ee0b67f0d8a26aacbf5b77f8e0bc6213728c5140546040f0ee37f54"
  var bytes = List.filled(131, u8(0xaa))
  expect FeedKey.of(bytes)?.has_signed(datagram) == true
  bytes[each(0..131)] ^= 1
  expect FeedKey.of(bytes)?.has_signed(datagram) == false
}

test "nothing can be added to a signed datagram, at either end" {
  expect not key().has_signed(each("1 {signed}", "{signed} 1", "{signed}00"))
}
