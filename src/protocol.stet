// What datagrams look like. A request is `VERB ID ARGUMENTS`, and its reply is `OK ID FIELDS` or
// `ERR ID REASON`. README.md has the details.
import ./currency { Currencies, Currency }

// This fits in one packet on any network. The server drops a longer datagram.
pub const max_datagram_size = 1200

const max_id_size = 64

pub table Verb | word: Str {
  currency     | "CURRENCY"
}

// The client chooses the id, and uses it to match a reply to its request.
pub data Request { verb: Verb, id: Str, arguments: List<Str> }

// A reply gives the case's name as its reason.
pub type Refusal = bad_request | unknown_currency

// Returns none for a datagram that must get no reply. That includes any reply, since two servers
// that answered each other's errors would never stop.
pub fn parse_request(datagram: [u8]) -> Request? {
  words = (try datagram.utf8()).words().list()
  [word, id, ..] = words[..] else return none
  verb = try Verb.all.first_where(verb => verb.word == word)
  if not is_id(id) { return none }
  Request { verb, id, arguments: copy words[2..] }
}

fn is_id(word: Str) -> Bool {
  word.size <= max_id_size and word.bytes.all(byte => byte is '!'..='~')
}

pub fn parse_currency(word: Str, currencies: Currencies) -> Currency fails Refusal {
  currencies.find(word) else fail :unknown_currency
}

pub fn ok_reply(id: Str, fields: Str) -> Text { "OK {id} {fields}\n" }

pub fn error_reply(id: Str, refusal: Refusal) -> Text { "ERR {id} {refusal.name}\n" }
