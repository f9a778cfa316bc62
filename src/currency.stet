// The currencies that the operator has listed, and the smallest unit and the payout step of each.
import settings

// Three capital letters, such as USD.
pub type Code = [u8; 3]

// How many decimal places the smallest unit has: 2 for cents, and 0 for yen.
pub type Places = Int where 0 <= it <= 9

// Payouts are multiples of this many smallest units: 5 where the smallest coin is 5 centimes.
pub type PayoutStep = Int where 1 <= it <= 1_000_000_000

pub fn name_of(code: Code) -> Text { code[..].utf8_lossy() }

pub data Currency { code: Code, places: Places, step: PayoutStep = 1 }

pub type Currencies { by_code: Map<Code, Currency> }
  claim every code, currency in @by_code { currency.code == code }

// Fails if a name isn't three capital letters.
pub fn Currencies.new(places_by_name: Map<Text, Places>) -> Currencies {
  var by_code = Map<Code, Currency>()
  for name, places in places_by_name {
    code = parse_code(name)
      else fail settings.invalid("--currencies", "{name} isn't three capital letters")
    by_code[code] = Currency { code, places }
  }

  Currencies { by_code }
}

// Takes a list such as `CHF=5,JPY=10`.
pub fn Currencies.set_payout_steps(edit self, list: Str) {
  var named = Set<Code>()
  for entry in list.split(',') {
    (name, some(digits)) = entry.cut('=') else fail bad_steps("must be a list such as CHF=5,JPY=10")
    code = @find(name)?.code else fail bad_steps("{name} isn't in the list of currencies")
    step = parse_step(digits) else fail bad_steps("{name} needs a whole number from 1 to 10^9")
    if not named.add(code) { fail bad_steps("{name} is named twice") }
    @by_code[code].step = step
  }
}

fn bad_steps(reason: LogLine) -> settings.Invalid { settings.invalid("--payout-steps", reason) }

fn parse_step(word: [u8]) -> PayoutStep? { PayoutStep.of(try word.parse_digits(10)) }

pub fn Currencies.find(self, name: [u8]) -> Currency? { @by_code.get(try parse_code(name)) }

pub spec fn Currencies.step_of(self, code: Code) -> PayoutStep { @by_code.get(code)?.step else 1 }

fn parse_code(name: [u8]) -> Code? {
  [a, b, c] = name else return none
  if name.all(letter => letter is 'A'..='Z') { [a, b, c] } else { none }
}

expect parse_code("USD") == ['U', 'S', 'D']
expect parse_code(each("", "US", "USDT", "usd", "U,D")) is none
