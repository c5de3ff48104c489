// Amounts in the reporting currency, and the exact numbers that they're worked out from.
import decimal

// This is wide enough that no total of a bill's charges can overflow.
pub type Cents = i128

// A usage, a cost or an exchange rate, as a count of units of its twelfth decimal place.
pub type Fixed = i128

// A cost times an exchange rate, with all 24 of its decimal places.
pub type Converted = i128

const fixed_places = 12
pub const fixed_per_cent: Fixed = 10_000_000_000
const converted_per_cent: i128 = 10_000_000_000_000_000_000_000

pub type NumberError = not_a_number | too_large

// Reads a number such as -12.5 or 1.25E-7. Exports often have the noise of a float in their last
// digits, so anything beyond the twelfth place is rounded and not refused.
pub fn parse(text: Str) -> Fixed {
  written = decimal.split(text) else fail NumberError.not_a_number
  var magnitude: i128 = 0, rounds_up = false

  // This is the power of ten, in Fixed's units, that the last digit stood for.
  var power = written.whole.size + written.exponent + fixed_places
  for digits in [written.whole, written.fraction] {
    for byte in digits.bytes {
      digit = Int(byte) - '0'
      power -= 1
      if power >= 0 { magnitude = append_digit(magnitude, digit) }
      if power == -1 { rounds_up = digit >= 5 }
    }
  }

  while power > 0 and magnitude != 0 {
    magnitude = append_digit(magnitude, 0)
    power -= 1
  }

  if rounds_up { magnitude = add(magnitude, 1) }
  if written.is_negative { -magnitude } else { magnitude }
}

fn append_digit(number: i128, digit: Int) -> i128 {
  add(number.checked_mul(10) else fail NumberError.too_large, digit)
}

pub fn add(a: i128, b: i128) -> i128 { a.checked_add(b) else fail NumberError.too_large }

pub fn convert(cost: Fixed, rate: Fixed) -> Converted {
  cost.checked_mul(rate) else fail NumberError.too_large
}

// Rounds to the nearest cent, with a half going away from zero. Any Converted fits in an Int then.
pub fn to_cents(amount: Converted) -> Int {
  claim result == nearest_cent(amount)

  Int(amount.div_round(converted_per_cent, :half_up) else never)
}

// A cent is written out here, so that a slip in the constant above can't change the claim too.
pub spec fn nearest_cent(amount: Int) -> Int {
  cent = 10.power(24 - 2)
  if amount < 0 { -((cent / 2 - amount) / cent) } else { (amount + cent / 2) / cent }
}

// Formats an amount as in 1,234.50 or -0.07.
pub fn plain(amount: Cents) -> Text {
  digits = (amount.abs() / 100).text()
  var text = if amount < 0 { "-" } else { "" }
  for at, digit in digits.bytes {
    if at > 0 and (digits.size - at) % 3 == 0 { text.push(',') }
    text.push(digit)
  }

  "{text}.{Int(amount.abs() % 100).zero_pad(2)}"
}

// Formats a change, with a plus sign if it's a rise.
pub fn signed(change: Cents) -> Text {
  if change > 0 { "+{plain(change)}" } else { plain(change) }
}
