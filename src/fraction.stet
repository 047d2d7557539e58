// Exact fractions, for chances, expected counts and ratios, and how they're read and printed.
import big { Nat }

// It needn't be in its lowest terms.
pub data Fraction { numerator: Nat, denominator: Nat } where not denominator.is_zero()

pub fn Fraction.is_at_most(self, limit: Fraction) -> Bool {
  claim result
    == (@numerator.value() * limit.denominator.value()
      <= limit.numerator.value() * @denominator.value())

  @numerator.mul(limit.denominator).compare(limit.numerator.mul(@denominator)) <= 0
}

pub fn Fraction.lowest_terms(self) -> (Nat, Nat) {
  common = @numerator.gcd(@denominator)
  (quotient(@numerator, common), quotient(@denominator, common))
}

// The fraction in its lowest terms, such as 3/64. Zero is 0/1.
pub fn Fraction.exact(self) -> Text {
  (numerator, denominator) = @lowest_terms()
  "{numerator}/{denominator}"
}

// Four significant digits, such as 4.688e-02, with a half rounded up. This uses no floats, so it
// never underflows to 0.
pub fn Fraction.rounded(self) -> Text {
  if @numerator.is_zero() { return "0.000e+00" }

  // A bit is less than a third of a digit, so this many places give at least five digits.
  places = 6 + max(@denominator.bit_length() - @numerator.bit_length(), 0) / 3
  digits = quotient(@numerator.mul(power_of_ten(places)), @denominator).decimal()
  leading = digits[..5].to_int() else panic("a number's digits are a number")

  // This has five digits if 9.9995 or more was rounded up to 10.
  kept = "{(leading + 5) / 10}"
  exponent = digits.size - 1 - places + (kept.size - 4)
  sign = if exponent < 0 { "-" } else { "+" }
  "{kept[..1]}.{kept[1..4]}e{sign}{exponent.abs().zero_pad(2)}"
}

// Reads a number from 0 to 1, such as 0.0001, 1/10000 or 1e-4.
pub fn parse_chance(text: Str) -> Fraction? {
  (top, bottom) = text.cut('/')
  chance = try if bottom is some(digits) { parse_fraction(top, digits) } else { parse_decimal(top) }
  if chance.numerator.compare(chance.denominator) > 0 { return none }
  chance
}

fn parse_fraction(top: Str, bottom: Str) -> Fraction? {
  numerator = try Nat.parse_decimal(top, top.size)
  denominator = try Nat.parse_decimal(bottom, bottom.size)
  if denominator.is_zero() { return none }
  Fraction { numerator, denominator }
}

// A power of ten is written out in full, so a few more digits in its exponent would fill the
// memory.
type Exponent = Int where -9999 <= it <= 9999

fn parse_decimal(text: Str) -> Fraction? {
  lower = text.lower_ascii()
  (mantissa, written_exponent) = lower.cut('e')
  exponent = try Exponent.of(try (written_exponent else "0").to_int())
  (whole, written_decimals) = mantissa.cut('.')
  decimals = written_decimals else ""
  digits = try Nat.parse_decimal("{whole}{decimals}", mantissa.size)
  Fraction {
    numerator: digits.mul(power_of_ten(max(exponent, 0))),
    denominator: power_of_ten(decimals.size + max(-exponent, 0)),
  }
}

fn power_of_ten(exponent: Size) -> Nat { Nat.from_u64(10).pow(exponent) }

fn quotient(dividend: Nat, divisor: Nat) -> Nat {
  division = dividend.div_rem(divisor) else panic("a denominator is never 0")
  division.quotient
}
