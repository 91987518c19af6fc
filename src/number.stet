// The numbers that formulas work with.
//
// They're decimals, so survey figures add up exactly and in any order. Each is carried to 18 places
// but judged and printed at 9. The spare places absorb what a division rounds off, so a pipe that's
// laid at exactly its least cover doesn't fail that check by a hair.
import decimal

pub const one: i128 = 1_000_000_000_000_000_000
const billion: i128 = 1_000_000_000
pub const max_units: i128 = one * 1_000_000_000_000_000

pub type Units = i128 where -max_units <= it <= max_units
pub type Places = Int where 0 <= it <= 9

// `units` counts in steps of 10^-18.
pub data Number { units: Units }

pub table Undefined | message: Str {
  too_large         | "a figure is too large, beyond 10^15"
  division_by_zero  | "it divides by zero"
  negative_root     | "it takes a root of a negative number"
}

fn from_units(units: i128?) -> Number {
  Number { units: Units.of(units else fail Undefined.too_large) else fail Undefined.too_large }
}

pub fn whole(n: Int) -> Number { from_units(i128(n) * one) }

// Reads a decimal such as -12.5 or 2E-3. Places after the 18th are rounded off.
pub fn read(text: Str) -> Number? {
  written = try decimal.split(text)
  (digits, exponent) = written.significant()
  magnitude = try scale_digits(digits, exponent + 18)
  Number { units: try Units.of(if text.starts_with("-") { -magnitude } else { magnitude }) }
}

// Returns `digits` times 10^`exponent`, to the nearest whole number, unless that's out of range.
fn scale_digits(digits: Str, exponent: Int) -> Units? {
  if digits.is_empty() { return 0 }
  kept = digits.size + exponent
  var units: Units = 0
  for at in 0..kept {
    digit = if at < digits.size { try digits[at].to_digit(10) } else { 0 }
    units = try Units.of(units * 10 + digit)
  }

  if digits.get(kept) is some('5'..='9') { Units.of(units + 1) } else { units }
}

// Returns the number in billionths, which is how finely it's compared and printed.
fn Number.billionths(self) -> i128 { @units.div_round(billion, :half_up) else never }

pub fn Number.is_below(self, other: Number) -> Bool { @billionths() < other.billionths() }
pub fn Number.is_same(self, other: Number) -> Bool { @billionths() == other.billionths() }

pub fn Number.is_zero(self) -> Bool {
  claim result == (-500_000_000 < @units < 500_000_000)

  @billionths() == 0
}

pub fn Number.is_negative(self) -> Bool { @billionths() < 0 }

pub fn Number.negated(self) -> Number { Number { units: -@units } }
pub fn Number.abs(self) -> Number { Number { units: @units.abs() } }
pub fn Number.plus(self, other: Number) -> Number { from_units(@units + other.units) }
pub fn Number.minus(self, other: Number) -> Number { from_units(@units - other.units) }

pub fn Number.times(self, other: Number) -> Number {
  from_units(@units.mul_div(other.units, one, :half_even))
}

pub fn Number.divided_by(self, other: Number) -> Number {
  if other.is_zero() { fail Undefined.division_by_zero }
  from_units(@units.mul_div(one, other.units, :half_even))
}

// Rounds to a whole number.
pub fn Number.rounded(self, rounding: Round) -> Number {
  wholes = @billionths().div_round(billion, rounding) else never
  from_units(wholes.checked_mul(one))
}

// Takes the number at 9 places, and counts the tenths that it takes to reach it.
pub fn Number.tenths_up(self) -> Int {
  claim @is_within(result) and not @is_within(result - 1)

  Int(@billionths().div_round(billion / 10, :ceiling) else never)
}

// At 9 places, with a half rounded away from zero, the number is at most this many tenths.
pub spec fn Number.is_within(self, tenths: Int) -> Bool {
  over = @units - tenths * 100_000_000_000_000_000
  over < 500_000_000 or (over == 500_000_000 and @units < 0)
}

// A whole, positive power is as exact as multiplying. Any other is good to 14 significant digits.
pub fn Number.to_power(self, exponent: Number) -> Number {
  if @is_zero() and exponent.is_negative() { fail Undefined.division_by_zero }

  nearest = exponent.rounded(:half_up)
  if not nearest.is_same(exponent) {
    if @is_negative() { fail Undefined.negative_root }
    if @units <= 0 { return whole(0) }  // A hair below zero counts as zero.
    return from_float(@float().pow(exponent.float()))
  }

  if nearest.is_negative() { return from_float(@float().pow(nearest.float())) }
  @multiplied_out(Int(nearest.units / one))
}

fn Number.multiplied_out(self, count: Int) -> Number {
  if count == 0 { return whole(1) }
  half = @multiplied_out(count / 2)
  square = half.times(half)
  if count % 2 == 0 { square } else { square.times(self) }
}

pub fn Number.sqrt(self) -> Number { @to_power(Number { units: one / 2 }) }

fn Number.float(self) -> F64 {
  decimal.text(@units, 18).to_float() else panic("that's a decimal")
}

// Keeps only 14 digits, since the rest of a float's are noise from binary fractions.
fn from_float(float: F64) -> Number {
  (digits, exponent) = float.decimal_digits() else fail Undefined.too_large
  noise = max("{digits.abs()}".size - 14, 0)
  kept = i128(digits).div_round(10.pow(noise), :half_up) else panic("a power of ten isn't 0")
  read("{kept}e{exponent + noise}") else fail Undefined.too_large
}

// Adds up the terms exactly.
pub fn total(terms: [Number]) -> Number {
  claim if succeeds { result.units == terms.sum(term => term.units) }
  claim succeeds == every n in 0..=terms.size {
    -max_units <= terms[..n].sum(term => term.units) <= max_units
  }

  var sum = Number { units: 0 }
  for term in terms { sum = sum.plus(term) }
  sum
}

// Writes the number with exactly this many places.
pub fn Number.fixed(self, places: Places) -> Text {
  count = @billionths().div_round(10.pow(9 - places), :half_up) else panic("a power of ten isn't 0")
  decimal.text(count, places)
}

// Writes the number with at most this many places.
pub fn Number.trimmed(self, places: Places = 9) -> Text { @fixed(places).without_trailing_zeros() }

// Writes 3 places, or enough more for 3 significant digits, so that a slight grade doesn't read
// as 0.
pub fn Number.brief(self) -> Text {
  var places: Places = 3
  while places < 9 and @billionths().abs() < 10.pow(11 - places) { places += 1 }
  @trimmed(places)
}
