fn n(text: Str) -> Number { read(text) else panic("not a number: {text}") }

test "decimals are read as a spreadsheet writes them" {
  expect n("12.50").trimmed() == "12.5" and n("-.5").trimmed() == "-0.5"
  expect n("2E-3").trimmed() == "0.002" and n("1200").trimmed() == "1200"
  expect n("0.0000000000000000015").units == 2 and n("1e-999").units == 0
  expect n("1e15").units == max_units and n("0e999999999").units == 0
  expect read(each("", "12O", "1,200", "1.2.3", "inf", "1000000000000000.1", "1e999999999")) is none
}

test "what a division rounds off doesn't tip a comparison" {
  two = n("2").divided_by(n("3")).times(n("3"))
  expect two != n("2") and two.is_same(n("2")) and not n("2").is_below(two)
  expect two.rounded(:ceiling) == n("2") and two.minus(n("2")).is_zero()
  expect n("0.1").plus(n("0.2")) == n("0.3")
  expect n("0.9").is_below(n("0.900000001"))
}

test "rounding" {
  expect n("2.5").rounded(:half_up) == n("3") and n("-2.5").rounded(:half_up) == n("-3")
  expect n("-2.1").rounded(:floor) == n("-3") and n("2.000000001").rounded(:ceiling) == n("3")
  expect n("1.005").fixed(2) == "1.01" and n("-0.004").fixed(2) == "0.00"
  expect n("99.5").fixed(0) == "100" and n("99.5").trimmed(0) == "100"
}

test "a brief number keeps three digits, however small it is" {
  expect n("548.12345").brief() == "548.123" and n("0.12345").brief() == "0.123"
  expect n("0.012345").brief() == "0.0123" and n("-0.00041666").brief() == "-0.000417"
  expect n("0.000000002").brief() == "0.000000002" and n("0").brief() == "0"
}

test "powers and roots" {
  expect n("1.1").to_power(n("2")) == n("1.21") and n("-2").to_power(n("3")) == n("-8")
  expect n("1000").to_power(n("8").divided_by(n("3"))) == n("100000000")
  expect n("0.0004").sqrt() == n("0.02") and n("2").sqrt().trimmed() == "1.414213562"
  expect n("2").to_power(n("-2")) == n("0.25") and n("7").to_power(n("0")) == n("1")
  expect n("12345.678").to_power(n("2")) == n("152415765.279684")
}

test "arithmetic with no answer fails" {
  expect n("1").divided_by(n("0")) fails :division_by_zero
  expect n("0").to_power(n("-1")) fails :division_by_zero
  expect n("-4").sqrt() fails :negative_root
  expect n("1e15").plus(n("1")) fails :too_large
  expect n("1e15").times(n("1e15")) fails :too_large
  expect n("10").to_power(n(each("16", "400"))) fails :too_large
}

test "a printed number reads back the same" (number: Number) {
  expect n(number.trimmed()).is_same(number)
}

test "no pair of numbers causes a panic" (a: Number, b: Number) {
  _ = a.times(b) catch _ { a }
  _ = a.divided_by(b) catch _ { a }
  _ = a.to_power(b) catch _ { a }
}

test "a hair below zero has no root above zero" {
  level = n("1").divided_by(n("3")).times(n("3")).minus(n("1"))
  expect level.sqrt() == n("0") and n("-0.0000000004").sqrt() == n("0")
}

test "no number that isn't above zero has a root that is" (units: u32, hundredths: u8) {
  base = Number { units: -i128(units) }
  exponent = Number { units: one / 100 * (1 + hundredths % 99) }
  if base.is_zero() {
    expect base.to_power(exponent) == n("0")
  } else {
    expect base.to_power(exponent) fails :negative_root
  }
}
