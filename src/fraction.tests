fn chance(text: Str) -> Fraction { parse_chance(text) else panic("not a chance") }

test "a chance is read exactly, however it's written" {
  expect chance(each("0.0001", ".00010", "1e-4", "10E-5", "0.000001e+2", "3/30000")).exact()
    == "1/10000"
  expect chance(each("0", "0.", "0/7", "0e5")).exact() == "0/1"
  expect chance(each("1", "1.0", "7/7")).exact() == "1/1"
}

type Places = Int where 0 <= it <= 18

test "a rate means the same as a decimal, with an exponent and as a fraction" (
  number: u64,
  places: Places,
) {
  bottom = Int(10).pow(places)
  top = Int(number % u64(bottom + 1))
  decimal = "{top / bottom}.{(top % bottom).zero_pad(places)}"
  for written in [
    decimal,
    "{top}e-{places}",
    "{decimal}E0",
    "{top}.0e-{places}",
    "{top}/{bottom}",
  ] {
    expect chance(written).exact() == "{top / top.gcd(bottom)}/{bottom / top.gcd(bottom)}"
  }
}

test "anything else is refused" {
  expect parse_chance(each("", ".", "e-4", "1e", "5%", " 0.1", "0.1.2", "nan", "0x1")) is none
  expect parse_chance(each("-0.1", "1.00000000000000000001", "1e1", "3/2", "1/0", "0/0")) is none
  expect parse_chance(each("0.5/2", "1/2/3", "1/", "1e-10000")) is none
}

test "chances that a float can't tell apart are compared exactly" {
  expect chance("1/3").is_at_most(chance("2/6"))
  expect chance("1/3").is_at_most(chance("0.33333333333333333333333334"))
  expect not chance("1/3").is_at_most(chance("0.33333333333333333333333333"))
}

test "a chance is rounded to four digits" {
  expect chance("0").rounded() == "0.000e+00"
  expect chance("1").rounded() == "1.000e+00"
  expect chance("3/64").rounded() == "4.688e-02"
  expect chance("0.123449999").rounded() == "1.234e-01"
  expect chance("0.99994").rounded() == "9.999e-01"
  expect chance("0.99995").rounded() == "1.000e+00"
  expect chance("1e-9999").rounded() == "1.000e-9999"
}

test "a chance has its four digits, however small it is" {
  for zeros in 0..200 {
    exponent = (zeros + 1).zero_pad(2)
    for (digits, kept) in [
      ("1", "1.000"),
      ("10005", "1.001"),
      ("5", "5.000"),
      ("999949", "9.999"),
    ] {
      expect chance("0.{"0".repeat(zeros)}{digits}").rounded() == "{kept}e-{exponent}"
    }
  }
}

test "a number above 1 has its four digits too, however large it is" {
  for zeros in 0..200 {
    for (digits, kept, places) in [(12, "1.200", 1), (10_005, "1.001", 4), (99_995, "1.000", 5)] {
      numerator = Nat.from_u64(u64(3 * digits)).mul(power_of_ten(zeros))
      expect Fraction { numerator, denominator: Nat.from_u64(3) }.rounded()
        == "{kept}e+{(zeros + places).zero_pad(2)}"
    }
  }
}

test "rounding stays within half of the last digit" (numerator: u32, rest: u64) {
  denominator = i128(numerator) + rest + 1
  exact = F64(numerator) / F64(denominator)
  rounded = chance("{numerator}/{denominator}").rounded().to_float() else panic("not a number")
  expect (rounded - exact).abs() <= exact * 0.0005
}
