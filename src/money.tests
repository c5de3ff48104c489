test "numbers are read exactly" {
  expect parse("12.5") == 12_500_000_000_000
  expect parse("-.25") == -250_000_000_000
  expect parse("1.25E-7") == 125_000
  expect parse("3e2") == 300_000_000_000_000
  expect parse("0e999999999999") == 0
}

test "digits beyond the twelfth place are rounded" {
  expect parse("0.30000000000000004") == parse("0.3")
  expect parse("-0.2999999999999999") == parse("-0.3")
  expect parse("5e-13") == 1 and parse("4e-13") == 0 and parse("9e-14") == 0
}

test "what isn't a number is refused" {
  expect parse(each("", "-", ".", "1,000", "$5", "NaN", "1e", "1.2.3")) fails :not_a_number
  expect parse(each("1e27", "1e999999999999", "999999999999999999999999999")) fails :too_large
}

test "half a cent is rounded away from zero" {
  expect to_cents(convert(parse("0.01"), parse("0.5"))) == 1
  expect to_cents(convert(parse("-0.01"), parse("0.5"))) == -1
  expect to_cents(convert(parse("0.01"), parse("0.499999999999"))) == 0
}

test "amounts are shown with commas and cents" {
  expect plain(123_456_705) == "1,234,567.05" and plain(99_999) == "999.99"
  expect signed(-7) == "-0.07" and signed(0) == "0.00" and signed(100_000) == "+1,000.00"
}

test "an amount reads back as it was shown" (cents: Int) {
  expect parse(signed(cents).replace(",", "")) == i128(cents) * 10_000_000_000
}
