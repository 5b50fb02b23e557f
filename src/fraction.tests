fn rewritten(text: Str) -> Text? { (try parse(text)).exact_text() }

test "a number is written in lowest terms, as a decimal if it has one" {
  expect rewritten("2") == "2"
  expect rewritten("+2.50") == "2.5"
  expect rewritten("-1/8") == "-0.125"
  expect rewritten(".5") == "0.5"
  expect rewritten("-4/12") == "-1/3"
  expect rewritten("-0") == "0"
  expect rewritten("123456789012345678901234567890/10") == "12345678901234567890123456789"
}

test "anything else isn't a number" {
  expect parse(each("", "-", ".", "1/0", "1/", "/2", "1/-2", "--1", "-+1", "1.2.3", "1e3", "0,5"))
    is none
}

test "what's written reads back as the same number" (numerator: Int, denominator: Int) {
  if denominator == 0 { return }
  number = Fraction(whole(numerator), whole(denominator))
  expect parse(number.exact_text()) == number
  expect number.numerator.mul_int(denominator) == number.denominator.mul_int(numerator)
}

test "a decimal or a fraction is read as exactly what it says" (
  above: u32,
  below: u16,
  is_negative: Bool,
) {
  sign = if is_negative { "-" } else { "" }
  signed = whole(if is_negative { -Int(above) } else { above })
  decimal = "{sign}{above / 1000}.{Int(above % 1000).zero_pad(3)}"
  for (text, divisor) in [(decimal, 1000), ("{sign}{above}/{Int(below) + 1}", Int(below) + 1)] {
    number = parse(text) else panic("it's a number")
    expect number.numerator.mul_int(divisor) == number.denominator.mul(signed)
  }
}

expect Fraction(whole(-2), whole(3)).rounded_text(4) == "-0.6667"
expect Fraction(whole(2999), whole(300)).rounded_text(2) == "10.00"
expect Fraction(whole(1), whole(25)).square_root().exact_text() == "0.2"
expect Fraction(whole(2), power_of_ten(80)).square_root().approximate_text().ends_with("0141")
