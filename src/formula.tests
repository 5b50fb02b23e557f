const treatments: List<Text> = ["A", "5-FU", "20", "-"]

// Returns the coefficient of each treatment above.
fn coefficients(text: Str) -> Text {
  comparison = read(words.split(text), treatments, word => {
    treatments.find(word.text) else panic("the tests only name these treatments")
  })

  comparison.numerators.map(n => Fraction(n, comparison.denominator).exact_text()).join(" ")
}

test "reads signs, coefficients and names that look like either" {
  expect coefficients("5-FU - A") == "-1 1 0 0"
  expect coefficients("- A + 20") == "-1 0 1 0"
  expect coefficients("-2 A + 2 20") == "-2 0 2 0"
  expect coefficients(`1/3 A + 0.5 5-FU + 1/6 20 - "-"`) == "1/3 0.5 1/6 -1"
  expect coefficients("A + A - 2 20") == "2 0 -2 0"
}

test "refuses what isn't a comparison" {
  expect coefficients(
    each("", "-", "A", "A -", "A - - 20", "2 * A - 2 20", `"1" A - 20`)
  ) fails :malformed
  expect coefficients(each("A 20", "1/0 A - 20")) fails :bad_coefficient
  expect coefficients(each("2 A", "A + 20", "0.33 A + 0.66 20 - 5-FU")) fails :unbalanced
  expect coefficients(each("A - A", "0 A")) fails :empty
}
