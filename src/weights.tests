import ./samples { Sample }
import ./study { Study }
import ./study_file

fn weights_in(study: Study) -> Weights? {
  table = Table(study.design())
  most_precise(table, Precision(table, study.sizes()), study.questions[0].comparison)
}

fn written_weights(text: Str) -> Text {
  found = weights_in(study_file.read(text)) else return "none"
  found.numerators.map(numerator => Fraction(numerator, found.denominator).exact_text()).join(" ")
}

test "sites are pooled by the inverse of their variances" {
  // The differences have variances of 1/5 at N and 1/10 at S.
  expect written_weights(
    "group N A 1 10\ngroup N B 1 10\ngroup S A 1 15\ngroup S B 1 30\ncompare B - A"
  ) == "-1/3 1/3 -2/3 2/3"
}

test "groups with the same combination are pooled by size, and a lone group gets nothing" {
  expect written_weights(
    "group N A 1 10\ngroup N A 1 30\ngroup N B 1 5\ngroup S B 1 99\ncompare 0.5 B - 0.5 A"
  ) == "-0.125 -0.375 0.5 0"
}

test "no weights on the basis beat least squares, and shortening costs at most 0.1%" (
  sample: Sample,
) {
  study = study_file.read(sample.text())
  table = Table(study.design())
  comparison = study.questions[0].comparison
  plain = on_basis(table, comparison)
  expect (plain is none) == (weights_in(study) is none)
  if (plain, weights_in(study)) is (some(other), some(chosen)) {
    expect evidence.check_weights(study.design(), comparison, other)
    best = least_squares(table, Precision(table, study.sizes()), comparison)
    least = scaled_variance(best, study.sizes())

    // Each variance may be a unit out for each group, from rounding.
    expect least.compare(scaled_variance(other, study.sizes()).add_int(study.groups.size)) <= 0
    expect scaled_variance(chosen, study.sizes()).mul_int(1000).compare(least.mul_int(1001)) <= 0
  }
}

fn uneven_wedge(formula: Str) -> Study {
  var text = "compare {formula}\n"
  for site in 0..20 {
    for period in 0..6 {
      treatment = if period > site % 5 { "B" } else { "A" }
      text.add(
        "group S{site} {treatment} P{period} {20 + (site * 37 + period * period * 11) % 53}\n"
      )
    }
  }

  study_file.read(text)
}

test "an uneven stepped wedge gets short weights that still cancel exactly" {
  study = uneven_wedge(each("B - A", "1/3 B - 1/3 A"))
  table = Table(study.design())
  comparison = study.questions[0].comparison
  best = least_squares(table, Precision(table, study.sizes()), comparison)
  chosen = weights_in(study) else panic("a stepped wedge is separable")
  expect best.denominator.decimal().size > 30 and chosen.denominator.decimal().size <= 7
  expect evidence.check_weights(study.design(), comparison, chosen)
}

test "small coefficients get more decimal places, so that shortening still costs at most 0.1%" {
  plain = uneven_wedge("B - A")
  table = Table(plain.design())
  best = least_squares(table, Precision(table, plain.sizes()), plain.questions[0].comparison)
  small = weights_in(uneven_wedge("0.001 B - 0.001 A")) else panic("a stepped wedge is separable")
  expect small.denominator.decimal().size <= 10

  enlarged = Weights { ..small, numerators: small.numerators.map(n => n.mul_int(1000)) }
  expect evidence.check_weights(plain.design(), plain.questions[0].comparison, enlarged)
  least = scaled_variance(best, plain.sizes())
  expect scaled_variance(enlarged, plain.sizes()).mul_int(1000).compare(least.mul_int(1001)) <= 0
}

test "weights keep as many decimal places as it takes to meet a target" {
  study = uneven_wedge("B - A")
  table = Table(study.design())
  precision = Precision(table, study.sizes())
  comparison = study.questions[0].comparison
  least = (precision.fit.least_variance(comparison) else panic("it's separable")).square_root()
  scale = power_of_ten(20)
  nearest = divide_rounded(least.numerator.mul(scale), least.denominator)

  just_below = Goal { comparison, limit: Fraction(nearest.sub_int(1), scale) }
  expect meeting(table, precision, study.enrollment().cohorts, just_below) is none

  just_above = Goal { comparison, limit: Fraction(nearest.add_int(1), scale) }
  usual = weights_in(study) else panic("it's separable")
  found = meeting(table, precision, study.enrollment().cohorts, just_above) else panic("it's met")
  expect not target_evidence.check_meets(study.enrollment(), just_above, usual)
  expect target_evidence.check_meets(study.enrollment(), just_above, found)
  expect found.denominator.decimal().size <= 15
}

test "the standard error of two arms of 50 is 0.2" {
  arms = Weights { numerators: [whole(-3), whole(3)], denominator: whole(3) }
  expect standard_error(arms, [50, 50]).exact_text() == "0.2"
}
