import ./samples { Sample }
import ./study { Study }
import ./study_file

fn weights_in(plan: Study) -> Weights? {
  table = Table(plan.design())
  most_precise(table, Precision(table, plan.sizes()), plan.questions[0].comparison)
}

fn written_weights(text: Str) -> Text {
  found = weights_in(study_file.read(text)) else return "none"
  found.numerators.map(numerator => Fraction(numerator, found.denominator).exact_text()).join(" ")
}

test "sites are pooled by the inverse of their variances" {
  // The differences have variances of 1/5 at N and 1/10 at S.
  expect written_weights(
    "group N A 1 10\ngroup N B 1 10\ngroup S A 1 15\ngroup S B 1 30\ncompare B - A"
  ) == "-1/3 1/3 -2/3 2/3"
}

test "groups with the same combination are pooled by size, and a lone group gets nothing" {
  expect written_weights(
    "group N A 1 10\ngroup N A 1 30\ngroup N B 1 5\ngroup S B 1 99\ncompare 0.5 B - 0.5 A"
  ) == "-0.125 -0.375 0.5 0"
}

test "no weights on the basis are more precise" (sample: Sample) {
  plan = study_file.read(sample.text())
  plain = on_basis(Table(plan.design()), plan.questions[0].comparison)
  best = weights_in(plan)
  expect (plain is none) == (best is none)
  if (plain, best) is (some(other), some(chosen)) {
    expect evidence.check_weights(plan.design(), plan.questions[0].comparison, other)

    // Each variance may be a unit out for each group, from rounding.
    rival = scaled_variance(other, plan.sizes()).add_int(plan.groups.size)
    expect scaled_variance(chosen, plan.sizes()).compare(rival) <= 0
  }
}

test "the standard error of two arms of 50 is 0.2" {
  arms = Weights { numerators: [whole(-3), whole(3)], denominator: whole(3) }
  expect standard_error(arms, [50, 50]).exact_text() == "0.2"
}
