import ./fraction { whole }
import ./samples { short_study }
import ./study

// Two sites that each have two arms of 10, and a third with one arm.
fn arms() -> Enrollment {
  short_study("NA1 NB1 SA1 SB1 EB1", "compare B - A").enrollment()
}

// Half of B - A, whose least standard error is the root of 1/40, or 0.158113883008418966599…
fn half_within(limit: Str) -> Goal {
  Goal {
    comparison: study.Comparison { numerators: wholes([-1, 1]), denominator: whole(2) },
    limit: fraction.parse(limit) else panic("it's a number"),
  }
}

fn wholes(numbers: [Int]) -> List<Integer> { numbers.map(number => whole(number)) }

test "weights meet a target only if they cancel and are precise enough, to the last digit" {
  pooled = Weights { numerators: wholes([-1, 1, -1, 1, 0]), denominator: whole(4) }
  expect check_meets(arms(), half_within("0.1581138830084189666"), pooled)
  expect not check_meets(arms(), half_within("0.1581138830084189665"), pooled)

  biased = Weights { numerators: wholes([-3, 2, -3, 2, 2]), denominator: whole(12) }
  expect not check_meets(arms(), half_within("1"), biased)
}

test "a blur counts against a target only if no weights meet it, to the last digit" {
  blur = Blur { site: wholes([0, 0, -1]), treatment: wholes([-1, 1]), period: wholes([0]) }
  expect check_blur(arms().cohorts, half_within("0.1581138830084189665"), blur)
  expect not check_blur(arms().cohorts, half_within("0.1581138830084189666"), blur)

  nothing = Blur { ..blur, treatment: wholes([0, 0]) }
  expect not check_blur(arms().cohorts, half_within("0.0001"), nothing)
}
