// The evidence for and against meeting a target, and the checks that it has to pass. Least squares
// only proposes evidence. The checks share no code with it, and round nothing.
import big { Integer }
import ./evidence { Weights, check_weights, movement, movement_of, separates }
import ./guarantees { expected_average, value_at }
import ./study { ByFactor, Cohort, Enrollment, Goal }

// A change to the effect of each level. It's evidence against a target if it would move the
// comparison by more than the target times the noise that it takes to hide it. A tangle is a blur
// that it takes no noise to hide.
pub type Blur = ByFactor<List<Integer>>

pub spec fn size_product(cohorts: [Cohort]) -> Int {
  claim result > 0

  last = cohorts.last() else return 1
  size_product(cohorts[..cohorts.size - 1]) * last.size
}

// The sum of each numerator squared over its group's size, times the product of the sizes.
pub spec fn scaled_variance(cohorts: [Cohort], numerators: [Integer]) -> Int {
  last = cohorts.last() else return 0
  earlier = cohorts[..cohorts.size - 1]
  scaled_variance(earlier, numerators) * last.size
    + square(value_at(numerators, earlier.size)) * size_product(earlier)
}

pub spec fn square(number: Int) -> Int { number * number }

// The weights cancel, and their standard error is at most the limit.
pub spec fn meets(enrollment: Enrollment, goal: Goal, weights: Weights) -> Bool {
  separates(enrollment.design(), goal.comparison, weights)
    and is_precise(enrollment.cohorts, goal, weights)
}

pub spec fn is_precise(cohorts: [Cohort], goal: Goal, weights: Weights) -> Bool {
  scaled_variance(cohorts, weights.numerators) * square(goal.limit.denominator.value())
    <= size_product(cohorts) * square(goal.limit.numerator.value() * weights.denominator.value())
}

pub fn check_meets(enrollment: Enrollment, goal: Goal, weights: Weights) -> Bool {
  claim if result { meets(enrollment, goal, weights) }

  check_weights(enrollment.design(), goal.comparison, weights)
    and check_precise(enrollment.cohorts, goal, weights)
}

pub fn check_precise(cohorts: [Cohort], goal: Goal, weights: Weights) -> Bool {
  require weights.numerators.size == cohorts.size

  claim result == is_precise(cohorts, goal, weights)

  var variance = Integer.from_int(0), product = Integer.from_int(1)
  for index, cohort in cohorts {
    invariant variance.value() == scaled_variance(cohorts[..index], weights.numerators)
    invariant product.value() == size_product(cohorts[..index])

    variance = variance.mul_int(cohort.size).add(squared(weights.numerators[index]).mul(product))
    product = product.mul_int(cohort.size)
  }

  allowed = product.mul(squared(goal.limit.numerator.mul(weights.denominator)))
  variance.mul(squared(goal.limit.denominator)).compare(allowed) <= 0
}

// The square of the noise that would hide a change: how far it moves each patient, squared and
// added up.
pub spec fn signal_of(cohorts: [Cohort], blur: Blur) -> Int {
  cohorts.sum(cohort => cohort.size * square(expected_average(blur, cohort.cell)))
}

pub spec fn blurs(cohorts: [Cohort], goal: Goal, blur: Blur) -> Bool {
  blur.treatment.size == goal.comparison.numerators.size
    and square(movement_of(blur, goal.comparison) * goal.limit.denominator.value())
      > signal_of(cohorts, blur)
        * square(goal.limit.numerator.value() * goal.comparison.denominator.value())
}

pub fn check_blur(cohorts: [Cohort], goal: Goal, blur: Blur) -> Bool {
  claim if result { blurs(cohorts, goal, blur) }

  if blur.treatment.size != goal.comparison.numerators.size { return false }
  var signal = Integer.from_int(0)
  for index, cohort in cohorts {
    invariant signal.value() == signal_of(cohorts[..index], blur)

    cell = cohort.cell
    shift = blur.site[cell.site].add(blur.treatment[cell.treatment]).add(blur.period[cell.period])
    signal = signal.add(squared(shift).mul_int(cohort.size))
  }

  hidden = signal.mul(squared(goal.limit.numerator.mul(goal.comparison.denominator)))
  squared(movement(blur, goal.comparison).mul(goal.limit.denominator)).compare(hidden) > 0
}

fn squared(number: Integer) -> Integer {
  claim result.value() == square(number.value())

  number.mul(number)
}
