// What the evidence behind a target's verdict means for the statistician. Nothing here runs.
import big { Integer }
import ./evidence { Weights, movement_of }
import ./guarantees { estimate, expected_average, truth, value_at, weights_are_unbiased }
import ./room { has_room, is_allowed, patients_in }
import ./standing { Ceiling, Standing, is_earned }
import ./study { Cell, Cohort, Enrollment, Goal, Study }
import ./target_evidence { Blur, blurs, meets, scaled_variance, signal_of, size_product, square }
import ./target_plan { TargetPlan, works }

// A target is met exactly when there are weights that meet it.
pub proof fn only_a_met_target_has_weights(
  study: Study,
  goal: Goal,
  standing: Standing,
  weights: Weights,
) {
  require is_earned(study, goal, standing), meets(study.enrollment(), goal, weights)

  claim standing is :met(_)

  planned = study.enrollment()
  match standing {
    :met(_) => {}
    :missed(blur) => a_blur_rules_out_weights(planned, goal, blur, weights)
    :out_of_reach(ceiling) => {
      less_signal_still_blurs(
        planned.cohorts + ceiling.filling,
        planned.cohorts,
        goal,
        ceiling.blur,
      )
      a_blur_rules_out_weights(planned, goal, ceiling.blur, weights)
    }
  }
}

// Once the plan is pasted in, each of its targets is called met.
pub proof fn the_plan_settles_the_verdict(
  study: Study,
  plan: TargetPlan,
  index: Size,
  amended: Study,
  standing: Standing,
) {
  require works(study, plan), index < plan.goals.size
  require amended.enrollment() == study.enrollment().with_cohorts(plan.added)
  require is_earned(amended, plan.goals[index], standing)

  claim standing is :met(_)

  only_a_met_target_has_weights(amended, plan.goals[index], standing, plan.weights[index])
}

// If a target is out of reach, no groups within the caps and bans would meet it, with any weights.
pub proof fn out_of_reach_rules_out_every_plan(
  study: Study,
  goal: Goal,
  standing: Standing,
  added: [Cohort],
  amended: Enrollment,
  weights: Weights,
) {
  require is_earned(study, goal, standing), standing is :out_of_reach(_)
  require is_allowed(study, added), amended == study.enrollment().with_cohorts(added)

  claim not meets(amended, goal, weights)

  if standing is :out_of_reach(ceiling) {
    nothing_allowed_is_clearer(study, goal, ceiling, added)
    a_blur_rules_out_weights(amended, goal, ceiling.blur, weights)
  }
}

// A blur that holds with every combination full holds with any groups that are allowed.
pub proof fn nothing_allowed_is_clearer(
  study: Study,
  goal: Goal,
  ceiling: Ceiling,
  added: [Cohort],
) {
  require is_earned(study, goal, :out_of_reach(ceiling)), is_allowed(study, added)

  spec planned = study.enrollment().cohorts
  claim blurs(planned + added, goal, ceiling.blur)

  // The filling leaves no room, so it has at least as many patients in each combination.
  prove every cohort in added {
    patients_in(added, cohort.cell) <= patients_in(ceiling.filling, cohort.cell)
  }

  fewer_patients_give_less_signal(added, ceiling.filling, ceiling.blur)
  less_signal_still_blurs(planned + ceiling.filling, planned + added, goal, ceiling.blur)
}

// No weights at all can meet a goal that has a blur.
pub proof fn a_blur_rules_out_weights(
  enrollment: Enrollment,
  goal: Goal,
  blur: Blur,
  weights: Weights,
) {
  require blurs(enrollment.cohorts, goal, blur)

  claim not meets(enrollment, goal, weights)

  if meets(enrollment, goal, weights) {
    cohorts = enrollment.cohorts
    design = enrollment.design()
    weights_are_unbiased(design, goal.comparison, weights, blur)
    prove truth(goal.comparison, blur.treatment) == movement_of(blur, goal.comparison)
    same_shift(cohorts, design.cells, weights, blur, cohorts.size)
    cauchy_schwarz(cohorts, weights.numerators, blur)
    the_bounds_clash(
      shift: weighted_shift(cohorts, weights.numerators, blur),
      variance: scaled_variance(cohorts, weights.numerators),
      product: size_product(cohorts),
      signal: signal_of(cohorts, blur),
      movement: movement_of(blur, goal.comparison),
      weight_scale: weights.denominator.value(),
      comparison_scale: goal.comparison.denominator.value(),
      above: goal.limit.numerator.value(),
      below: goal.limit.denominator.value(),
    )
  }
}

// How far the blur would move the weighted averages, times the weights' denominator.
spec fn weighted_shift(cohorts: [Cohort], numerators: [Integer], blur: Blur) -> Int {
  last = cohorts.last() else return 0
  weighted_shift(cohorts[..cohorts.size - 1], numerators, blur)
    + value_at(numerators, cohorts.size - 1) * expected_average(blur, last.cell)
}

proof fn same_shift(cohorts: [Cohort], cells: [Cell], weights: Weights, blur: Blur, count: Int) {
  require cells.size == cohorts.size, 0 <= count <= cells.size
  require every index, cohort in cohorts { cells[index] == cohort.cell }

  claim weighted_shift(cohorts[..count], weights.numerators, blur)
    == estimate(cells[..count], weights, blur)

  if count > 0 { same_shift(cohorts, cells, weights, blur, count - 1) }
}

// The square of the shift is at most the variance times the signal.
proof fn cauchy_schwarz(cohorts: [Cohort], numerators: [Integer], blur: Blur) {
  spec shift = weighted_shift(cohorts, numerators, blur)
  spec signal = signal_of(cohorts, blur)
  spec variance = scaled_variance(cohorts, numerators)
  spec product = size_product(cohorts)
  claim signal >= 0 and square(shift) * product <= variance * signal

  // The first of these settles it if there's any signal, and the second if there's none.
  sum_of_squares(cohorts, numerators, blur, signal, shift)
  sum_of_squares(cohorts, numerators, blur, shift * product, variance + 1)
}

// The sum of (a × weight - b × size × shift)² / size over the groups isn't negative.
spec fn is_square_sum(
  shift: Int,
  signal: Int,
  variance: Int,
  product: Int,
  a: Int,
  b: Int,
) -> Bool {
  variance >= 0 and 2 * a * b * shift * product <= a * a * variance + b * b * signal * product
}

proof fn sum_of_squares(cohorts: [Cohort], numerators: [Integer], blur: Blur, a: Int, b: Int) {
  claim is_square_sum(
    weighted_shift(cohorts, numerators, blur),
    signal_of(cohorts, blur),
    scaled_variance(cohorts, numerators),
    size_product(cohorts),
    a,
    b,
  )

  if cohorts.last() is some(last) {
    earlier = cohorts[..cohorts.size - 1]
    sum_of_squares(earlier, numerators, blur, a, b)
    one_more_square(
      weighted_shift(earlier, numerators, blur),
      signal_of(earlier, blur),
      scaled_variance(earlier, numerators),
      size_product(earlier),
      a,
      b,
      weight: value_at(numerators, earlier.size),
      size: last.size,
      moved: expected_average(blur, last.cell),
    )
  }
}

proof fn one_more_square(
  shift: Int,
  signal: Int,
  variance: Int,
  product: Int,
  a: Int,
  b: Int,
  weight: Int,
  size: Int,
  moved: Int,
) {
  require is_square_sum(shift, signal, variance, product, a, b), product > 0, size > 0

  claim is_square_sum(
    shift + weight * moved,
    signal + size * square(moved),
    variance * size + square(weight) * product,
    product * size,
    a,
    b,
  )

  scale_both(0, square(a * weight - b * size * moved), product)
}

proof fn the_bounds_clash(
  shift: Int,
  variance: Int,
  product: Int,
  signal: Int,
  movement: Int,
  weight_scale: Int,
  comparison_scale: Int,
  above: Int,
  below: Int,
) {
  require product > 0, weight_scale > 0, signal >= 0
  require shift * comparison_scale == movement * weight_scale
  require square(shift) * product <= variance * signal
  require variance * square(below) <= product * square(above * weight_scale)

  claim square(movement * below) <= signal * square(above * comparison_scale)

  // The two bounds give this one, which is for the shift. The rest turns the shift into the
  // movement.
  cancel(square(shift * below), signal * square(above * weight_scale), product)
  scale_both(square(shift * below), signal * square(above * weight_scale), square(comparison_scale))

  // Both sides now have the weights' denominator squared as a factor.
  cancel(square(movement * below), signal * square(above * comparison_scale), square(weight_scale))
}

proof fn scale_both(less: Int, more: Int, factor: Int) {
  require less <= more, factor >= 0

  claim less * factor <= more * factor
}

proof fn cancel(less: Int, more: Int, factor: Int) {
  require less * factor <= more * factor, factor > 0

  claim less <= more
}

proof fn less_signal_still_blurs(more: [Cohort], fewer: [Cohort], goal: Goal, blur: Blur) {
  require blurs(more, goal, blur), signal_of(fewer, blur) <= signal_of(more, blur)

  claim blurs(fewer, goal, blur)
}

// This takes the combinations out of both lists, one at a time.
proof fn fewer_patients_give_less_signal(fewer: [Cohort], more: [Cohort], blur: Blur) {
  require every cohort in fewer {
    patients_in(fewer, cohort.cell) <= patients_in(more, cohort.cell)
  }

  decreases fewer.size

  claim signal_of(fewer, blur) <= signal_of(more, blur)

  if fewer.last() is some(last) {
    cell = last.cell
    take_out(fewer, cell, blur)
    take_out(more, cell, blur)
    fewer_patients_give_less_signal(without(fewer, cell), without(more, cell), blur)
  }
}

spec fn without(cohorts: [Cohort], cell: Cell) -> [Cohort] {
  cohorts.filter(cohort => cohort.cell != cell)
}

proof fn take_out(cohorts: [Cohort], cell: Cell, blur: Blur) {
  claim signal_of(cohorts, blur)
    == signal_of(without(cohorts, cell), blur)
      + patients_in(cohorts, cell) * square(expected_average(blur, cell))
  claim every other: Cell {
    if other != cell {
      patients_in(without(cohorts, cell), other) == patients_in(cohorts, other)
    }
  }

  if cohorts.size > 0 { take_out(cohorts[..cohorts.size - 1], cell, blur) }
}
