// Finds weights on the group averages for a comparison.
import big { Integer }
import ./effects { Table }
import ./elimination
import ./evidence { Weights }
import ./fit { Fit }
import ./fraction { Fraction, divide_exactly, divide_rounded, gcd, power_of_ten, whole }
import ./study { Cohort, Comparison, Goal, GroupSize }
import ./target_evidence { check_precise }
import ./vector { Entry, Vector }

// The planned groups' sizes, and their fit, which is made once for all comparisons.
pub type Precision { sizes: List<GroupSize>, pub readonly fit: Fit }

pub fn Precision.new(table: Table, take sizes: List<GroupSize>) -> Precision {
  fit = Fit(table.columns, table.design.cells, sizes.map(size => whole(size)))
  Precision { sizes, fit }
}

// Returns short weights that cancel exactly, with a variance that's within 0.1% of the least
// possible. Returns none if no weights cancel.
pub fn most_precise(table: Table, precision: Precision, comparison: Comparison) -> Weights? {
  if not table.shortfall(comparison).is_zero() { return none }
  best = least_squares(table, precision, comparison)
  unscaled(shortened(table, precision.sizes, comparison, best, _ => true), comparison)
}

// The same, with as many more decimal places as it takes to meet the goal. Returns none if no
// weights meet it.
pub fn meeting(table: Table, precision: Precision, cohorts: [Cohort], goal: Goal) -> Weights? {
  comparison = goal.comparison
  if not precision.fit.can_meet(goal) { return none }
  best = least_squares(table, precision, comparison)
  found = shortened(table, precision.sizes, comparison, best, candidate => {
    check_precise(cohorts, goal, unscaled(candidate, comparison))
  })

  unscaled(found, comparison)
}

// Turns weights for a comparison times its denominator into weights for the comparison.
fn unscaled(take weights: Weights, comparison: Comparison) -> Weights {
  Weights { ..weights, denominator: weights.denominator.mul(comparison.denominator) }
}

// With uneven sizes, the very best weights are fractions of hundreds of digits. This tries ever
// more decimal places until it loses almost nothing. Like `best`, its result is for the comparison
// times its denominator.
fn shortened(
  table: Table,
  sizes: [GroupSize],
  comparison: Comparison,
  take best: Weights,
  is_precise_enough: fn(Weights) -> Bool,
) -> Weights {
  allowed = scaled_variance(best, sizes).mul_int(1001)
  var scale = power_of_ten(4)
  while best.denominator.compare(scale) > 0 {
    candidate = rounded(table, comparison, best, scale)
    is_close = scaled_variance(candidate, sizes).mul_int(1000).compare(allowed) <= 0
    if is_close and is_precise_enough(candidate) { return candidate }
    scale = scale.mul_int(100)
  }

  best
}

// Rounds the comparison's weights to multiples of 1 / scale. They then no longer cancel, so the
// groups of the basis make up the difference exactly.
fn rounded(table: Table, comparison: Comparison, best: Weights, scale: Integer) -> Weights {
  divisor = best.denominator.mul(comparison.denominator)
  numerators = best.numerators.map(numerator => {
    divide_rounded(numerator.mul(scale), divisor).mul(comparison.denominator)
  })

  var missing = table.columns.target(comparison).entries
    .map(entry => { Entry { ..entry, value: entry.value.mul(scale) } })

  for group, cell in table.design.cells {
    for entry in table.columns.row(cell).entries {
      missing.push(Entry { ..entry, value: numerators[group].neg() })
    }
  }

  repair = reach(table, Vector(missing)) else panic("the difference is a combination of rows")
  Weights {
    numerators: List.filled_by(numerators.size, group => {
      numerators[group].mul(repair.denominator).add(repair.numerators[group])
    }),
    denominator: scale.mul(repair.denominator),
  }
}

fn least_squares(table: Table, precision: Precision, comparison: Comparison) -> Weights {
  solution = precision.fit.solve(table.columns.target(comparison))
  numerators = List.filled_by(precision.sizes.size, group => {
    row = table.columns.row(table.design.cells[group])
    row.dot(solution.numerators).mul_int(precision.sizes[group])
  })

  in_lowest_terms(Weights { numerators, denominator: solution.denominator })
}

fn in_lowest_terms(weights: Weights) -> Weights {
  var common = weights.denominator
  for numerator in weights.numerators { common = gcd(numerator, common) }
  Weights {
    numerators: weights.numerators.map(numerator => divide_exactly(numerator, common)),
    denominator: divide_exactly(weights.denominator, common),
  }
}

// Variances are only compared and shown, so they're rounded, far below what any size could affect.
const variance_places = 60

// The variance of the weighted averages, times 10 ^ variance_places, if patients are independent
// and each has a variance of 1.
fn scaled_variance(weights: Weights, sizes: [GroupSize]) -> Integer {
  divide_rounded(scaled_squares(weights, sizes), weights.denominator.mul(weights.denominator))
}

// The same for the numerators alone, which keeps its digits however small the weights are.
fn scaled_squares(weights: Weights, sizes: [GroupSize]) -> Integer {
  scale = power_of_ten(variance_places)
  var sum = whole(0)
  for group, numerator in weights.numerators {
    sum = sum.add(divide_rounded(numerator.mul(numerator).mul(scale), whole(sizes[group])))
  }

  sum
}

// The result is approximate, and in units of one patient's standard deviation.
pub fn standard_error(weights: Weights, sizes: [GroupSize]) -> Fraction {
  root = scaled_squares(weights, sizes).magnitude.sqrt()
  Fraction(root.to_integer(), power_of_ten(variance_places / 2).mul(weights.denominator))
}

// Returns the only weights that use just the groups of the basis, or none if no weights cancel.
pub fn on_basis(table: Table, comparison: Comparison) -> Weights? {
  unscaled(try reach(table, table.columns.target(comparison)), comparison)
}

// Returns weights on the basis with which the table's rows add up to `target`.
fn reach(table: Table, target: Vector) -> Weights? {
  rows = table.core().cells.map(cell => table.columns.row(cell))
  found = try elimination.express(target, rows, table.columns.width)
  var numerators = List.filled(table.design.cells.size, whole(0))
  for index, group in table.basis { numerators[group] = found.numerators[index] }
  Weights { numerators, denominator: found.denominator }
}
