// The evidence behind a verdict, and the checks that it has to pass. Elimination only proposes
// evidence. The checks share no code with it, so a slip there can't become a wrong verdict.
import big { Integer }
import ./study { ByFactor, Cell, Comparison, Design, Factor, is_inside }

// The average of group g gets the weight `numerators[g] / denominator`.
pub data Weights { numerators: List<Integer>, denominator: Integer }

// A change to the effect of each level. It's evidence against a comparison if it would move the
// comparison, and yet no group would show it.
pub type Tangle = ByFactor<List<Integer>>

// The sum of the numerators of the groups that have this level.
pub spec fn weight_on(cells: [Cell], numerators: [Integer], factor: Factor, level: Int) -> Int {
  range_list(0, min(cells.size, numerators.size)).sum(g => {
    if cells[g].of(factor) == level { numerators[g].value() } else { 0 }
  })
}

// The weights add up to zero within each site and each period, and within each treatment they add
// up to its coefficient.
pub spec fn separates(design: Design, comparison: Comparison, weights: Weights) -> Bool {
  cells = design.cells
  counts = design.level_counts
  weights.denominator.value() > 0
    and comparison.denominator.value() > 0
    and weights.numerators.size == cells.size
    and comparison.numerators.size == counts.treatment
    and (every cell in cells { is_inside(counts, cell) })
    and (every site in 0..counts.site { weight_on(cells, weights.numerators, :site, site) == 0 })
    and (every period in 0..counts.period {
      weight_on(cells, weights.numerators, :period, period) == 0
    })
    and every treatment in 0..counts.treatment {
      weight_on(cells, weights.numerators, :treatment, treatment) * comparison.denominator.value()
        == comparison.numerators[treatment].value() * weights.denominator.value()
    }
}

pub fn check_weights(design: Design, comparison: Comparison, weights: Weights) -> Bool {
  claim if result { separates(design, comparison, weights) }

  if weights.denominator.negative or weights.denominator.is_zero() { return false }
  if comparison.denominator.negative or comparison.denominator.is_zero() { return false }
  if weights.numerators.size != design.cells.size { return false }
  if comparison.numerators.size != design.level_counts.treatment { return false }
  if not totals(design, weights, :site).all(total => total.is_zero()) { return false }
  if not totals(design, weights, :period).all(total => total.is_zero()) { return false }

  for treatment, total in totals(design, weights, :treatment) {
    wanted = comparison.numerators[treatment].mul(weights.denominator)
    if not total.mul(comparison.denominator).sub(wanted).is_zero() { return false }
  }

  true
}

fn totals(design: Design, weights: Weights, factor: Factor) -> List<Integer> {
  require weights.numerators.size == design.cells.size

  claim result.size == design.level_counts.of(factor)
  claim every cell in design.cells { cell.of(factor) < result.size }
  claim every level, total in result {
    total.value() == weight_on(design.cells, weights.numerators, factor, level)
  }

  var sums = List.filled(design.level_counts.of(factor), Integer.from_int(0))
  for g, cell in design.cells {
    invariant sums.size == design.level_counts.of(factor)
    invariant every done in design.cells[..g] { done.of(factor) < sums.size }
    invariant every level, sum in sums {
      sum.value() == weight_on(design.cells[..g], weights.numerators, factor, level)
    }

    sums[cell.of(factor)] = sums[cell.of(factor)].add(weights.numerators[g])
  }

  sums
}

// How far a group's average would move if the effects changed by `tangle`.
pub spec fn shift_of(tangle: Tangle, cell: Cell) -> Int {
  tangle.site[cell.site].value()
    + tangle.treatment[cell.treatment].value()
    + tangle.period[cell.period].value()
}

pub spec fn is_hidden_from(tangle: Tangle, cell: Cell) -> Bool {
  cell.site < tangle.site.size
    and cell.treatment < tangle.treatment.size
    and cell.period < tangle.period.size
    and shift_of(tangle, cell) == 0
}

// How far the comparison would move, times its denominator.
pub spec fn movement_of(tangle: Tangle, comparison: Comparison) -> Int {
  range_list(0, min(comparison.numerators.size, tangle.treatment.size)).sum(treatment => {
    comparison.numerators[treatment].value() * tangle.treatment[treatment].value()
  })
}

pub spec fn confounds(design: Design, comparison: Comparison, tangle: Tangle) -> Bool {
  tangle.treatment.size == comparison.numerators.size
    and movement_of(tangle, comparison) != 0
    and every cell in design.cells { is_hidden_from(tangle, cell) }
}

pub fn check_tangle(design: Design, comparison: Comparison, tangle: Tangle) -> Bool {
  claim if result { confounds(design, comparison, tangle) }

  if tangle.treatment.size != comparison.numerators.size { return false }
  if movement(tangle, comparison).is_zero() { return false }
  for cell in design.cells {
    if not check_hidden(tangle, cell) { return false }
  }

  true
}

pub fn check_hidden(tangle: Tangle, cell: Cell) -> Bool {
  claim result == is_hidden_from(tangle, cell)

  site = tangle.site.get(cell.site) else return false
  treatment = tangle.treatment.get(cell.treatment) else return false
  period = tangle.period.get(cell.period) else return false
  site.add(treatment).add(period).is_zero()
}

pub fn movement(tangle: Tangle, comparison: Comparison) -> Integer {
  require tangle.treatment.size == comparison.numerators.size

  claim result.value() == movement_of(tangle, comparison)

  var sum = Integer.from_int(0)
  for treatment, numerator in comparison.numerators {
    sum = sum.add(numerator.mul(tangle.treatment[treatment]))
  }

  sum
}
