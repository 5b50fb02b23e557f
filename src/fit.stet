// Least squares in exact arithmetic, with each group counted by its size.
import big { Integer }
import ./effects { Columns }
import ./elimination { Echelon, Solution }
import ./fraction { Fraction, whole }
import ./study { Cell, Cohort, Comparison, Goal }
import ./vector { Entry, Vector, unit }

// The normal equations. They're eliminated once, with a column carried along for each of the
// `carried` columns from `first` on. A right side can only use those.
pub type Fit { pub readonly columns: Columns, first: Size, carried: Size, equations: Echelon }

// A fit whose right sides are comparisons.
pub fn Fit.new(columns: Columns, cells: [Cell], sizes: [Integer]) -> Fit {
  carrying(columns, cells, sizes, columns.column(:treatment, 0), columns.counts.treatment)
}

pub fn Fit.of_cohorts(columns: Columns, cohorts: [Cohort]) -> Fit {
  Fit(columns, cohorts.map(cohort => cohort.cell), cohorts.map(cohort => whole(cohort.size)))
}

// The same, but a right side can be any row. It takes a few times as long.
pub fn Fit.for_any_row(columns: Columns, cohorts: [Cohort]) -> Fit {
  sizes = cohorts.map(cohort => whole(cohort.size))
  carrying(columns, cohorts.map(cohort => cohort.cell), sizes, 0, columns.width)
}

fn carrying(columns: Columns, cells: [Cell], sizes: [Integer], first: Size, carried: Size) -> Fit {
  require sizes.size == cells.size

  width = columns.width
  var rows = List.filled(width, List<Entry>())
  for group, cell in cells {
    present = columns.row(cell).entries
    for entry in present {
      for other in present {
        rows[entry.column].push(Entry { column: other.column, value: sizes[group] })
      }
    }
  }

  for offset in 0..carried {
    rows[first + offset].push(Entry { column: width + offset, value: whole(-1) })
  }

  var equations = Echelon(width)
  for row in take rows { _ = equations.add(Vector(row)) }
  Fit { columns, first, carried, equations }
}

// Returns an effect for each column. If `right` is a combination of the groups' rows, a group's
// best weight for estimating it is its size times the sum of its effects.
pub fn Fit.solve(self, right: Vector) -> Solution {
  width = @columns.width
  given = right.entries.map(entry => Entry { ..entry, column: width + entry.column - @first })
  @equations.solve(Vector(given), width + @carried)
}

// Returns a change to each column's effect that would move `target`, and no group's average.
// Returns none if there isn't one, which is when `target` can be separated.
pub fn Fit.tangle(self, target: Vector) -> List<Integer>? {
  column = (try @equations.reduce(target).entries.first()).column
  if column >= @columns.width { return none }
  @equations.solve(unit(column), @columns.width + @carried).numerators
}

// In units of one patient's variance. Returns none if the comparison is tangled.
pub fn Fit.least_variance(self, comparison: Comparison) -> Fraction? {
  target = @columns.target(comparison)
  if @tangle(target) is not none { return none }
  solution = @solve(target)
  Fraction(target.dot(solution.numerators), solution.denominator.mul(comparison.denominator.pow(2)))
}

pub fn Fit.can_meet(self, goal: Goal) -> Bool {
  @tangle(@columns.target(goal.comparison)) is none and not @estimate(goal).slack.negative
}

// A goal that's scaled to whole numbers, so that `target` may have a standard error of up to
// `limit`. Its solution is `effects / denominator`, and its least variance is `slack / denominator`
// below what's allowed, unless it's tangled.
pub data Estimate {
  target: Vector,
  limit: Integer,
  effects: List<Integer>,
  slack: Integer,
  denominator: Integer,
}

pub fn Fit.estimate(self, goal: Goal) -> Estimate {
  numerators = goal.comparison.numerators.map(numerator => numerator.mul(goal.limit.denominator))
  target = @columns.target(Comparison { numerators, denominator: whole(1) })
  limit = goal.limit.numerator.mul(goal.comparison.denominator)
  Solution { numerators: effects, denominator } = @solve(target)
  slack = limit.pow(2).mul(denominator).sub(target.dot(effects))
  Estimate { target, limit, effects, slack, denominator }
}
