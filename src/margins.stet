// Works out exactly how many patients one combination could lose, or would have to gain, for some
// goals to be met. It needs no new fit for each combination.
//
// Say that a goal has a variance v and a solution e, and that a combination has the row x and the
// leverage h, which is the variance of its own fitted average. Adding m patients there makes the
// variance v - m (x·e)² / (1 + m h). If they're what untangles the goal, their weight has to be
// some w, and it's v - 2 w (x·e) + w² h + w² / m. Either way, the condition on m is linear.
import big { Integer }
import ./effects { Columns }
import ./elimination { Solution }
import ./fit { Estimate, Fit }
import ./fraction { divide_down, whole }
import ./study { Cell, Cohort, Goal, GroupSize }
import ./vector { Vector, unit }

// `by_column` keeps the solution for each single column that has been needed.
pub type Margins { fit: Fit, goals: List<Solved>, by_column: Map<Size, Solution> }

data Solved { estimate: Estimate, tangle: List<Integer>? }

// A goal is met after adding m patients exactly when `start + m * rate` isn't negative.
data Condition { start: Integer, rate: Integer }

pub fn Margins.new(columns: Columns, cohorts: [Cohort], goals: [Goal]) -> Margins {
  fit = Fit.for_any_row(columns, cohorts)
  estimates = goals.map(goal => fit.estimate(goal))
  solved = estimates.map(estimate => Solved { estimate, tangle: fit.tangle(estimate.target) })
  Margins { fit, goals: solved, by_column: Map() }
}

// Returns how many of one of the fit's cohorts could be left out. Every goal has to be met now.
pub fn Margins.surplus(edit self, cohort: Cohort) -> Int {
  var most = cohort.size
  for condition in @conditions(cohort.cell) {
    if condition.start.compare(condition.rate.mul_int(most)) >= 0 { continue }
    most = divide_down(condition.start, condition.rate).to_int() else panic("it's less than most")
  }

  most
}

// Returns the fewest patients in the combination that would meet every goal, or none if `most`
// wouldn't. No goal may be met now, and the combination has to leave none of them tangled.
pub fn Margins.needed(edit self, cell: Cell, most: Int) -> GroupSize? {
  var fewest: GroupSize = 1
  for condition in @conditions(cell) {
    if condition.start.add(condition.rate.mul_int(most)).negative { return none }
    size = divide_down(condition.start, condition.rate).neg().to_int() else panic("most is enough")
    if size > fewest { fewest = size }
  }

  fewest
}

fn Margins.conditions(edit self, cell: Cell) -> List<Condition> {
  row = @fit.columns.row(cell)
  (leverage, divisor) = @leverage(row)
  @goals.map(goal => {
    Estimate { target, effects, slack, denominator, .. } = goal.estimate
    shift = row.dot(effects)
    tangle = goal.tangle else return Condition {
      start: slack.mul(denominator).mul(divisor),
      rate: slack.mul(denominator).mul(leverage).add(shift.pow(2).mul(divisor)),
    }

    // The new group is all that would show the tangle, so its weight is `moved / shown`.
    moved = target.dot(tangle)
    shown = row.dot(tangle)
    gain = slack.mul(shown).add(shift.mul(moved).mul_int(2)).mul(shown).mul(divisor)
    cost = moved.pow(2).mul(denominator)
    Condition { start: cost.mul(divisor).neg(), rate: gain.sub(cost.mul(leverage)) }
  })
}

// Returns a numerator and a positive denominator. Putting them in lowest terms would be slow.
fn Margins.leverage(edit self, row: Vector) -> (Integer, Integer) {
  var sum = whole(0), divisor = whole(1)
  for entry in row.entries {
    solution = @by_column.get_or_insert_by(entry.column, () => @fit.solve(unit(entry.column)))
    sum = sum.mul(solution.denominator).add(row.dot(solution.numerators).mul(divisor))
    divisor = divisor.mul(solution.denominator)
  }

  (sum, divisor)
}
