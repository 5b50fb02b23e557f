// How near a plan with fractions of patients is to each goal, and where more patients would help.
import big { Integer }
import ./fit { Fit }
import ./fraction { Fraction, whole }
import ./problem { Problem }
import ./study { Goal }

// Both are shares of the variance that a goal allows. `slack` is what's left over, and is negative
// if the goal isn't met. `gains` has the rate at which patients in each combination would add to
// it.
pub data Slope { slack: F64, gains: List<F64> }

// Patients are counted in whole parts, of which there are `root_of_parts` squared in each.
const root_of_parts = 65_536
const parts = root_of_parts * root_of_parts

// `sizes` has a positive number for each combination in the problem's room. Only the results are
// rounded, so they're right however small the slack is, and however uneven the sizes are.
pub fn exact(problem: Problem, sizes: [F64]) -> List<Slope> {
  var counts = problem.planned.map(cohort => whole(cohort.size).mul_int(parts))
  for index, space in problem.room {
    counts.push(
      if sizes[index] >= F64(space.size) {
        whole(space.size).mul_int(parts)
      } else {
        Integer.from_float((sizes[index] * F64(parts)).ceil()) else panic("a size is finite")
      }
    )
  }

  fit = Fit(problem.columns, (problem.planned + problem.room).map(cohort => cohort.cell), counts)
  rows = problem.room.map(space => problem.columns.row(space.cell))
  problem.goals.map(goal => {
    limit = Fraction(goal.limit.numerator, goal.limit.denominator.mul_int(root_of_parts))
    estimate = fit.estimate(Goal { ..goal, limit })
    scale = estimate.denominator.mul(estimate.limit)
    slack = ratio(estimate.slack, scale.mul(estimate.limit))
    Slope {
      // A shortfall that's too small for a float mustn't pass for none.
      slack: if estimate.slack.negative { min(slack, -1e-300) } else { slack },
      gains: rows.map(row => ratio(row.dot(estimate.effects), scale).powi(2) * F64(parts)),
    }
  })
}

pub fn ratio(above: Integer, below: Integer) -> F64 {
  above.divide_to_float(below) else panic("a goal that's in reach isn't missed by that much")
}
