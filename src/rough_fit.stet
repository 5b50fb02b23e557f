// Slopes from least squares in floats. They're many times as quick as exact ones, but can be wrong
// if sizes are very uneven or a goal has almost no slack, so they only guide the search.
import ./problem { Problem }
import ./slopes { Slope, ratio }
import ./study { Cell }

// A pivot that's below this share of its column's total is taken for a rounding error.
const noise = 1e-12

// Each goal is taken to be this much stricter, so that rounding seldom hides that it's missed.
const safety = 1e-10

type Row = [Size; 3]

// `planned` is the normal equations of the planned groups, and `targets` has each goal's comparison
// divided by its limit.
pub type RoughFit { planned: List<List<F64>>, rows: List<Row>, targets: List<List<F64>> }

pub fn RoughFit.new(problem: Problem) -> RoughFit {
  width = problem.columns.width
  var planned = List.filled(width, List.filled(width, 0.0))
  for cohort in problem.planned {
    add_group(edit planned, row_of(problem, cohort.cell), F64(cohort.size))
  }

  targets = problem.goals.map(goal => {
    divisor = goal.comparison.denominator.mul(goal.limit.numerator)
    var target = List.filled(width, 0.0)
    for entry in problem.columns.target(goal.comparison).entries {
      target[entry.column] = ratio(entry.value.mul(goal.limit.denominator), divisor)
    }

    target
  })

  RoughFit { planned, rows: problem.room.map(space => row_of(problem, space.cell)), targets }
}

fn row_of(problem: Problem, cell: Cell) -> Row {
  [
    problem.columns.column(:site, cell.site),
    problem.columns.column(:treatment, cell.treatment),
    problem.columns.column(:period, cell.period),
  ]
}

fn add_group(edit matrix: List<List<F64>>, row: Row, size: F64) {
  for first in row {
    for second in row { matrix[first][second] += size }
  }
}

pub fn RoughFit.slopes(self, sizes: [F64]) -> List<Slope> {
  var matrix = @planned
  for index, row in @rows { add_group(edit matrix, row, sizes[index]) }
  eliminate(edit matrix)

  @targets.map(target => {
    effects = solve(matrix, target)
    variance = List.filled_by(target.size, column => target[column] * effects[column]).sum()
    Slope {
      slack: 1.0 - safety - variance,
      gains: @rows.map(row => row.sum(column => effects[column]).powi(2)),
    }
  })
}

// Gaussian elimination on the upper half of a symmetric matrix. A column that follows from earlier
// ones gets a pivot of 0.
fn eliminate(edit matrix: List<List<F64>>) {
  width = matrix.size
  totals = List.filled_by(width, column => matrix[column][column])
  for pivot in 0..width {
    if matrix[pivot][pivot] <= totals[pivot] * noise {
      matrix[pivot][pivot] = 0.0
      continue
    }

    for below in pivot + 1..width {
      multiple = matrix[pivot][below] / matrix[pivot][pivot]
      if multiple == 0.0 { continue }
      for column in below..width { matrix[below][column] -= multiple * matrix[pivot][column] }
    }
  }
}

fn solve(matrix: [List<F64>], target: [F64]) -> List<F64> {
  var effects = copy target
  for pivot, row in matrix {
    effects[pivot] = if row[pivot] == 0.0 { 0.0 } else { effects[pivot] / row[pivot] }
    for column in pivot + 1..row.size { effects[column] -= row[column] * effects[pivot] }
  }

  for pivot, row in reverse matrix {
    if row[pivot] == 0.0 { continue }
    var known = 0.0
    for column in pivot + 1..row.size { known += row[column] * effects[column] }
    effects[pivot] -= known / row[pivot]
  }

  effects
}
