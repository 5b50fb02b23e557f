// Looks for one group that would meet every goal by itself, which is the simplest plan of all.
import ./batches
import ./cohorts { total }
import ./effects { Table }
import ./problem { Problem }
import ./study { Cohort }

// Returns `cohorts`, unless one group would do with no more patients.
pub fn or_single(table: Table, problem: Problem, take cohorts: List<Cohort>) -> List<Cohort> {
  if best_single(table, problem) is some(single) and single.size <= total(cohorts) {
    return [single]
  }

  cohorts
}

// Returns the smallest group of whole batches that would do by itself, and the first of those that
// tie.
fn best_single(table: Table, problem: Problem) -> Cohort? {
  [shortfall] =
    Set.of(problem.goals.map(goal => table.shortfall(goal.comparison))).keys() else return none

  var margins = problem.margins_with([]), best: Cohort? = none
  for space in problem.room {
    // A group that brings any other new information spends all of its patients on that.
    if table.echelon.reduce(table.columns.row(space.cell)) != shortfall { continue }
    most = if best is some(found) { min(space.size, found.size - 1) } else { space.size }
    needed = margins.needed(space.cell, most) else continue
    size = batches.rounded_up(needed, problem.batch, most) else continue
    best = Cohort { cell: space.cell, size }
  }

  best
}
