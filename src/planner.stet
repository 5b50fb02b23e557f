// Searches for few patients to add, so that some goals are met.
import ./effects { Table }
import ./problem { Problem }
import ./relaxation { Relaxed }
import ./room { in_order }
import ./study { Cohort, GroupSize }

// Caps can add up to more than an Int holds.
pub fn total(cohorts: [Cohort]) -> i128 { cohorts.sum(cohort => i128(cohort.size)) }

// `table` is for the planned groups, which meet none of the goals.
pub fn search(table: Table, problem: Problem) -> List<Cohort> {
  found = whole_patients(problem, relaxation.solve(problem))
  if best_single(table, problem) is some(single) and single.size <= total(found) { return [single] }
  in_order(found)
}

// Returns the smallest group that would do by itself, and the first of those that tie.
fn best_single(table: Table, problem: Problem) -> Cohort? {
  [shortfall] =
    Set.of(problem.goals.map(goal => table.shortfall(goal.comparison))).keys() else return none

  var margins = problem.margins_with([]), best: Cohort? = none
  for space in problem.room {
    // A group that brings any other new information spends all of its patients on that.
    if table.echelon.reduce(table.columns.row(space.cell)) != shortfall { continue }
    most = if best is some(found) { min(space.size, found.size - 1) } else { space.size }
    if margins.needed(space.cell, most) is some(size) { best = Cohort { cell: space.cell, size } }
  }

  best
}

// Leaves out the allowance of one patient for each group, and stays a little inside the 10%, since
// the bound is a float.
fn is_near(cohorts: [Cohort], lower_bound: F64) -> Bool {
  F64(total(cohorts) - cohorts.size) <= 1.0999 * lower_bound
}

fn whole_patients(problem: Problem, relaxed: Relaxed) -> List<Cohort> {
  gathered = rounded_up(problem, relaxed.gathered)
  if problem.is_met_by(gathered) {
    found = trimmed(problem, gathered)
    if is_near(found, relaxed.lower_bound) { return found }
  }

  // Rounding up adds less than one patient for each group, and trimming takes at least one patient
  // with each group that it takes. So the total stays below that of `sizes` plus one for each
  // group.
  trimmed(problem, rounded_up(problem, relaxed.sizes))
}

// The smallest come first, and of those the last in the problem's room.
fn rounded_up(problem: Problem, sizes: [F64]) -> List<Cohort> {
  smallest_first =
    List.filled_by(sizes.size, index => index).sorted_by(index => (sizes[index], -index))
  smallest_first.map(index => {
    space = problem.room[index]
    if sizes[index] >= F64(space.size) { return space }
    Cohort {
      ..space,
      size: sizes[index].ceil().to_int(1, space.size) else panic("it's in the room"),
    }
  })
}

// Leaves out patients until none can be, beginning with the first cohort. Leaving out others never
// makes a patient less needed, so one pass is enough.
fn trimmed(problem: Problem, take cohorts: List<Cohort>) -> List<Cohort> {
  var margins = problem.margins_with(cohorts), at = 0
  while at < cohorts.size {
    surplus = margins.surplus(cohorts[at])
    if GroupSize.of(cohorts[at].size - surplus) is some(left) {
      cohorts[at].size = left
      at += 1
    } else {
      cohorts.remove_range(at, end_of_needless(problem, cohorts, at))
    }

    if surplus > 0 { margins = problem.margins_with(cohorts) }
  }

  cohorts
}

// Returns where the longest run that can be left out ends, given that `cohorts[start]` can be.
fn end_of_needless(problem: Problem, cohorts: [Cohort], start: Size) -> Size {
  var end = start + 1, too_far = cohorts.size + 1
  while end + 1 < too_far {
    middle = (end + too_far) / 2
    if problem.is_met_by(cohorts[..start] + cohorts[middle..]) {
      end = middle
    } else {
      too_far = middle
    }
  }

  end
}
