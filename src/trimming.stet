// Takes out of a plan the patients that its goals don't need.
import ./batches
import ./problem { Problem }
import ./study { Cohort, GroupSize }

// Leaves out batches until none can be, beginning with the first cohort. Leaving out others never
// makes a batch less needed, so one pass is enough.
pub fn trimmed(problem: Problem, take cohorts: List<Cohort>) -> List<Cohort> {
  var margins = problem.margins_with(cohorts), at = 0
  while at < cohorts.size {
    size = cohorts[at].size
    if GroupSize.of(size - margins.surplus(cohorts[at])) is some(needed) {
      cohorts[at].size = batches.rounded_up(needed, problem.batch, size) else size
      at += 1
      if cohorts[at - 1].size == size { continue }
    } else {
      cohorts.remove_range(at, end_of_needless(problem, cohorts, at))
    }

    margins = problem.margins_with(cohorts)
  }

  cohorts
}

// Returns where the longest run that can be left out ends, given that `cohorts[start]` can be.
// Most runs are short, so it only doubles the run at each try, until it has gone too far.
fn end_of_needless(problem: Problem, cohorts: [Cohort], start: Size) -> Size {
  var end = start + 1, too_far = cohorts.size + 1
  while end + 1 < too_far {
    middle = min(end + (end - start), (end + too_far) / 2)
    if problem.is_met_by(cohorts[..start] + cohorts[middle..]) {
      end = middle
    } else {
      too_far = middle
    }
  }

  end
}
