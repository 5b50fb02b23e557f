// Turns a plan with fractions of patients into one of whole batches.
import ./cohorts { total }
import ./problem { Problem }
import ./relaxation { Relaxed }
import ./study { Cohort, GroupSize }
import ./trimming { trimmed }

// The problem's room has to be in whole batches, and the result then is too.
pub fn rounded_plan(problem: Problem, relaxed: Relaxed) -> List<Cohort> {
  gathered = whole_cohorts(problem, relaxed.gathered)
  if problem.is_met_by(gathered) {
    found = trimmed(problem, gathered)
    if is_near(found, relaxed.lower_bound, problem.batch) { return found }
  }

  // Rounding up adds less than one batch for each group, and trimming takes at least one batch
  // with each group that it takes. So the total stays below that of `sizes` plus a batch for each
  // group.
  trimmed(problem, whole_cohorts(problem, relaxed.sizes))
}

// The smallest come first, and of those the last in the problem's room.
fn whole_cohorts(problem: Problem, sizes: [F64]) -> List<Cohort> {
  smallest_first =
    List.filled_by(sizes.size, index => index).sorted_by(index => (sizes[index], -index))
  smallest_first.map(index => {
    space = problem.room[index]
    if sizes[index] >= F64(space.size) { return space }
    patients = sizes[index].ceil().to_int(1, space.size) else panic("it's in the room")
    Cohort { ..space, size: patients.round_up(problem.batch) }
  })
}

// The total is at most 10% above the fewest, plus a batch for each group. The fewest is a whole
// number, so the bound is rounded up, after allowing for its own rounding errors. It's at least 2,
// since a single patient who would do is always found, and is the plan.
pub fn is_near(cohorts: [Cohort], lower_bound: F64, batch: GroupSize = 1) -> Bool {
  fewest = max((lower_bound * (1.0 - 1e-9)).ceil(), 2.0)
  F64(total(cohorts) - i128(cohorts.size) * i128(batch)) * 10.0 <= fewest * 11.0
}
