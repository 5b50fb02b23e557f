// Searches for few patients to add, so that some goals are met.
import ./batches
import ./effects { Table }
import ./problem { Problem }
import ./relaxation { Relaxed }
import ./room { in_order }
import ./study { Cell, Cohort, GroupSize }

// Caps can add up to more than an Int holds.
pub fn total(cohorts: [Cohort]) -> i128 { cohorts.sum(cohort => i128(cohort.size)) }

// `is_near_fewest` is false if the search gave up before it had ruled out a much smaller plan.
pub data Proposal { added: List<Cohort>, is_near_fewest: Bool }

// Finding the fewest whole patients is NP-hard in general. This is how many combinations the
// branches of a search may have between them. It takes a few seconds.
pub const default_effort = 8_000

// The plans that have all of `forced`, and for the rest keep within the room of `problem`.
data Branch { forced: List<Cohort>, problem: Problem, relaxed: Relaxed }

fn Branch.lower_bound(self) -> F64 { F64(total(@forced)) + @relaxed.lower_bound }

// `table` is for the planned groups, which meet none of the goals.
pub fn search(table: Table, problem: Problem, effort: Int = default_effort) -> Proposal {
  found = by_patients(table, Problem { ..problem, batch: 1 }, effort)
  if problem.batch == 1 { return found }
  Proposal { ..found, added: in_order(by_batches(table, problem, found.added)) }
}

fn by_patients(table: Table, problem: Problem, effort: Int) -> Proposal {
  relaxed = relaxation.solve(problem)
  var best = or_single(table, problem, whole_patients(problem, relaxed))

  // The rounded plan is always near the fewest. A single group that takes its place has a smaller
  // allowance, so it may not be. This branches until it's shown to be, or a smaller plan is.
  var open: List<Branch> = [Branch { forced: [], problem, relaxed }], effort_left = effort
  while open.find_min_by(branch => branch.lower_bound()) is some(weakest)
      and not is_near(best, open[weakest].lower_bound()) {
    effort_left -= 2 * problem.room.size
    if effort_left < 0 {
      return Proposal { added: in_order(best), is_near_fewest: false }
    }

    for branch in take open.swap_remove(weakest).split() {
      found =
        trimmed(problem, merged(whole_patients(branch.problem, branch.relaxed) + branch.forced))
      if total(found) < total(best) { best = found }
      open.push(branch)
    }
  }

  Proposal { added: in_order(best), is_near_fewest: true }
}

// Rounds up each line of a plan that has the room, and then leaves out the batches that aren't
// needed, beginning with the lines that gained the most.
fn by_batches(table: Table, problem: Problem, unbatched: [Cohort]) -> List<Cohort> {
  room = Map.of(problem.room, space => (space.cell, space.size))
  lines = unbatched.reversed().sorted_by(line => -(-line.size).floor_mod(problem.batch))
  rounded = lines.map(line => {
    most = room.get(line.cell) else panic("a plan keeps within the room")
    Cohort { ..line, size: batches.rounded_up(line.size, problem.batch, most) else line.size }
  })

  or_single(table, problem, trimmed(problem, rounded))
}

// Splits on the size that's furthest from a whole number, into the plans with fewer patients there
// and those with more. The first kind may have none that meet the goals.
fn Branch.split(self) -> List<Branch> {
  sizes = @relaxed.sizes
  index = sizes.find_max_by(size => (size - size.round()).abs())
    else panic("a branch with no room is settled")
  space = @problem.room[index]
  cut = sizes[index].to_int_clamped(0, space.size - 1)
  raised = [Cohort { ..space, size: cut + 1 }]
  fewer = Problem { ..@problem, room: resized(@problem.room, index, cut) }
  more = Problem {
    ..@problem,
    planned: @problem.planned + raised,
    room: resized(@problem.room, index, space.size - cut - 1),
  }

  var branches: List<Branch> = [
    Branch { forced: @forced + raised, problem: more, relaxed: relaxation.solve(more) },
  ]
  if fewer.is_met_by(fewer.room) {
    branches.push(Branch { forced: @forced, problem: fewer, relaxed: relaxation.solve(fewer) })
  }

  branches
}

// A size of 0 removes the cohort.
fn resized(take cohorts: List<Cohort>, index: Size, patients: Int) -> List<Cohort> {
  if GroupSize.of(patients) is some(size) {
    cohorts[index].size = size
  } else {
    _ = cohorts.remove(index)
  }

  cohorts
}

fn merged(cohorts: [Cohort]) -> List<Cohort> {
  var sizes = Map<Cell, Int>()
  for cohort in cohorts { sizes.get_or_insert(cohort.cell, 0) += cohort.size }
  sizes.map((cell, size) => Cohort { cell, size })
}

fn or_single(table: Table, problem: Problem, take cohorts: List<Cohort>) -> List<Cohort> {
  if best_single(table, problem) is some(single) and single.size <= total(cohorts) {
    return [single]
  }

  cohorts
}

// Returns the smallest group of whole batches that would do by itself, and the first of those that
// tie.
fn best_single(table: Table, problem: Problem) -> Cohort? {
  [shortfall] =
    Set.of(problem.goals.map(goal => table.shortfall(goal.comparison))).keys() else return none

  var margins = problem.margins_with([]), best: Cohort? = none
  for space in problem.room {
    // A group that brings any other new information spends all of its patients on that.
    if table.echelon.reduce(table.columns.row(space.cell)) != shortfall { continue }
    most = if best is some(found) { min(space.size, found.size - 1) } else { space.size }
    needed = margins.needed(space.cell, most) else continue
    size = batches.rounded_up(needed, problem.batch, most) else continue
    best = Cohort { cell: space.cell, size }
  }

  best
}

// The total is at most 10% above the fewest, plus one for each group. The fewest is a whole number,
// so the bound is rounded up, after allowing for its own rounding errors. It's at least 2, since a
// single patient who would do is always found, and is the plan.
fn is_near(cohorts: [Cohort], lower_bound: F64) -> Bool {
  fewest = max((lower_bound * (1.0 - 1e-9)).ceil(), 2.0)
  F64(total(cohorts) - cohorts.size) * 10.0 <= fewest * 11.0
}

fn whole_patients(problem: Problem, relaxed: Relaxed) -> List<Cohort> {
  gathered = rounded_up(problem, relaxed.gathered)
  if problem.is_met_by(gathered) {
    found = trimmed(problem, gathered)
    if is_near(found, relaxed.lower_bound) { return found }
  }

  // Rounding up adds less than one patient for each group, and trimming takes at least one patient
  // with each group that it takes. So the total stays below that of `sizes` plus one for each
  // group.
  trimmed(problem, rounded_up(problem, relaxed.sizes))
}

// The smallest come first, and of those the last in the problem's room.
fn rounded_up(problem: Problem, sizes: [F64]) -> List<Cohort> {
  smallest_first =
    List.filled_by(sizes.size, index => index).sorted_by(index => (sizes[index], -index))
  smallest_first.map(index => {
    space = problem.room[index]
    if sizes[index] >= F64(space.size) { return space }
    Cohort {
      ..space,
      size: sizes[index].ceil().to_int(1, space.size) else panic("it's in the room"),
    }
  })
}

// Leaves out batches until none can be, beginning with the first cohort. Leaving out others never
// makes a batch less needed, so one pass is enough.
fn trimmed(problem: Problem, take cohorts: List<Cohort>) -> List<Cohort> {
  var margins = problem.margins_with(cohorts), at = 0
  while at < cohorts.size {
    size = cohorts[at].size
    if GroupSize.of(size - margins.surplus(cohorts[at])) is some(needed) {
      cohorts[at].size = batches.rounded_up(needed, problem.batch, size) else size
      at += 1
      if cohorts[at - 1].size == size { continue }
    } else {
      cohorts.remove_range(at, end_of_needless(problem, cohorts, at))
    }

    margins = problem.margins_with(cohorts)
  }

  cohorts
}

// Returns where the longest run that can be left out ends, given that `cohorts[start]` can be.
// Most runs are short, so it only doubles the run at each try, until it has gone too far.
fn end_of_needless(problem: Problem, cohorts: [Cohort], start: Size) -> Size {
  var end = start + 1, too_far = cohorts.size + 1
  while end + 1 < too_far {
    middle = min(end + (end - start), (end + too_far) / 2)
    if problem.is_met_by(cohorts[..start] + cohorts[middle..]) {
      end = middle
    } else {
      too_far = middle
    }
  }

  end
}
