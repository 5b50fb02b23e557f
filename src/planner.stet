// Searches for few patients to add, so that some goals are met.
import ./batches { whole_batches }
import ./cohorts { merged, resized, sizes_of, total }
import ./effects { Table }
import ./problem { Problem }
import ./relaxation { Relaxed }
import ./room { in_order }
import ./rounding { is_near, rounded_plan }
import ./single_group { or_single }
import ./study { Cell, Cohort, GroupSize }
import ./trimming { trimmed }
import ./twins

// `unbatched` is the plan with no batch size. `is_cut_short` is true if a search ran out of effort,
// with or without batches, so that a much smaller plan may exist.
pub data ProposedPlan { added: List<Cohort>, unbatched: List<Cohort>, is_cut_short: Bool }

// The best plan that a search found, and whether it ran out of effort before it was done.
data Outcome { best: List<Cohort>, is_cut_short: Bool }

// Finding the fewest whole patients is NP-hard in general. This is how many combinations the
// branches of a search may have between them. It takes a few seconds. README.md gives twice this
// as the limit of the search within a rounded-up total.
pub const default_effort = 8_000

// The plans that have all of `forced`, and for the rest keep within the room of `problem`.
data Branch { forced: List<Cohort>, problem: Problem, relaxed: Relaxed }

// A branch that hasn't been solved yet. All of its room may not meet the goals.
data Bud { forced: List<Cohort>, problem: Problem }

// Returns none if it has no plan.
fn Bud.solved(self) -> Branch? {
  if not @problem.has_a_plan() { return none }
  Branch { forced: @forced, problem: @problem, relaxed: relaxation.solve(@problem) }
}

fn Branch.lower_bound(self) -> F64 { F64(total(@forced)) + @relaxed.lower_bound }

// One of the branch's plans, trimmed for the problem that the search began with.
fn Branch.plan(self, original: Problem) -> List<Cohort> {
  trimmed(original, merged(rounded_plan(@problem, @relaxed) + @forced))
}

// `table` is for the planned groups, which meet none of the goals. The problem has to have a plan.
pub fn propose(table: Table, problem: Problem, effort: Int = default_effort) -> ProposedPlan {
  usual = by_patients(table, Problem { ..problem, batch: 1 }, effort)
  found = if problem.batch == 1 { usual } else { by_batches(table, problem, usual.best, effort) }
  ProposedPlan {
    added: in_order(found.best),
    unbatched: usual.best,
    is_cut_short: usual.is_cut_short or found.is_cut_short,
  }
}

fn by_patients(table: Table, problem: Problem, effort: Int) -> Outcome {
  relaxed = relaxation.solve(problem)
  best = or_single(table, problem, rounded_plan(problem, relaxed))

  // The rounded plan is near the fewest, unless the descent ran out of steps. A single group that
  // takes its place has a smaller allowance, so it may not be. This branches until it's shown to
  // be, or a smaller plan is.
  improved(problem, relaxed, best, effort, (cohorts, bound) => is_near(cohorts, bound))
}

// Rounds up each line of a plan, and then leaves out the batches that aren't needed, beginning with
// the lines that gained the most.
fn by_batches(table: Table, problem: Problem, unbatched: [Cohort], effort: Int) -> Outcome {
  batch = problem.batch
  room = sizes_of(problem.room)
  lines = unbatched.reversed().sorted_by(line => -(-line.size).floor_mod(batch))
  rounded = lines.map(line => {
    most = room.get(line.cell) else panic("a plan keeps within the room")
    Cohort { ..line, size: batches.rounded_up(line.size, batch, most) else line.size }
  })

  fitting = whole_batches(rounded, batch)
  if fitting == rounded {
    return Outcome {
      best: or_single(table, problem, trimmed(problem, rounded)),
      is_cut_short: false,
    }
  }

  // Some lines have no room to be rounded up. Each is rounded down, unless whole batches elsewhere
  // can't make up for that. The parts of a batch that are kept then count as planned.
  whole = Problem { ..problem, room: whole_batches(problem.room, batch) }
  parts = needed_parts(whole, batches.parts(rounded, batch))
  rest = Problem { ..whole, planned: whole.planned + parts }
  var best = trimmed(rest, topped_up(rest, fitting))
  if parts.is_empty() { best = or_single(table, rest, best) }

  allowed = batches.rounded_total(unbatched, batch) - total(parts)
  found = kept_to(allowed, rest, best, effort)
  Outcome { ..found, best: merged(found.best + parts) }
}

// Making up for a cap can take more than the `allowed` patients. If `best` does, this branches
// until a plan doesn't, or it's shown that they all do.
fn kept_to(allowed: i128, problem: Problem, take best: List<Cohort>, effort: Int) -> Outcome {
  if total(best) <= allowed { return Outcome { best, is_cut_short: false } }

  // A brief look among all plans often finds a smaller one, even if none is small enough.
  brief = improved(problem, relaxation.solve(problem), best, effort / 4, (cohorts, bound) => {
    total(cohorts) <= allowed or is_above(bound, allowed)
  })

  if not brief.is_cut_short { return brief }
  searched_within(allowed, problem, brief.best, 2 * effort)
}

// Branches among just the plans of at most `allowed` patients. Those can only use a few of the
// sites and periods that are twins, so spare levels hardly add to the work.
fn searched_within(
  allowed: i128,
  problem: Problem,
  take best: List<Cohort>,
  effort: Int,
) -> Outcome {
  var buds: List<Bud> = [Bud { forced: [], problem }], open = List<Branch>(), effort_left = effort
  loop {
    for bud in buds {
      spare = allowed - total(bud.forced)
      if spare < 0 { continue }
      branch = Bud { ..bud, problem: twins.narrowed(bud.problem, spare) }.solved() else continue
      found = branch.plan(problem)
      if total(found) < total(best) { best = found }
      if total(best) <= allowed { return Outcome { best, is_cut_short: false } }

      // A branch with few combinations still has a column for every level.
      effort_left -= branch.problem.room.size + problem.columns.width
      if not is_above(branch.lower_bound(), allowed) { open.push(branch) }
    }

    if open.is_empty() or effort_left < 0 {
      return Outcome { best, is_cut_short: not open.is_empty() }
    }

    weakest =
      open.swap_remove(open.find_min_by(branch => branch.lower_bound()) else panic("one is open"))
    buds = weakest.split(cell => twins.alike(weakest.problem, cell))
  }
}

// This allows for the bound's own rounding errors.
fn is_above(lower_bound: F64, patients: i128) -> Bool { lower_bound * (1.0 - 1e-9) > F64(patients) }

// Leaves out each of the parts of a batch that wouldn't be needed if all of the room were filled.
fn needed_parts(whole: Problem, take parts: List<Cohort>) -> List<Cohort> {
  if whole.has_a_plan() { return [] }
  trimmed(Problem { ..whole, planned: whole.planned + whole.room }, parts)
}

// Returns `start` with what else it takes to meet the goals.
fn topped_up(problem: Problem, take start: List<Cohort>) -> List<Cohort> {
  if problem.is_met_by(start) { return start }
  taken = sizes_of(start)
  room = problem.room.filter_map(space => {
    Cohort { ..space, size: try GroupSize.of(space.size - (taken.get(space.cell) else 0)) }
  })

  rest = Problem { ..problem, planned: problem.planned + start, room }
  merged(start + rounded_plan(rest, relaxation.solve(rest)))
}

// Branches until it `is_done`, given the best plan so far and a lower bound on those left to try.
fn improved(
  problem: Problem,
  relaxed: Relaxed,
  take best: List<Cohort>,
  effort: Int,
  is_done: fn([Cohort], F64) -> Bool,
) -> Outcome {
  var open: List<Branch> = [Branch { forced: [], problem, relaxed }], effort_left = effort
  while open.find_min_by(branch => branch.lower_bound()) is some(weakest)
      and not is_done(best, open[weakest].lower_bound()) {
    effort_left -= 2 * problem.room.size
    if effort_left < 0 { return Outcome { best: in_order(best), is_cut_short: true } }

    for bud in open.swap_remove(weakest).split(cell => Set.of([cell])) {
      branch = bud.solved() else continue
      found = branch.plan(problem)
      if total(found) < total(best) { best = found }
      if not branch.problem.room.is_empty() { open.push(branch) }
    }
  }

  Outcome { best: in_order(best), is_cut_short: false }
}

// Splits on the size that's furthest from a whole number of batches, into the plans with more
// patients there and those with fewer. A plan with more in a combination that's `alike` can be
// turned into one of the first kind, so the second kind has fewer in all of those.
fn Branch.split(self, alike: fn(Cell) -> Set<Cell>) -> List<Bud> {
  batch = @problem.batch
  sizes = @relaxed.sizes.map(size => size / F64(batch))
  index = sizes.find_max_by(size => (size - size.round()).abs())
    else panic("a branch with no room is settled")
  space = @problem.room[index]
  cut = sizes[index].to_int_clamped(0, space.size / batch - 1) * batch
  raised = [Cohort { ..space, size: cut + batch }]
  more = Problem {
    ..@problem,
    planned: @problem.planned + raised,
    room: resized(@problem.room, Set.of([space.cell]), space.size - cut - batch),
  }

  fewer = Problem { ..@problem, room: resized(@problem.room, alike(space.cell), cut) }
  [Bud { forced: @forced + raised, problem: more }, Bud { forced: @forced, problem: fewer }]
}
