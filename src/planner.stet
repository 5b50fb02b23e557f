// Searches for few patients to add, so that some goals are met.
import ./batches { whole_batches }
import ./branching { Outcome, is_decided }
import ./cohorts { merged, sizes_of, total }
import ./effects { Table }
import ./problem { Problem }
import ./relaxation
import ./room { in_order }
import ./rounding { is_near, rounded_plan }
import ./single_group { or_single }
import ./study { Cohort, GroupSize }
import ./trimming { trimmed }

// `unbatched` is the plan with no batch size. `is_cut_short` is true if a search ran out of effort,
// with or without batches, so that a much smaller plan may exist.
pub data ProposedPlan { added: List<Cohort>, unbatched: List<Cohort>, is_cut_short: Bool }

// Finding the fewest whole patients is NP-hard in general. This is how many combinations the
// branches of a search may have between them. It takes a few seconds. README.md gives twice this
// as the limit of the search within a rounded-up total.
pub const default_effort = 8_000

// `table` is for the planned groups, which meet none of the goals. The problem has to have a plan.
pub fn propose(table: Table, problem: Problem, effort: Int = default_effort) -> ProposedPlan {
  usual = by_patients(table, Problem { ..problem, batch: 1 }, effort)
  found = if problem.batch == 1 { usual } else { by_batches(table, problem, usual.best, effort) }
  ProposedPlan {
    added: in_order(found.best),
    unbatched: usual.best,
    is_cut_short: usual.is_cut_short or found.is_cut_short,
  }
}

fn by_patients(table: Table, problem: Problem, effort: Int) -> Outcome {
  relaxed = relaxation.solve(problem)
  best = or_single(table, problem, rounded_plan(problem, relaxed))

  // The rounded plan is near the fewest, unless the descent ran out of steps. A single group that
  // takes its place has a smaller allowance, so it may not be. This branches until it's shown to
  // be, or a smaller plan is.
  found = branching.among_all(problem, relaxed, best, effort, (plan, bound) => is_near(plan, bound))
  Outcome { ..found, best: in_order(found.best) }
}

// Rounds up each line of a plan, and then leaves out the batches that aren't needed, beginning with
// the lines that gained the most.
fn by_batches(table: Table, problem: Problem, unbatched: [Cohort], effort: Int) -> Outcome {
  batch = problem.batch
  room = sizes_of(problem.room)
  lines = unbatched.reversed().sorted_by(line => -(-line.size).floor_mod(batch))
  rounded = lines.map(line => {
    most = room.get(line.cell) else panic("a plan keeps within the room")
    Cohort { ..line, size: batches.rounded_up(line.size, batch, most) else line.size }
  })

  fitting = whole_batches(rounded, batch)
  if fitting == rounded {
    return Outcome {
      best: or_single(table, problem, trimmed(problem, rounded)),
      is_cut_short: false,
    }
  }

  // Some lines have no room to be rounded up. Each is rounded down, unless whole batches elsewhere
  // can't make up for that. The parts of a batch that are kept then count as planned.
  whole = Problem { ..problem, room: whole_batches(problem.room, batch) }
  parts = needed_parts(whole, batches.parts(rounded, batch))
  rest = Problem { ..whole, planned: whole.planned + parts }
  var best = trimmed(rest, topped_up(rest, fitting))
  if parts.is_empty() { best = or_single(table, rest, best) }

  allowed = batches.rounded_total(unbatched, batch) - total(parts)
  found = kept_to(allowed, rest, best, effort)
  Outcome { ..found, best: merged(found.best + parts) }
}

// Making up for a cap can take more than the `allowed` patients. If `best` does, this branches
// until a plan doesn't, or it's shown that they all do.
fn kept_to(allowed: i128, problem: Problem, take best: List<Cohort>, effort: Int) -> Outcome {
  if total(best) <= allowed { return Outcome { best, is_cut_short: false } }

  // A brief look among all plans often finds a smaller one, even if none is small enough.
  relaxed = relaxation.solve(problem)
  brief = branching.among_all(problem, relaxed, best, effort / 4, (plan, bound) => {
    is_decided(allowed, plan, bound)
  })

  if not brief.is_cut_short { return brief }
  branching.within(allowed, problem, brief.best, 2 * effort)
}

// Leaves out each of the parts of a batch that wouldn't be needed if all of the room were filled.
fn needed_parts(whole: Problem, take parts: List<Cohort>) -> List<Cohort> {
  if whole.has_a_plan() { return [] }
  trimmed(Problem { ..whole, planned: whole.planned + whole.room }, parts)
}

// Returns `start` with what else it takes to meet the goals.
fn topped_up(problem: Problem, take start: List<Cohort>) -> List<Cohort> {
  if problem.is_met_by(start) { return start }
  taken = sizes_of(start)
  room = problem.room.filter_map(space => {
    Cohort { ..space, size: try GroupSize.of(space.size - (taken.get(space.cell) else 0)) }
  })

  rest = Problem { ..problem, planned: problem.planned + start, room }
  merged(start + rounded_plan(rest, relaxation.solve(rest)))
}
