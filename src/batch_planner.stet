// Puts a plan into batches, and makes up elsewhere for the lines that a cap stops from rounding up.
import ./batches { whole_batches }
import ./branching { Effort, Outcome, is_decided }
import ./cohorts { merged, sizes_of, total }
import ./effects { Table }
import ./problem { Problem }
import ./relaxation
import ./rounding { rounded_plan }
import ./single_group { or_single }
import ./study { Cohort, GroupSize }
import ./trimming { trimmed }

// Rounds up each line of a plan, and then leaves out the batches that aren't needed, beginning with
// the lines that gained the most.
pub fn by_batches(table: Table, problem: Problem, unbatched: [Cohort], effort: Effort) -> Outcome {
  batch = problem.batch
  room = sizes_of(problem.room)
  lines = unbatched.reversed().sorted_by(line => -(-line.size).floor_mod(batch))
  rounded = lines.map(line => {
    most = room.get(line.cell) else panic("a plan keeps within the room")
    Cohort { ..line, size: batches.rounded_up(line.size, batch, most) else line.size }
  })

  fitting = whole_batches(rounded, batch)
  if fitting == rounded {
    best = or_single(table, problem, trimmed(problem, rounded))
    return Outcome { best, is_cut_short: false }
  }

  // Some lines have no room to be rounded up. Each is rounded down, unless whole batches elsewhere
  // can't make up for that. The parts of a batch that are kept then count as planned.
  whole = Problem { ..problem, room: whole_batches(problem.room, batch) }
  parts = needed_parts(whole, batches.parts(rounded, batch))
  rest = Problem { ..whole, planned: whole.planned + parts }
  var best = trimmed(rest, topped_up(rest, fitting))
  if parts.is_empty() { best = or_single(table, rest, best) }

  allowed = batches.rounded_total(unbatched, batch) - total(parts)
  found = kept_to(allowed, rest, best, effort)
  Outcome { ..found, best: merged(found.best + parts) }
}

// Making up for a cap can take more than the `allowed` patients. If `best` does, this branches
// until a plan doesn't, or it's shown that they all do.
fn kept_to(allowed: i128, problem: Problem, take best: List<Cohort>, effort: Effort) -> Outcome {
  if total(best) <= allowed { return Outcome { best, is_cut_short: false } }

  // A brief look among all plans often finds a smaller one, even if none is small enough.
  relaxed = relaxation.solve(problem, :brief)
  brief = branching.among_all(problem, :brief, relaxed, best, effort.brief_look, (plan, bound) => {
    is_decided(allowed, plan, bound)
  })

  if not brief.is_cut_short { return brief }
  branching.within(allowed, problem, :brief, brief.best, effort.within_total)
}

// Leaves out each of the parts of a batch that wouldn't be needed if all of the room were filled.
fn needed_parts(whole: Problem, take parts: List<Cohort>) -> List<Cohort> {
  if whole.has_a_plan() { return [] }
  trimmed(Problem { ..whole, planned: whole.planned + whole.room }, parts)
}

// Returns `start` with what else it takes to meet the goals.
fn topped_up(problem: Problem, take start: List<Cohort>) -> List<Cohort> {
  if problem.is_met_by(start) { return start }
  taken = sizes_of(start)
  room = problem.room.filter_map(space => {
    Cohort { ..space, size: try GroupSize.of(space.size - (taken.get(space.cell) else 0)) }
  })

  rest = Problem { ..problem, planned: problem.planned + start, room }
  merged(start + rounded_plan(rest, relaxation.solve(rest, :brief)))
}
