// Looks for a smaller plan by branch and bound. It keeps splitting the possible plans in two, and
// always takes the branch with the lowest bound next.
import ./cohorts { merged, resized, total }
import ./problem { Problem }
import ./relaxation { Gathering, Relaxed }
import ./rounding { rounded_plan }
import ./study { Cell, Cohort }
import ./trimming { trimmed }
import ./twins

// Finding the fewest whole patients is NP-hard in general, so each search has a limit. It's about
// how many combinations the search's branches may have between them. README.md gives these numbers.
pub data Effort {
  near_fewest: Int = 8_000,    // for showing that the plan without batches is near the fewest
  brief_look: Int = 2_000,     // for a look among all plans, if one passes the rounded-up total
  within_total: Int = 16_000,  // for the search within that total, if the look was cut short
}

// The best plan that a search found, and whether it ran out of effort before it was done.
pub data Outcome { best: List<Cohort>, is_cut_short: Bool }

// Which plans a search looks among: all of them, or just those of at most this many patients.
type Scope = all_plans | within(i128)

// `open` has the branches that are still to be split.
type Search {
  problem: Problem,
  gathering: Gathering,
  scope: Scope,
  best: List<Cohort>,
  open: List<Branch>,
  effort_left: Int,
}

// Improves on `best` until it `is_done`, given the best plan so far and a lower bound on those left
// to try. `relaxed` is the problem's solution with fractions of patients.
pub fn among_all(
  problem: Problem,
  gathering: Gathering,
  relaxed: Relaxed,
  take best: List<Cohort>,
  effort: Int,
  is_done: fn([Cohort], F64) -> Bool,
) -> Outcome {
  open: List<Branch> = [Branch { forced: [], problem, relaxed }]
  Search { problem, gathering, scope: :all_plans, best, open, effort_left: effort }.run(is_done)
}

// Looks among just the plans of at most `allowed` patients, and stops at the first. Those can only
// use a few of the sites and periods that are twins, so spare levels hardly add to the work.
pub fn within(
  allowed: i128,
  problem: Problem,
  gathering: Gathering,
  take best: List<Cohort>,
  effort: Int,
) -> Outcome {
  var search = Search {
    problem,
    gathering,
    scope: :within(allowed),
    best,
    open: [],
    effort_left: effort,
  }

  search.visit(Bud { forced: [], problem })
  search.run((plan, lower_bound) => is_decided(allowed, plan, lower_bound))
}

// Whether it's now known if a plan can keep to `allowed` patients: `best` does, or none can.
pub fn is_decided(allowed: i128, best: [Cohort], lower_bound: F64) -> Bool {
  total(best) <= allowed or is_above(lower_bound, allowed)
}

// This allows for the bound's own rounding errors.
fn is_above(lower_bound: F64, patients: i128) -> Bool { lower_bound * (1.0 - 1e-9) > F64(patients) }

// Effort is charged by the combinations that have to be solved. Among all plans, both halves of a
// split keep nearly all of the problem's. So they're paid for in advance, and a study that's too
// large for even one split wastes no time on it. Within a total, narrowing can leave far fewer, so
// `visit` pays for each branch once it knows its size.
fn Search.run(take self, is_done: fn([Cohort], F64) -> Bool) -> Outcome {
  while @open.find_min_by(branch => branch.lower_bound()) is some(lowest)
      and not is_done(@best, @open[lowest].lower_bound()) {
    if @scope is :all_plans { @effort_left -= 2 * @problem.room.size }
    if @effort_left < 0 { return Outcome { best: @best, is_cut_short: true } }

    branch = @open.swap_remove(lowest)
    buds = branch.split(cell => match @scope {
      :all_plans => Set.of([cell])
      :within(_) => twins.alike(branch.problem, cell)
    })

    for bud in take buds { @visit(bud) }
  }

  Outcome { best: @best, is_cut_short: false }
}

// Tries one of the bud's plans, and leaves its branch open if splitting that could help.
fn Search.visit(edit self, take bud: Bud) {
  if @scope is :within(allowed) {
    spare = allowed - total(bud.forced)
    if spare < 0 or total(@best) <= allowed { return }
    bud.problem = twins.narrowed(bud.problem, spare)
  }

  branch = bud.solved(@gathering) else return
  found = branch.plan(@problem)
  if total(found) < total(@best) { @best = found }

  if @scope is :within(allowed) {
    // A branch with few combinations still has a column for every level.
    @effort_left -= branch.problem.room.size + @problem.columns.width
    if is_above(branch.lower_bound(), allowed) { return }
  }

  if not branch.problem.room.is_empty() { @open.push(branch) }
}

// The plans that have all of `forced`, and for the rest keep within the room of `problem`.
data Branch { forced: List<Cohort>, problem: Problem, relaxed: Relaxed }

// A branch that hasn't been solved yet. It may have no plan.
data Bud { forced: List<Cohort>, problem: Problem }

fn Bud.solved(self, gathering: Gathering) -> Branch? {
  if not @problem.has_a_plan() { return none }
  Branch { forced: @forced, problem: @problem, relaxed: relaxation.solve(@problem, gathering) }
}

fn Branch.lower_bound(self) -> F64 { F64(total(@forced)) + @relaxed.lower_bound }

// One of the branch's plans, trimmed for the problem that the search began with.
fn Branch.plan(self, original: Problem) -> List<Cohort> {
  trimmed(original, merged(rounded_plan(@problem, @relaxed) + @forced))
}

// Splits on the size that's furthest from a whole number of batches, into the plans with more
// patients there and those with fewer. A plan with more in a combination that's `alike` can be
// turned into one of the first kind, so the second kind has fewer in all of those.
fn Branch.split(self, alike: fn(Cell) -> Set<Cell>) -> List<Bud> {
  batch = @problem.batch
  sizes = @relaxed.sizes.map(size => size / F64(batch))
  index =
    sizes.find_max_by(size => (size - size.round()).abs()) else panic("an open branch has room")
  space = @problem.room[index]
  cut = sizes[index].to_int_clamped(0, space.size / batch - 1) * batch
  raised = [Cohort { ..space, size: cut + batch }]
  more = Problem {
    ..@problem,
    planned: @problem.planned + raised,
    room: resized(@problem.room, Set.of([space.cell]), space.size - cut - batch),
  }

  fewer = Problem { ..@problem, room: resized(@problem.room, alike(space.cell), cut) }
  [Bud { forced: @forced + raised, problem: more }, Bud { forced: @forced, problem: fewer }]
}
