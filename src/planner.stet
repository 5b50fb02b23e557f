// Searches for few patients to add, so that some goals are met. It first plans patient by patient,
// and then puts that plan into batches.
import ./batch_planner { by_batches }
import ./branching { Effort, Outcome }
import ./effects { Table }
import ./problem { Problem }
import ./relaxation
import ./room { in_order }
import ./rounding { is_near, rounded_plan }
import ./single_group { or_single }
import ./study { Cohort }

// `unbatched` is the plan with no batch size. `is_cut_short` is true if a search ran out of effort,
// with or without batches, so that a much smaller plan may exist.
pub data ProposedPlan { added: List<Cohort>, unbatched: List<Cohort>, is_cut_short: Bool }

// `table` is for the planned groups, which meet none of the goals. The problem has to have a plan.
pub fn propose(table: Table, problem: Problem, effort: Effort = Effort {}) -> ProposedPlan {
  unbatched = by_patients(table, Problem { ..problem, batch: 1 }, effort.near_fewest)
  found = if problem.batch == 1 {
    unbatched
  } else {
    by_batches(table, problem, unbatched.best, effort)
  }

  ProposedPlan {
    added: in_order(found.best),
    unbatched: unbatched.best,
    is_cut_short: unbatched.is_cut_short or found.is_cut_short,
  }
}

fn by_patients(table: Table, problem: Problem, effort: Int) -> Outcome {
  relaxed = relaxation.solve(problem, :thorough)
  best = or_single(table, problem, rounded_plan(problem, relaxed))

  // The rounded plan is near the fewest, unless the descent ran out of steps. A single group that
  // takes its place has a smaller allowance, so it may not be. This branches until it's shown to
  // be, or a smaller plan is.
  found = branching.among_all(problem, :thorough, relaxed, best, effort, (plan, bound) => {
    is_near(plan, bound)
  })

  Outcome { ..found, best: in_order(found.best) }
}
