// The one plan for all the missed targets. The search only proposes it, and it has to pass a check.
import ./batches { rounded_total }
import ./cohorts { total }
import ./effects { Table }
import ./evidence { Weights }
import ./planner { ProposedPlan }
import ./problem { Problem }
import ./room { check_allowed, check_batches, is_allowed, is_in_batches }
import ./study { Cohort, Enrollment, Goal, GroupSize, Study }
import ./target_evidence { check_meets, meets }
import ./weights { Precision }

// `unbatched` is what would be added with no batch size. If a search `is_cut_short`, a much smaller
// plan may exist. Each goal has weights, for the planned groups followed by the added ones.
pub data TargetPlan {
  added: List<Cohort>,
  unbatched: List<Cohort>,
  is_cut_short: Bool,
  goals: List<Goal>,
  weights: List<Weights>,
}

pub spec fn works(study: Study, plan: TargetPlan) -> Bool {
  is_allowed(study, plan.added)
    and is_in_batches(study, plan.added)
    and plan.weights.size == plan.goals.size
    and every index, goal in plan.goals {
      meets(study.enrollment().with_cohorts(plan.added), goal, plan.weights[index])
    }
}

// `table` is for the study's groups.
pub fn TargetPlan.new(study: Study, table: Table, goals: [Goal]) -> TargetPlan {
  claim result.goals == goals and works(study, result)

  problem = Problem(study, table.columns, goals)
  ProposedPlan { added, unbatched, is_cut_short } = planner.propose(table, problem)
  if not check_allowed(study, added) { panic("the search keeps within the room") }
  if not check_batches(study, added) { panic("the search rounds up where there's room") }

  amended = study.enrollment().with_cohorts(added)
  amended_table = Table(amended.design())
  precision = Precision(amended_table, amended.cohorts.map(cohort => cohort.size))
  found = goals.map(goal => checked_weights(amended, amended_table, precision, goal))
  TargetPlan { added, unbatched, is_cut_short, goals, weights: found }
}

// Whether it takes more patients than rounding up each line of the plan without batches would.
pub fn TargetPlan.passes_rounded_total(self, batch: GroupSize) -> Bool {
  total(@added) > rounded_total(@unbatched, batch)
}

fn checked_weights(amended: Enrollment, table: Table, precision: Precision, goal: Goal) -> Weights {
  claim meets(amended, goal, result)

  found = weights.meeting(table, precision, amended.cohorts, goal) else panic("the plan is enough")
  if not check_meets(amended, goal, found) { panic("the weights meet the target") }
  found
}
