// What the search for a plan is given.
import ./effects { Columns }
import ./fit { Fit }
import ./margins { Margins }
import ./study { Cohort, Goal, GroupSize }

// `room` has the most that each combination can take, and all of it would meet the goals.
pub data Problem {
  columns: Columns,
  planned: List<Cohort>,
  room: List<Cohort>,
  goals: List<Goal>,
  batch: GroupSize = 1,
}

pub fn Problem.is_met_by(self, added: [Cohort]) -> Bool {
  fit = Fit.of_cohorts(@columns, @planned + added)
  @goals.all(goal => fit.can_meet(goal))
}

pub fn Problem.margins_with(self, added: [Cohort]) -> Margins {
  Margins(@columns, @planned + added, @goals)
}
