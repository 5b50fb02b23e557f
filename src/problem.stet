// What the search for a plan is given.
import ./effects { Columns }
import ./fit { Fit }
import ./margins { Margins }
import ./room { filling }
import ./study { Cohort, Goal, GroupSize, Study }

// `room` has the most that each combination can take. A search that cuts the room down may leave
// too little to meet the goals, so it has to ask whether the problem still `has_a_plan`.
pub data Problem {
  columns: Columns,
  planned: List<Cohort>,
  room: List<Cohort>,
  goals: List<Goal>,
  batch: GroupSize,
}

pub fn Problem.new(study: Study, columns: Columns, goals: [Goal]) -> Problem {
  planned = study.enrollment().cohorts
  Problem { columns, planned, room: filling(study), goals, batch: study.batch }
}

pub fn Problem.has_a_plan(self) -> Bool { @is_met_by(@room) }

pub fn Problem.is_met_by(self, added: [Cohort]) -> Bool {
  fit = Fit.of_cohorts(@columns, @planned + added)
  @goals.all(goal => fit.can_meet(goal))
}

pub fn Problem.margins_with(self, added: [Cohort]) -> Margins {
  Margins(@columns, @planned + added, @goals)
}
