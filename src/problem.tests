// Problems for other modules' tests.
import ./effects { Table }
import ./study_file

// It has a goal for each of the study's targets.
pub fn problem_of(study: Study) -> Problem {
  goals = study.questions.filter_map(question => question.goal())
  Problem(study, Table(study.design()).columns, goals)
}

// Leaves out the targets that are out of reach, so that there's a plan.
pub fn reachable_problem(text: Str) -> Problem {
  all = problem_of(study_file.read(text))
  Problem { ..all, goals: all.goals.filter(goal => Problem { ..all, goals: [goal] }.has_a_plan()) }
}
