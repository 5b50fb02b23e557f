import ./effects { Table }
import ./room { filling }
import ./study_file
import ./target_samples { TargetTrial }

type FewSteps = Int where 0 <= it <= 6

test "a descent that runs out of steps still has sizes that meet the goals, and a true bound" (
  sample: TargetTrial,
  steps: FewSteps,
) {
  study = study_file.read(sample.text())
  all = Problem {
    columns: Table(study.design()).columns,
    planned: study.enrollment().cohorts,
    room: filling(study),
    goals: study.questions.filter_map(question => question.goal()),
  }

  problem = Problem {
    ..all,
    goals: all.goals.filter(goal => Problem { ..all, goals: [goal] }.is_met_by(all.room)),
  }

  found = solve(problem, steps)
  expect slopes.exact(problem, found.sizes).all(slope => slope.slack >= 0.0)
  expect found.lower_bound <= solve(problem).sizes.sum() * (1.0 + 1e-9)
}
