import ./effects { Table }
import ./room { filling }
import ./study_file
import ./target_samples { TargetTrial }

test "rough slopes are close to exact ones" (sample: TargetTrial, shares: [u8; 64]) {
  study = study_file.read(sample.text())
  all = Problem {
    columns: Table(study.design()).columns,
    planned: study.enrollment().cohorts,
    room: filling(study),
    goals: study.questions.filter_map(question => question.goal()),
  }

  problem = Problem {
    ..all,
    goals: all.goals.filter(goal => Problem { ..all, goals: [goal] }.is_met_by(all.room)),
  }

  sizes = List.filled_by(all.room.size, index => {
    min(F64(shares[index]) / 4.0 + 0.25, F64(all.room[index].size))
  })

  rough = RoughFit(problem).slopes(sizes)
  for goal, exact in slopes.exact(problem, sizes) {
    error = 1e-9 * max(1.0 - exact.slack, 1.0)
    expect (rough[goal].slack - exact.slack).abs() <= error
    for index, gain in exact.gains { expect (rough[goal].gains[index] - gain).abs() <= error }
  }
}
