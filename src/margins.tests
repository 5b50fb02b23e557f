import ./effects { Table }
import ./study { allowed_cells }
import ./study_file
import ./target_samples { TargetTrial }

fn is_met(columns: Columns, cohorts: [Cohort], goal: Goal) -> Bool {
  Fit.of_cohorts(columns, cohorts).can_meet(goal)
}

// Leaves out a cohort whose size would be 0.
fn with_size(cohorts: [Cohort], cell: Cell, patients: Int) -> List<Cohort> {
  size = GroupSize.of(patients) else return copy cohorts
  cohorts + [Cohort { cell, size }]
}

test "a new fit agrees on how many patients each group could lose" (sample: TargetTrial) {
  study = study_file.read(sample.text())
  columns = Table(study.design()).columns
  cohorts = study.enrollment().cohorts
  goals = study.questions
    .filter_map(question => question.goal())
    .filter(goal => is_met(columns, cohorts, goal))

  var margins = Margins(columns, cohorts, goals)
  for index, cohort in cohorts {
    others = cohorts[..index] + cohorts[index + 1..]
    left = cohort.size - margins.surplus(cohort)
    expect goals.all(goal => is_met(columns, with_size(others, cohort.cell, left), goal))
    expect left == 0
      or not goals.all(goal => is_met(columns, with_size(others, cohort.cell, left - 1), goal))
  }
}

test "a new fit agrees on how many patients each combination would need" (sample: TargetTrial) {
  study = study_file.read(sample.text())
  table = Table(study.design())
  cohorts = study.enrollment().cohorts
  goal = study.questions[0].goal() else panic("it's a target")
  if is_met(table.columns, cohorts, goal) { return }

  var margins = Margins(table.columns, cohorts, [goal])
  for cell in allowed_cells(table.design.level_counts, []) {
    if table.echelon.reduce(table.columns.row(cell)) != table.shortfall(goal.comparison) {
      continue
    }

    needed = margins.needed(cell, 1000)
    expect not is_met(table.columns, with_size(cohorts, cell, (needed else 1001) - 1), goal)
    if needed is some(size) {
      expect is_met(table.columns, with_size(cohorts, cell, size), goal)
    }
  }
}
