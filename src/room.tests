import ./samples { SampleCap, Trial, model_filling, sample_cell, short_study }
import ./study { Factor }
import ./study_file

// Writes each cohort as `short_study` reads a group, and then its size.
fn filling_of(groups: Str, rest: Str) -> Text {
  study = short_study(groups, "compare B - A\n{rest}")
  lines = filling(study).map(cohort => {
    names = Factor.all.map(factor => study.names.of(factor)[cohort.cell.of(factor)])
    "{names.join("")}:{cohort.size}"
  })

  lines.join(" ")
}

test "the smallest cap applies to each combination alone, counting every planned group" {
  expect filling_of("NA1 NA1 NB1", "") == "NA1:99980 NB1:99990"
  expect filling_of("NA1 NA1 NB1", "cap * * * 50\ncap * B * 15") == "NA1:30 NB1:5"
  expect filling_of("NA1 NA1 NB1", "cap * * * {each(19, 20)}").starts_with("NB1:")
  expect filling_of("NA1 NB1", "cap * A * 200000") == "NA1:199990 NB1:99990"
  expect filling_of("NA1 NB2", "cap * * * 11\nsites E\nforbid E A *")
    == "NA1:1 NA2:11 NB1:11 NB2:1 EB1:11 EB2:11"
}

test "the largest groups fill a combination" {
  expect filling_of("NB1", "group N A 1 {Int.max_value()}\n".repeat(3)) == "NB1:99990"
}

test "the filling is the model's, and the check refuses one patient more" (
  trial: Trial,
  caps: [SampleCap; 3],
) {
  study = study_file.read(trial.text() + caps.map(cap => cap.text()).join(""))
  found = filling(study)
  renumbered = found.map(cohort => Cohort { ..cohort, cell: sample_cell(study, cohort.cell) })
  expect in_order(renumbered) == model_filling(trial.cohorts(), trial.bans(), caps)
  expect check_allowed(study, found)
  for cell in allowed_cells(study.enrollment().level_counts, []) {
    expect not check_allowed(study, found + [Cohort { cell, size: 1 }])
  }
}

test "the check allows part of a batch only where there's no room to finish it" {
  study = short_study("NA1 NB1", "compare B - A\ncap * A * 30\ncap * B * 29\nbatch 10")
  (a, b) = (Cell { site: 0, treatment: 0, period: 0 }, Cell { site: 0, treatment: 1, period: 0 })
  expect check_batches(study, [Cohort { cell: a, size: 20 }, Cohort { cell: b, size: 11 }])
  expect not check_batches(study, [Cohort { cell: a, size: 11 }])
  expect not check_batches(study, [Cohort { cell: b, size: 9 }])
}
