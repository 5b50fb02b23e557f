import ./samples { Sample, model_separates, short_study }
import ./study { Study }
import ./study_file

fn is_separable(study: Study) -> Bool {
  table = Table(study.design())
  judge(table, Precision(table, study.sizes()), study.questions[0].comparison) is :separable(_)
}

fn separates_b_from_a(groups: Str) -> Bool {
  is_separable(short_study(groups, "treatments A B\ncompare B - A"))
}

test "well-known designs" {
  expect separates_b_from_a("NA1 NB1")                  // Parallel arms.
  expect separates_b_from_a("NA1 NB2 SB1 SA2")          // A crossover.
  expect separates_b_from_a("NA1 NB2 NB3 SA1 SA2 SB3")  // A stepped wedge.
  expect separates_b_from_a("NA1 NC1 SC2 SB2")          // Linked through a third treatment.
  expect not separates_b_from_a("NA1 SB1")              // A treatment for each site.
  expect not separates_b_from_a("NA1 NB2 SA1 SB2")      // Every site switches at once.
  expect not separates_b_from_a("NA1 NC1")              // Nobody gets B.
}

test "sharing sites and sharing periods isn't enough" {
  expect not separates_b_from_a("NA1 NB2 SB1")
}

test "verdicts match the model" (sample: Sample) {
  expect is_separable(study_file.read(sample.text()))
    == model_separates(sample.cells(), sample.contrast())
}

test "every design with two sites, treatments and periods matches the model" {
  all = ["NA1", "NA2", "NB1", "NB2", "SA1", "SA2", "SB1", "SB2"]
  for design in 1..256 {
    chosen = List.filled_by(8, index => index).filter(index => ((design >> index) & 1) == 1)
    cells = chosen.map(index => study.Cell {
      site: index / 4,
      treatment: index / 2 % 2,
      period: index % 2,
    })

    expect separates_b_from_a(chosen.map(index => all[index]).join(" "))
      == model_separates(cells, [-1, 1, 0, 0])
  }
}
