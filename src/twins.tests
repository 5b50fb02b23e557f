import ./problem { problem_of }
import ./samples { short_study }
import ./study { Study }

// The names of the levels that the combinations use, as one word.
fn levels_in(study: Study, factor: Factor, cells: [Cell]) -> Text {
  Set.of(cells.map(cell => study.names.of(factor)[cell.of(factor)])).keys().join("")
}

// N and S are twins, and so are W, X and Y. E has another planned group, and Z has another cap.
fn sites_with_twins() -> Study {
  short_study("NA1 SA1 EB1", "compare B - A\nsites W X Y Z\ncap * * * 90\ncap Z B * 10\nbatch 10")
}

test "combinations are alike only at levels with the same planned groups and room" {
  study = sites_with_twins()
  for site, expected in ["NS", "NS", "E", "WXY", "WXY", "WXY", "Z"] {
    cells = alike(problem_of(study), Cell { site, treatment: 1, period: 0 }).keys()
    expect levels_in(study, :site, cells) == expected and levels_in(study, :treatment, cells) == "B"
  }
}

test "narrowing keeps a planned twin for each batch, and a spare one for every two" {
  study = sites_with_twins()
  for (most, expected) in [(9, ""), (19, "NE"), (20, "NSEWZ"), (39, "NSEWZ"), (40, "NSEWXZ")] {
    left = narrowed(problem_of(study), i128(most)).room
    expect levels_in(study, :site, left.map(space => space.cell)) == expected
    expect left.all(space => space.size <= most and space.size % 10 == 0)
  }
}

test "periods are narrowed as sites are" {
  study = short_study("NA1 NB1", "compare B - A\nperiods 2 3 4\nbatch 10")
  left = narrowed(problem_of(study), 40).room
  expect levels_in(study, :period, left.map(space => space.cell)) == "123"
}
