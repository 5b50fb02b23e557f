// Helpers for lists of cohorts, such as a plan or the room for one.
import ./study { Cell, Cohort, GroupSize }

pub fn cells_of(cohorts: [Cohort]) -> List<Cell> {
  // The claims about suggestions go by these cells, so it mustn't lose or change one.
  claim result.size == cohorts.size
  claim every index, cohort in cohorts { result[index] == cohort.cell }

  cohorts.map(cohort => cohort.cell)
}

// Caps can add up to more than an Int holds.
pub fn total(cohorts: [Cohort]) -> i128 { cohorts.sum(cohort => i128(cohort.size)) }

// A size of 0 removes the cohorts.
pub fn resized(cohorts: [Cohort], cells: Set<Cell>, patients: Int) -> List<Cohort> {
  cohorts.filter_map(cohort => {
    if not cells.has(cohort.cell) { return cohort }
    Cohort { ..cohort, size: try GroupSize.of(patients) }
  })
}

pub fn merged(cohorts: [Cohort]) -> List<Cohort> {
  sizes_of(cohorts).map((cell, size) => Cohort { cell, size })
}

pub fn sizes_of(cohorts: [Cohort]) -> Map<Cell, Int> {
  var sizes = Map<Cell, Int>()
  for cohort in cohorts { sizes.get_or_insert(cohort.cell, 0) += cohort.size }
  sizes
}
