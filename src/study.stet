// A planned study. Sites, treatments and periods are the three factors, and each of their values
// is a level. Everything here refers to a level by its position in `Study.names`.
import big { Integer }
import ./fraction { Fraction }

pub table Factor | plural: Str {
  site           | "sites"
  treatment      | "treatments"
  period         | "periods"
}

pub data ByFactor<T> { site: T, treatment: T, period: T }

pub fn ByFactor.of(self, factor: Factor) -> edit T {
  match factor {
    :site => @site
    :treatment => @treatment
    :period => @period
  }
}

// A combination of one site, one treatment and one period.
pub type Cell = ByFactor<Size>

// The combinations that one line names. A factor that's none matches any level.
pub type Pattern = ByFactor<Size?>

// The combinations that are marked as forbidden by one line.
pub type Ban = Pattern

pub type GroupSize = Int where it >= 1
pub data Group { cell: Cell, size: GroupSize, line: Int }

// No suggestion may take a combination that matches above `size` patients.
pub data Cap { pattern: Pattern, size: GroupSize }

// A sum of treatment effects, in which treatment t counts `numerators[t] / denominator` times.
pub data Comparison { numerators: List<Integer>, denominator: Integer }

// A comparison whose standard error has to be at most `limit` times one patient's standard
// deviation.
pub data Goal { comparison: Comparison, limit: Fraction }

// `written` is the limit as the file has it.
pub data Target { limit: Fraction, written: Text }
pub data Question { title: Text, comparison: Comparison, target: Target? = none }

pub fn Question.goal(self) -> Goal? { Goal { comparison: @comparison, limit: (try @target).limit } }

pub data Study {
  names: ByFactor<List<Text>>,
  groups: List<Group> = [],
  bans: List<Ban> = [],
  caps: List<Cap> = [],
  questions: List<Question> = [],
  batch: GroupSize = 1,  // Suggestions add patients this many at a time.
}

// All that a verdict depends on: a cell for each group, with no names or sizes.
pub data Design { level_counts: ByFactor<Size>, cells: List<Cell> }

pub fn Design.with_groups(self, added: [Cell]) -> Design {
  Design { level_counts: @level_counts, cells: @cells + added }
}

pub fn Study.design(self) -> Design {
  // The claims about a review go by this design, so it mustn't lose a group or a spare level.
  claim result.cells.size == @groups.size
  claim every index, group in @groups { result.cells[index] == group.cell }
  claim every factor: Factor { result.level_counts.of(factor) == @names.of(factor).size }

  Design {
    level_counts: ByFactor {
      site: @names.site.size,
      treatment: @names.treatment.size,
      period: @names.period.size,
    },
    cells: @groups.map(group => group.cell),
  }
}

// Patients in one combination, who may be planned already or to be added.
pub data Cohort { cell: Cell, size: GroupSize }

// All that a standard error depends on: a design with its sizes.
pub data Enrollment { level_counts: ByFactor<Size>, cohorts: List<Cohort> }

pub fn Enrollment.with_cohorts(self, added: [Cohort]) -> Enrollment {
  Enrollment { level_counts: @level_counts, cohorts: @cohorts + added }
}

pub fn Enrollment.design(self) -> Design {
  Design { level_counts: @level_counts, cells: @cohorts.map(cohort => cohort.cell) }
}

pub fn Study.enrollment(self) -> Enrollment {
  claim result.level_counts == @design().level_counts and result.cohorts.size == @groups.size
  claim every index, group in @groups {
    result.cohorts[index].cell == group.cell and result.cohorts[index].size == group.size
  }

  Enrollment {
    level_counts: @design().level_counts,
    cohorts: @groups.map(group => Cohort { cell: group.cell, size: group.size }),
  }
}

pub fn Study.sizes(self) -> List<GroupSize> { @groups.map(group => group.size) }

pub fn is_forbidden(bans: [Ban], cell: Cell) -> Bool {
  claim result == not avoids(bans, cell)

  bans.any(ban => matches(ban, cell))
}

// Returns the smallest cap that matches, or none if none does.
pub fn cap_on(caps: [Cap], cell: Cell) -> GroupSize? {
  claim every cap in caps {
    if applies(cap, cell) { result is some(least) and least <= cap.size }
  }

  claim if result is some(least) {
    any cap in caps { applies(cap, cell) and cap.size == least }
  }

  caps.filter(cap => matches(cap.pattern, cell)).map(cap => cap.size).min()
}

pub spec fn applies(cap: Cap, cell: Cell) -> Bool { not avoids([cap.pattern], cell) }

fn matches(pattern: Pattern, cell: Cell) -> Bool {
  covers(pattern.site, cell.site)
    and covers(pattern.treatment, cell.treatment)
    and covers(pattern.period, cell.period)
}

fn covers(named: Size?, level: Size) -> Bool { named is none or named == level }

// The cell differs from each ban in something that the ban names.
pub spec fn avoids(bans: [Ban], cell: Cell) -> Bool {
  every ban in bans {
    (ban.site is some(site) and site != cell.site)
      or (ban.treatment is some(treatment) and treatment != cell.treatment)
      or (ban.period is some(period) and period != cell.period)
  }
}

pub spec fn is_inside(counts: ByFactor<Size>, cell: Cell) -> Bool {
  cell.site < counts.site and cell.treatment < counts.treatment and cell.period < counts.period
}

pub fn allowed_cells(counts: ByFactor<Size>, bans: [Ban]) -> List<Cell> {
  claim every cell: Cell {
    if is_inside(counts, cell) and avoids(bans, cell) { result.has(cell) }
  }

  var cells = List<Cell>()
  for site in 0..counts.site {
    for period in 0..counts.period {
      for treatment in 0..counts.treatment {
        invariant every cell: Cell {
          is_done = cell.site < site
            or (cell.site == site
              and (cell.period < period or (cell.period == period and cell.treatment < treatment)))
          if is_inside(counts, cell) and avoids(bans, cell) and is_done { cells.has(cell) }
        }

        next = Cell { site, treatment, period }
        if not is_forbidden(bans, next) { cells.push(next) }
      }
    }
  }

  cells
}

test "a ban covers a combination only if every level that it names matches" {
  bans: List<Ban> = [ByFactor { site: 1, treatment: none, period: 0 }]
  expect is_forbidden(bans, Cell { site: 1, treatment: each(0, 1), period: 0 })
  expect not is_forbidden(bans, Cell { site: 1, treatment: 0, period: 1 })
  expect not is_forbidden(bans, Cell { site: 0, treatment: 1, period: 0 })
}
