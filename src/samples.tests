// Small generated studies, and a slow model of which comparisons they can separate.
import ./study { Cell, Cohort, Study }
import ./study_file

// Reads a study whose groups are three letters each: a site, a treatment and a period.
pub fn short_study(groups: Str, rest: Str) -> Study {
  lines = groups.words().map(group => "group {group[0..1]} {group[1..2]} {group[2..3]} 10\n")
  study_file.read(lines.join("") + rest)
}

// With so few levels, groups often share one.
pub type Level = Int where 0 <= it <= 3
pub type Coefficient = Int where -2 <= it <= 2
pub data SampleGroup { site: Level, treatment: Level, period: Level, size: u8 }

pub fn SampleGroup.cell(self) -> Cell {
  Cell { site: @site, treatment: @treatment, period: @period }
}

pub fn SampleGroup.patients(self) -> Int { Int(@size) + 1 }

// Level 2 of each factor is called S2, T2 or P2.
pub fn SampleGroup.text(self) -> Text { "group S{@site} T{@treatment} P{@period} {@patients()}\n" }

const all_levels = "sites S0 S1 S2 S3\ntreatments T0 T1 T2 T3\nperiods P0 P1 P2 P3\n"

// The comparison is of treatments 0 to 2, with these coefficients, against treatment 3.
pub data Sample { first: SampleGroup, others: List<SampleGroup>, coefficients: [Coefficient; 3] }

pub fn Sample.groups(self) -> List<SampleGroup> { [@first] + @others.first_items(12) }

pub fn Sample.cells(self) -> List<Cell> { @groups().map(group => group.cell()) }

pub fn Sample.contrast(self) -> List<Int> {
  if @coefficients.all(coefficient => coefficient == 0) { return [1, -1, 0, 0] }
  @coefficients.map(coefficient => Int(coefficient)) + [-@coefficients.sum()]
}

pub fn Sample.text(self) -> Text {
  var text = @groups().map(group => group.text()).join("") + all_levels + "compare"
  for treatment, coefficient in @contrast() { text.add(" + {coefficient} T{treatment}") }
  text + "\n"
}

pub data SampleBan { site: Level?, treatment: Level?, period: Level? }

pub fn SampleBan.text(self) -> Text {
  "forbid {pattern("S", @site)} {pattern("T", @treatment)} {pattern("P", @period)}\n"
}

pub data SampleCap { pattern: SampleBan, size: u8 }

pub fn SampleCap.patients(self) -> Int { Int(@size) + 1 }

pub fn SampleCap.text(self) -> Text {
  "cap {@pattern.text().trim_prefix("forbid ").trim()} {@patients()}\n"
}

// The smallest cap on a combination, in the sample's own numbering.
pub fn model_cap(caps: [SampleCap], cell: Cell) -> Int? {
  caps.filter(cap => not model_allowed([cap.pattern]).has(cell)).map(cap => cap.patients()).min()
}

// What would bring each allowed combination up to its cap.
pub fn model_filling(planned: [Cohort], bans: [SampleBan], caps: [SampleCap]) -> List<Cohort> {
  model_allowed(bans).filter_map(cell => {
    taken = planned.filter(cohort => cohort.cell == cell).sum(cohort => cohort.size)
    Cohort { cell, size: try study.GroupSize.of((model_cap(caps, cell) else 100_000) - taken) }
  })
}

fn pattern(letter: Str, level: Level?) -> Text {
  if level is some(n) { "{letter}{n}" } else { "*" }
}

// Every combination that the bans leave, in the sample's own numbering.
pub fn model_allowed(bans: [SampleBan]) -> List<Cell> {
  all = List.filled_by(64, n => Cell { site: n / 16, treatment: n / 4 % 4, period: n % 4 })
  all.filter(cell => {
    not bans.any(ban => {
      (ban.site else cell.site) == cell.site
        and (ban.treatment else cell.treatment) == cell.treatment
        and (ban.period else cell.period) == cell.period
    })
  })
}

// The reader numbers levels as it meets them. This goes back to the numbers in their names.
pub fn sample_cell(study: Study, cell: Cell) -> Cell {
  Cell {
    site: number_in(study.names.site[cell.site]),
    treatment: number_in(study.names.treatment[cell.treatment]),
    period: number_in(study.names.period[cell.period]),
  }
}

pub fn number_in(name: Str) -> Size {
  name[1..].to_int() else panic("a name is a letter and a number")
}

// The textbook test: a comparison can be separated if adding it to the table doesn't raise the
// table's rank. This table has a column for the overall mean and for every level.
pub fn model_separates(cells: [Cell], contrast: [Int]) -> Bool {
  rows = cells.map(cell => List.filled_by(13, column => {
    if [0, 1 + cell.site, 5 + cell.period, 9 + cell.treatment].has(column) { 1 } else { 0 }
  }))

  rank(rows + [List.filled(9, 0) + contrast]) == rank(rows)
}

// Bareiss's method, whose numbers are determinants, and so stay small here.
fn rank(take rows: List<List<Int>>) -> Int {
  var found = 0, previous = 1
  for column in 0..13 {
    pivot = rows.remove(rows.find_where(row => row[column] != 0) else continue)
    rows = rows.map(row => {
      List.filled_by(13, at => (row[at] * pivot[column] - pivot[at] * row[column]) / previous)
    })

    previous = pivot[column]
    found += 1
  }

  found
}

// Every generated fraction is a whole number of sixtieths.
pub const sixtieths = 60

pub type Denominator = Int where 1 <= it <= 6

// Treatments 0 to 2 have these fractions, and treatment 3 has what's left to balance them.
pub data SampleComparison { fractions: [(Coefficient, Denominator); 3], uses_decimals: Bool }

// Each treatment's coefficient, in sixtieths.
pub fn SampleComparison.contrast(self) -> List<Int> {
  shares: List<Int> = @fractions.map(((above, below)) => above * sixtieths / below)
  if shares.all(share => share == 0) { return [0, 20, -20, 0] }
  shares + [-shares.sum()]
}

// A formula such as "- 1/3 T0 + T1 - 2/3 T3".
pub fn SampleComparison.text(self) -> Text {
  var terms = List<Text>()
  for treatment, share in @contrast() {
    if share == 0 { continue }
    sign = if share < 0 { "-" } else { "+" }
    terms.push("{sign} {written_coefficient(share.abs(), @uses_decimals)}T{treatment}")
  }

  terms.join(" ").trim_prefix("+ ")
}

fn written_coefficient(share: Int, uses_decimals: Bool) -> Text {
  if share == sixtieths { return "" }
  hundredths = share * 100 / sixtieths
  if uses_decimals and share % 3 == 0 {
    return "{hundredths / 100}.{(hundredths % 100).zero_pad(2)} "
  }

  common = share.gcd(sixtieths)
  "{share / common}/{sixtieths / common} "
}

// A study with several comparisons and a few bans. Its lists are arrays, since a generated List is
// so often empty.
pub data Trial {
  all_groups: [SampleGroup; 12],
  group_count: GroupCount,
  all_comparisons: [SampleComparison; 4],
  comparison_count: ComparisonCount,
  all_bans: [SampleBan; 5],
  begins_with_spares: Bool,
}

pub type GroupCount = Int where 1 <= it <= 12
pub type ComparisonCount = Int where 2 <= it <= 4

pub fn Trial.groups(self) -> [SampleGroup] { @all_groups[..@group_count] }

pub fn Trial.cells(self) -> List<Cell> { @groups().map(group => group.cell()) }

pub fn Trial.cohorts(self) -> List<Cohort> {
  @groups().map(group => Cohort { cell: group.cell(), size: group.patients() })
}

pub fn Trial.comparisons(self) -> [SampleComparison] { @all_comparisons[..@comparison_count] }

// A ban on everything would leave no suggestions to check. Tests that draw a List of bans try it.
pub fn Trial.bans(self) -> List<SampleBan> {
  @all_bans.filter(ban => ban != SampleBan { site: none, treatment: none, period: none })
}

pub fn Trial.text(self) -> Text {
  groups = @groups().map(group => group.text()).join("")
  levels = if @begins_with_spares { all_levels + groups } else { groups + all_levels }
  levels
    + @comparisons().map(comparison => "compare {comparison.text()}\n").join("")
    + @bans().map(ban => ban.text()).join("")
}

// The textbook formula for the least variance of an estimate of a contrast c that can be separated,
// c' (X' N X)⁻ c, in floats. X is the table of effects, and N has the groups' sizes.
pub fn model_least_variance(cohorts: [Cohort], contrast: [Int]) -> F64 {
  var matrix = List.filled(12, List.filled(12, 0.0))
  for cohort in cohorts {
    columns = [cohort.cell.site, 4 + cohort.cell.period, 8 + cohort.cell.treatment]
    for row in columns {
      for column in columns { matrix[row][column] += F64(cohort.size) }
    }
  }

  var rest = List.filled(8, 0.0) + contrast.map(share => F64(share) / F64(sixtieths))
  var variance = 0.0
  for pivot in 0..12 {
    diagonal = matrix[pivot][pivot]
    if diagonal < 1e-7 { continue }  // This effect follows from the earlier ones.
    variance += rest[pivot] * rest[pivot] / diagonal
    for row in pivot + 1..12 {
      multiple = matrix[row][pivot] / diagonal
      rest[row] -= multiple * rest[pivot]
      for column in 0..12 { matrix[row][column] -= multiple * matrix[pivot][column] }
    }
  }

  variance
}
