// The design's table of effects. It has a row for each group and a column for each level, with a 1
// wherever the level's effect is part of the group's average. A comparison can be separated exactly
// when it's a combination of the rows.
import big { Integer }
import ./elimination { Echelon }
import ./fraction { whole }
import ./study { ByFactor, Cell, Comparison, Design, Factor }
import ./vector { Entry, Vector }

pub type Columns {
  starts: ByFactor<Size>,
  pub readonly counts: ByFactor<Size>,
  pub readonly width: Size,
}

pub fn Columns.new(counts: ByFactor<Size>, order: [Factor]) -> Columns {
  var starts = ByFactor<Size> { site: 0, treatment: 0, period: 0 }, width: Size = 0
  for factor in order {
    starts.of(factor) = width
    width += counts.of(factor)
  }

  Columns { starts, counts, width }
}

// No two levels of a factor share a row, so the first factor is eliminated at almost no cost.
fn largest_first(counts: ByFactor<Size>) -> Columns {
  Columns(counts, Factor.all.sorted_by(factor => -counts.of(factor)))
}

pub fn Columns.column(self, factor: Factor, level: Size) -> Size { @starts.of(factor) + level }

// The first site and the first period are the references that the others are measured from, so
// their columns stay empty. They need no canceling of their own: a comparison's weights add up to
// zero, so once every other site has canceled, the first has too.
pub fn Columns.row(self, cell: Cell) -> Vector {
  present = Factor.all.filter(factor => factor is :treatment or cell.of(factor) > 0)
  Vector(present.map(factor => Entry { column: @column(factor, cell.of(factor)), value: whole(1) }))
}

// The comparison as a row, times its denominator.
pub fn Columns.target(self, comparison: Comparison) -> Vector {
  Vector(List.filled_by(comparison.numerators.size, treatment => {
    Entry { column: @column(:treatment, treatment), value: comparison.numerators[treatment] }
  }))
}

// Sorts a number for each column into a number for each level.
pub fn Columns.by_level(self, values: [Integer]) -> ByFactor<List<Integer>> {
  var levels = ByFactor<List<Integer>> { site: [], treatment: [], period: [] }
  for factor in Factor.all {
    levels.of(factor) = copy values[@column(factor, 0)..@column(factor, @counts.of(factor))]
  }

  levels
}

// The table after elimination. `basis` lists the groups whose rows don't follow from earlier ones.
pub type Table {
  pub readonly design: Design,
  pub readonly columns: Columns,
  pub readonly echelon: Echelon,
  pub readonly basis: List<Size>,
}

pub fn Table.new(design: Design) -> Table {
  claim result.design == design

  with_columns(design, largest_first(design.level_counts))
}

pub fn with_columns(design: Design, take columns: Columns) -> Table {
  empty = Design { level_counts: design.level_counts, cells: [] }
  Table { design: empty, columns, echelon: Echelon(columns.width), basis: [] }.with_groups(
    design.cells
  )
}

pub fn Table.with_groups(take self, cells: [Cell]) -> Table {
  claim result.design == (old @design).with_groups(cells)

  for cell in cells {
    if @echelon.add(@columns.row(cell)) is not none { @basis.push(@design.cells.size) }
    @design.cells.push(cell)
  }

  self
}

// A design with just the groups of the basis, which can separate the same comparisons.
pub fn Table.core(self) -> Design {
  Design { level_counts: @design.level_counts, cells: @basis.map(group => @design.cells[group]) }
}

// The part of a comparison that the groups can't reach, which is zero if it can be separated.
pub fn Table.shortfall(self, comparison: Comparison) -> Vector {
  @echelon.reduce(@columns.target(comparison))
}
