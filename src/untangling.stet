// Searches for groups that would untangle a comparison. Each candidate is reduced by the table
// first, which leaves just the new information that it would bring. A comparison is then untangled
// by any candidates that combine to give its shortfall.
import ./effects { Table }
import ./elimination
import ./study { Ban, Cell, Comparison, Pattern, is_forbidden }
import ./vector { Vector }

pub data Move { cell: Cell, direction: Vector }

// `is_fewest` is false if the search gave up before it had ruled out every shorter list.
pub data ProposedGroups { cells: List<Cell>, is_fewest: Bool }

// Finding the fewest groups is NP-hard in general. This is how many moves may be reduced, for each
// comparison, in looking for lists of three or more. It takes about a second.
pub const default_effort = 1_000_000

type OutOfEffort {}

// Lists the distinct moves, beginning with the site that the file names first, which is usually a
// planned one. There can be millions, so it stops once each tangled comparison has a move that's
// enough by itself. The list is therefore only good for these comparisons.
pub fn allowed_moves(table: Table, bans: [Ban], comparisons: [Comparison]) -> List<Move> {
  shortfalls = comparisons.map(comparison => table.shortfall(comparison))
  var unmet = Set.of(shortfalls.filter(shortfall => not shortfall.is_zero()))
  var moves = List<Move>(), seen = Set<Vector>()
  counts = table.design.level_counts
  for site in 0..counts.site {
    for period in 0..counts.period {
      for treatment in 0..counts.treatment {
        if unmet.is_empty() { return moves }
        cell = Cell { site, treatment, period }
        if is_forbidden(bans, cell) { continue }

        direction = table.echelon.reduce(table.columns.row(cell))
        if direction.is_zero() or not seen.add(direction) { continue }
        _ = unmet.swap_remove(direction)
        moves.push(Move { cell, direction })
      }
    }
  }

  moves
}

// `roomy` has the moves that avoid the `cramped` combinations too, if any are cramped.
pub data Choices { moves: List<Move>, cramped: List<Pattern> = [], roomy: List<Move> = [] }

pub fn Choices.new(
  table: Table,
  bans: [Ban],
  cramped: [Pattern],
  comparisons: [Comparison],
) -> Choices {
  moves = allowed_moves(table, bans, comparisons)
  if cramped.is_empty() { return Choices { moves } }
  Choices { moves, cramped, roomy: allowed_moves(table, bans + cramped, comparisons) }
}

// The fewest groups, unless roomy ones could take the place of one of those that's cramped.
pub fn Choices.best(self, table: Table, comparison: Comparison) -> ProposedGroups? {
  (shortfall, width) = (table.shortfall(comparison), table.columns.width)
  found = try fewest(shortfall, @moves, width)
  moves = @less_cramped(table, found.cells, [comparison]) else return found
  fewest(shortfall, moves, width)
}

// One list for all of the comparisons. `suggested` has the groups that were suggested for each.
pub fn Choices.joint(
  self,
  table: Table,
  suggested: [Cell],
  comparisons: [Comparison],
) -> List<Cell> {
  cells = pruned(table, suggested, comparisons)
  moves = @less_cramped(table, cells, comparisons) else return cells
  others = comparisons.flat_map(comparison => {
    found = fewest(table.shortfall(comparison), moves, table.columns.width)
    (found else panic("the cramped groups that it needs were kept")).cells
  })

  pruned(table, others, comparisons)
}

// Returns the roomy moves, and those of the cramped `cells` that the comparisons need even with all
// of them. Returns none if they need every cramped one.
fn Choices.less_cramped(
  self,
  table: Table,
  cells: [Cell],
  comparisons: [Comparison],
) -> List<Move>? {
  cramped = cells.filter(cell => is_forbidden(@cramped, cell))
  if cramped.is_empty() { return none }
  needed = pruned(table.with_groups(@roomy.map(move => move.cell)), cramped, comparisons)
  if needed.size == cramped.size { return none }

  kept = needed.map(cell => Move { cell, direction: table.echelon.reduce(table.columns.row(cell)) })
  (@roomy + kept).sorted_by(move => (move.cell.site, move.cell.period, move.cell.treatment))
}

// Keeps the first of the moves that bring the same information, and none that bring nothing.
fn distinct(take moves: List<Move>) -> List<Move> {
  var seen = Set<Vector>()
  moves.retain(move => not move.direction.is_zero() and seen.add(move.direction))
  moves
}

// Returns none if all the moves together can't make up the shortfall.
pub fn fewest(
  shortfall: Vector,
  moves: [Move],
  width: Size,
  effort: Int = default_effort,
) -> ProposedGroups? {
  require not shortfall.is_zero()

  if moves.first_where(move => move.direction == shortfall) is some(move) {
    return ProposedGroups { cells: [move.cell], is_fewest: true }
  }

  fallback = try enough(shortfall, moves, width)
  var effort_left = effort
  for count in 2..fallback.size {
    found = exactly(count, shortfall, moves, edit effort_left) catch _ {
      return ProposedGroups { cells: fallback, is_fewest: false }
    }

    if found is some(cells) { return ProposedGroups { cells, is_fewest: true } }
  }

  ProposedGroups { cells: fallback, is_fewest: true }
}

// Looks for `count` moves that make up the shortfall, when it's known that fewer can't.
fn exactly(count: Int, shortfall: Vector, moves: [Move], edit effort_left: Int) -> List<Cell>?
    fails OutOfEffort {
  if count == 2 { return pair(shortfall, moves) }

  // One of the moves has to supply the shortfall's first column, so try each that does.
  column = shortfall.entries[0].column
  for index, chosen in moves {
    if chosen.direction.get(column) is none { continue }
    if effort_left < moves.size { fail OutOfEffort {} }
    effort_left -= moves.size

    untried = moves[..index].filter(move => move.direction.get(column) is none) + moves[index + 1..]
    others = distinct(untried.map(move => Move {
      ..move,
      direction: move.direction.eliminate(chosen.direction),
    }))

    rest = (copy shortfall).eliminate(chosen.direction)
    if exactly(count - 1, rest, others, edit effort_left) is some(cells) {
      return [chosen.cell] + cells
    }
  }

  none
}

// Two different moves make up the shortfall exactly when they differ only by a multiple of it.
fn pair(shortfall: Vector, moves: [Move]) -> List<Cell>? {
  var seen = Map<Vector, Cell>()
  for move in moves {
    rest = move.direction.eliminate(shortfall)
    if seen.get(rest) is some(partner) { return [partner, move.cell] }
    seen[rest] = move.cell
  }

  none
}

// Returns groups that make up the shortfall, or none if all the moves together can't. They're
// independent of each other, so none can be left out.
fn enough(shortfall: Vector, moves: [Move], width: Size) -> List<Cell>? {
  found = try elimination.express(shortfall, moves.map(move => move.direction), width)
  var cells = List<Cell>()
  for index, move in moves {
    if not found.numerators[index].is_zero() { cells.push(move.cell) }
  }

  cells
}

// Leaves out each of `cells` that the comparisons can all do without.
fn pruned(table: Table, cells: [Cell], comparisons: [Comparison]) -> List<Cell> {
  var kept = Set.of(cells).keys()
  for index in reverse 0..kept.size {
    others = kept[..index] + kept[index + 1..]
    trial = (copy table).with_groups(others)
    if comparisons.all(comparison => trial.shortfall(comparison).is_zero()) { kept = others }
  }

  kept
}
