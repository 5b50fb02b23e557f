// Searches for groups to add. Each candidate is reduced by the table first, which leaves just the
// new information that it would bring. A comparison is then untangled by any candidates that
// combine to give its shortfall.
import ./effects { Table }
import ./elimination
import ./study { Ban, Cell, allowed_cells }
import ./vector { Vector }

pub data Move { cell: Cell, direction: Vector }

// Of the groups that would bring the same information, only the first is kept. Spare levels are
// numbered last, so that's one with a planned site if there is one.
pub fn allowed_moves(table: Table, bans: [Ban]) -> List<Move> {
  var moves = List<Move>(), seen = Set<Vector>()
  for cell in allowed_cells(table.design.level_counts, bans) {
    direction = table.echelon.reduce(table.columns.row(cell))
    if not direction.is_zero() and seen.add(direction) { moves.push(Move { cell, direction }) }
  }

  moves
}

// Returns groups that make up the shortfall, or none if all the moves together can't. They're
// independent of each other, so none can be left out.
pub fn enough(shortfall: Vector, moves: [Move], width: Size) -> List<Cell>? {
  found = try elimination.express(shortfall, moves.map(move => move.direction), width)
  var cells = List<Cell>()
  for index, move in moves {
    if not found.numerators[index].is_zero() { cells.push(move.cell) }
  }

  cells
}
