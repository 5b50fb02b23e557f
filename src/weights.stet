// Finds weights on the group averages for a comparison.
import ./effects { Table }
import ./elimination
import ./evidence { Weights }
import ./fraction { whole }
import ./study { Comparison }
import ./vector { Vector }

// Returns the only weights that use just the groups of the basis, or none if no weights cancel.
pub fn on_basis(table: Table, comparison: Comparison) -> Weights? {
  found = try reach(table, table.columns.target(comparison))
  Weights { ..found, denominator: found.denominator.mul(comparison.denominator) }
}

// Returns weights on the basis with which the table's rows add up to `target`.
fn reach(table: Table, target: Vector) -> Weights? {
  rows = table.core().cells.map(cell => table.columns.row(cell))
  found = try elimination.express(target, rows, table.columns.width)
  var numerators = List.filled(table.design.cells.size, whole(0))
  for index, group in table.basis { numerators[group] = found.numerators[index] }
  Weights { numerators, denominator: found.denominator }
}
