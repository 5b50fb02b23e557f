// Finds the effects that a comparison is tangled with.
import ./effects { Columns, Table }
import ./evidence { Tangle }
import ./study { Comparison }
import ./vector { unit }

// Returns a tangle for each effect that elimination can't clear from the comparison. Treatments are
// cleared first, so that what remains names every site or period that stands in the way.
pub fn find(table: Table, comparison: Comparison) -> List<Tangle> {
  columns = Columns(table.design.level_counts, [:treatment, :period, :site])
  reordered = effects.with_columns(table.core(), columns)
  reordered.shortfall(comparison).entries.map(entry => {
    columns.by_level(reordered.echelon.solve(unit(entry.column), columns.width).numerators)
  })
}
