// Finds the effects that a comparison is tangled with.
import big { Integer }
import ./effects { Columns, Table }
import ./evidence { Tangle, movement }
import ./study { Cell, Comparison, Factor }
import ./vector { unit }

// Returns a tangle for each effect that elimination can't clear from the comparison. Treatments are
// cleared first, so that what remains names every site or period that stands in the way. Each
// tangle is worded to raise the comparison.
pub fn find(table: Table, comparison: Comparison) -> List<Tangle> {
  core = table.core()
  columns = Columns(core.level_counts, [:treatment, :period, :site])
  reordered = effects.with_columns(core, columns)
  reordered.shortfall(comparison).entries.filter_map(entry => {
    solution = reordered.echelon.solve(unit(entry.column), columns.width)
    raising(shortest(columns.by_level(solution.numerators), core.cells), comparison)
  })
}

// Raising every site by 1 and lowering every treatment by 1 changes nothing, so a tangle can be
// written in many ways. This looks for one that names few effects: the one site that's unlike the
// others, say, and not all the others.
fn shortest(tangle: Tangle, cells: [Cell]) -> Tangle {
  var best = tangle
  for receiver in Factor.all {
    var candidate = tangle
    for factor in Factor.all.filter(other => other != receiver) {
      levels = levels_in_use(cells, factor)
      common = most_common(levels.map(level => tangle.of(factor)[level]))
      shift(edit candidate.of(factor), levels, common.neg())
      shift(edit candidate.of(receiver), levels_in_use(cells, receiver), common)
    }

    if effect_count(candidate) < effect_count(best) { best = candidate }
  }

  best
}

fn levels_in_use(cells: [Cell], factor: Factor) -> List<Size> {
  Set.of(cells.map(cell => cell.of(factor))).keys()
}

fn most_common(values: [Integer]) -> Integer {
  var counts = Map<Integer, Int>()
  for value in values { counts.increment(value) }
  (counts.entry_list().max_by(entry => entry.value) else panic("a study has a group")).key
}

fn shift(edit changes: List<Integer>, levels: [Size], amount: Integer) {
  for level in levels { changes[level] = changes[level].add(amount) }
}

fn effect_count(tangle: Tangle) -> Int {
  Factor.all.sum(factor => tangle.of(factor).count(change => not change.is_zero()))
}

// Returns none if the tangle doesn't move the comparison. Shortening can only cause that when no
// group has one of the compared treatments, and that treatment is then a tangle by itself.
fn raising(take tangle: Tangle, comparison: Comparison) -> Tangle? {
  sign = movement(tangle, comparison).sign()
  if sign == 0 { return none }
  for factor in Factor.all {
    for edit change in tangle.of(factor) { change = change.mul_int(sign) }
  }

  tangle
}
