// Suggests groups for a tangled comparison. As with a verdict, the search only proposes an answer,
// which has to pass a check.
import ./effects { Table }
import ./evidence {
  Tangle, Weights, check_hidden, check_tangle, check_weights, confounds, is_hidden_from, separates,
}
import ./search { Move, Proposal }
import ./study { Ban, Cell, Comparison, Design, allowed_cells, avoids, is_forbidden, is_inside }
import ./tangles
import ./weights

// `weights` is for the planned groups followed by the added ones.
pub data Addition { cells: List<Cell>, is_fewest: Bool, weights: Weights }

// A hopeless comparison has a tangle that no allowed group would show.
pub type Remedy = add(Addition) | hopeless(Tangle)

pub spec fn helps(design: Design, bans: [Ban], comparison: Comparison, addition: Addition) -> Bool {
  (every cell in addition.cells { avoids(bans, cell) })
    and separates(design.with_groups(addition.cells), comparison, addition.weights)
}

pub spec fn is_hopeless(
  design: Design,
  bans: [Ban],
  comparison: Comparison,
  tangle: Tangle,
) -> Bool {
  confounds(design, comparison, tangle) and every cell: Cell {
    if is_inside(design.level_counts, cell) and avoids(bans, cell) { is_hidden_from(tangle, cell) }
  }
}

pub fn suggest(table: Table, bans: [Ban], moves: [Move], comparison: Comparison) -> Remedy {
  claim match result {
    :add(addition) => helps(table.design, bans, comparison, addition)
    :hopeless(tangle) => is_hopeless(table.design, bans, comparison, tangle)
  }

  if search.fewest(table.shortfall(comparison), moves, table.columns.width) is some(proposal) {
    return :add(checked_addition(table, bans, comparison, proposal))
  }

  with_everything = table.with_groups(moves.map(move => move.cell))
  tangle = tangles.find(with_everything, comparison).first() else panic("it's still tangled")
  if not check_hopeless(table.design, bans, comparison, tangle) {
    panic("every allowed group was tried")
  }

  :hopeless(tangle)
}

fn checked_addition(
  table: Table,
  bans: [Ban],
  comparison: Comparison,
  proposal: Proposal,
) -> Addition {
  claim helps(table.design, bans, comparison, result)

  cells = proposal.cells
  if cells.any(cell => is_forbidden(bans, cell)) { panic("no move is forbidden") }
  found =
    weights.on_basis(table.with_groups(cells), comparison) else panic("the groups untangle it")
  if not check_weights(table.design.with_groups(cells), comparison, found) {
    panic("the weights cancel exactly")
  }

  Addition { cells, is_fewest: proposal.is_fewest, weights: found }
}

fn check_hopeless(design: Design, bans: [Ban], comparison: Comparison, tangle: Tangle) -> Bool {
  claim if result { is_hopeless(design, bans, comparison, tangle) }

  check_tangle(design, comparison, tangle)
    and allowed_cells(design.level_counts, bans).all(cell => check_hidden(tangle, cell))
}
