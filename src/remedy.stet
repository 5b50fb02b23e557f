// Suggests groups for a tangled comparison. As with a verdict, the search only proposes an answer,
// which has to pass a check.
import ./batches { untangling_size }
import ./cohorts { cells_of }
import ./effects { Table }
import ./evidence {
  Tangle, Weights, check_hidden, check_tangle, check_weights, confounds, is_hidden_from, separates,
}
import ./untangling { Choices }
import ./study {
  Ban, Cell, Cohort, Comparison, Design, Study, allowed_cells, avoids, cap_on, is_forbidden,
  is_inside,
}
import ./tangles
import ./weights

// `weights` is for the planned groups followed by the added ones.
pub data Addition { added: List<Cohort>, is_fewest: Bool, weights: Weights }

// A hopeless comparison has a tangle that no allowed group would show.
pub type Remedy = add(Addition) | hopeless(Tangle)

// One list of groups for several comparisons, with weights for each of them.
pub data JointAddition {
  added: List<Cohort>,
  comparisons: List<Comparison>,
  weights: List<Weights>,
}

pub spec fn helps(
  design: Design,
  bans: [Ban],
  comparison: Comparison,
  cells: [Cell],
  found: Weights,
) -> Bool {
  (every cell in cells { is_inside(design.level_counts, cell) and avoids(bans, cell) })
    and separates(design.with_groups(cells), comparison, found)
}

pub spec fn helps_all(design: Design, bans: [Ban], joint: JointAddition) -> Bool {
  (every cell in cells_of(joint.added) { avoids(bans, cell) })
    and joint.comparisons.size > 0
    and joint.weights.size == joint.comparisons.size
    and every index, comparison in joint.comparisons {
      helps(design, bans, comparison, cells_of(joint.added), joint.weights[index])
    }
}

pub spec fn is_hopeless(
  design: Design,
  bans: [Ban],
  comparison: Comparison,
  tangle: Tangle,
) -> Bool {
  confounds(design, comparison, tangle) and every cell: Cell {
    if is_inside(design.level_counts, cell) and avoids(bans, cell) { is_hidden_from(tangle, cell) }
  }
}

pub spec fn is_good_advice(
  design: Design,
  bans: [Ban],
  comparison: Comparison,
  remedy: Remedy,
) -> Bool {
  match remedy {
    :add(addition) => helps(design, bans, comparison, cells_of(addition.added), addition.weights)
    :hopeless(tangle) => is_hopeless(design, bans, comparison, tangle)
  }
}

pub fn suggest(study: Study, table: Table, choices: Choices, comparison: Comparison) -> Remedy {
  claim is_good_advice(table.design, study.bans, comparison, result)

  if choices.best(table, comparison) is some(proposal) {
    found = checked_weights(table, study.bans, comparison, proposal.cells)
    added = sized(study, proposal.cells)
    return :add(Addition { added, is_fewest: proposal.is_fewest, weights: found })
  }

  with_everything = table.with_groups(choices.moves.map(move => move.cell))
  tangle = tangles.find(with_everything, comparison).first() else panic("it's still tangled")
  if not check_hopeless(table.design, study.bans, comparison, tangle) {
    panic("every allowed group was tried")
  }

  :hopeless(tangle)
}

// Starts from `suggested`, which has the groups that were suggested for each of the comparisons.
pub fn combine(
  study: Study,
  table: Table,
  choices: Choices,
  comparisons: [Comparison],
  suggested: [Cell],
) -> JointAddition {
  require not comparisons.is_empty()

  claim result.comparisons == comparisons and helps_all(table.design, study.bans, result)

  cells = choices.joint(table, suggested, comparisons)
  found = comparisons.map(comparison => checked_weights(table, study.bans, comparison, cells))
  JointAddition { added: sized(study, cells), comparisons, weights: found }
}

// Gives each group the median of the planned sizes, in whole batches and within its cap. A group
// only untangles if its combination is new, so none of that cap is used yet. With no cap, it still
// has to be a size that a file can have.
fn sized(study: Study, cells: [Cell]) -> List<Cohort> {
  claim cells_of(result) == cells

  median = study.sizes().sorted()[study.groups.size / 2]
  cells.map(cell => {
    cap = cap_on(study.caps, cell) else Int.max_value()
    Cohort { cell, size: untangling_size(median, study.batch, cap) }
  })
}

fn checked_weights(table: Table, bans: [Ban], comparison: Comparison, cells: [Cell]) -> Weights {
  claim helps(table.design, bans, comparison, cells, result)

  if cells.any(cell => is_forbidden(bans, cell)) { panic("no move is forbidden") }
  found =
    weights.on_basis(table.with_groups(cells), comparison) else panic("the groups untangle it")
  if not check_weights(table.design.with_groups(cells), comparison, found) {
    panic("the weights cancel exactly")
  }

  found
}

fn check_hopeless(design: Design, bans: [Ban], comparison: Comparison, tangle: Tangle) -> Bool {
  claim if result { is_hopeless(design, bans, comparison, tangle) }

  check_tangle(design, comparison, tangle)
    and allowed_cells(design.level_counts, bans).all(cell => check_hidden(tangle, cell))
}
