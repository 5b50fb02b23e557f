import ./fraction
import ./samples { short_study }
import ./study { Study }

fn propose(study: Study, effort: Int) -> ProposedGroups? {
  table = Table(study.design())
  comparison = study.questions[0].comparison
  moves = allowed_moves(table, study.bans, [comparison])
  fewest(table.shortfall(comparison), moves, table.columns.width, effort)
}

// The first site has nothing to do with the comparison, and going through it takes an extra group.
const detour = "XE1 NA1 SB1 WC1 ZD1"

test "finds the fewest groups, and not the first that would do" {
  expect propose(short_study(detour, "compare B - A"), 0)?.cells.size == 1
  expect propose(short_study(detour, "compare B + C - 2 A"), 0)?.cells.size == 2
  expect propose(short_study(detour, "compare B + C + D - 3 A"), default_effort)
    is some(ProposedGroups { cells: [_, _, _], is_fewest: true })
}

test "a search that gives up still has groups that work, and says that it gave up" {
  expect propose(short_study(detour, "compare B + C + D - 3 A"), 0)
    is some(ProposedGroups { cells: [_, _, _, _], is_fewest: false })
}

type Small = Int where -1 <= it <= 2

fn sparse(values: [Small; 5]) -> Vector {
  Vector(List.filled_by(5, column => vector.Entry {
    column,
    value: fraction.whole(values[column]),
  }))
}

test "no subset of the moves is shorter than the proposal" (
  target: [Small; 5],
  rows: [[Small; 5]; 8],
) {
  shortfall = sparse(target).direction()
  if shortfall.is_zero() { return }
  moves = List.filled_by(8, site => {
    Move { cell: Cell { site, treatment: 0, period: 0 }, direction: sparse(rows[site]).direction() }
  })

  var sizes = List<Int>()
  for subset in 0..256 {
    chosen = moves.filter(move => ((subset >> move.cell.site) & 1) == 1)
    if enough(shortfall, chosen, 5) is not none { sizes.push(chosen.size) }
  }

  proposal = fewest(shortfall, distinct(moves), 5)
  expect proposal?.cells.size == sizes.min()
  if proposal is some(found) {
    expect found.is_fewest
    expect enough(shortfall, found.cells.map(cell => moves[cell.site]), 5) is not none
  }
}

test "pruning drops a repeated group, and one that the others make unnecessary" {
  study = short_study("NA1 SB1 EC1", "compare B - A\ncompare C - A")
  cells =
    [(0, 1), (0, 1), (1, 2), (0, 2)].map(((site, treatment)) => Cell { site, treatment, period: 0 })
  comparisons = study.questions.map(question => question.comparison)
  expect pruned(Table(study.design()), cells, comparisons) == [cells[0], cells[2]]
}
