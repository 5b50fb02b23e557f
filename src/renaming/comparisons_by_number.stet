// Proves that renumbering the levels never changes a comparison's verdict. Nothing here runs.
//
// For renaming a file or reordering its lines, comparisons_by_name.stet is enough. But that needs
// the two comparisons to have the same terms, and this only needs the same coefficients. So this
// also covers writing `A + A - 2 B` for `2 A - 2 B`, and designs that weren't read from a file.
import big { Integer }
import ../evidence { Tangle, Weights, confounds, is_hidden_from, movement_of, separates }
import ../guarantees { a_tangle_rules_out_weights, value_at }
import ../study { ByFactor, Cell, Comparison, Design }
import ../verdict { Verdict, is_justified }
import ./numbering { Renaming, renumbered }

pub spec fn becomes(renaming: Renaming, cell: Cell, renamed: Cell) -> Bool {
  renaming.site.get(cell.site) == renamed.site
    and renaming.treatment.get(cell.treatment) == renamed.treatment
    and renaming.period.get(cell.period) == renamed.period
}

// Each group of the first design is somewhere in the second, and each treatment keeps its
// coefficient.
pub spec fn carries(
  renaming: Renaming,
  from: Design,
  asked: Comparison,
  to: Design,
  renamed: Comparison,
) -> Bool {
  renaming.treatment.size == asked.numerators.size
    and renamed.numerators.size == asked.numerators.size
    and is_permutation(renaming.treatment, range_list(0, asked.numerators.size))
    and (every treatment, number in renaming.treatment {
      value_at(renamed.numerators, number) == value_at(asked.numerators, treatment)
    })
    and every cell in from.cells {
      any other in to.cells { becomes(renaming, cell, other) }
    }
}

pub proof fn renaming_keeps_the_verdict(
  first: Design,
  first_comparison: Comparison,
  first_verdict: Verdict,
  second: Design,
  second_comparison: Comparison,
  second_verdict: Verdict,
  there: Renaming,
  back: Renaming,
) {
  require carries(there, first, first_comparison, second, second_comparison)
  require carries(back, second, second_comparison, first, first_comparison)
  require is_justified(first, first_comparison, first_verdict)
  require is_justified(second, second_comparison, second_verdict)

  claim (first_verdict is :separable(_)) == (second_verdict is :separable(_))

  if first_verdict is :separable(weights) and second_verdict is :tangled(tangles) {
    tangle_under_old_numbers(
      there,
      first,
      first_comparison,
      second,
      second_comparison,
      tangles[0],
      weights,
    )
  }

  if second_verdict is :separable(weights) and first_verdict is :tangled(tangles) {
    tangle_under_old_numbers(
      back,
      second,
      second_comparison,
      first,
      first_comparison,
      tangles[0],
      weights,
    )
  }
}

// A tangle in the renamed design is a tangle in the original too, under the old numbers.
proof fn tangle_under_old_numbers(
  renaming: Renaming,
  from: Design,
  asked: Comparison,
  to: Design,
  renamed: Comparison,
  tangle: Tangle,
  weights: Weights,
) {
  require carries(renaming, from, asked, to, renamed), confounds(to, renamed, tangle)

  claim not separates(from, asked, weights)

  spec original = Tangle {
    site: renumbered(tangle.site, renaming.site),
    treatment: renumbered(tangle.treatment, renaming.treatment),
    period: renumbered(tangle.period, renaming.period),
  }

  prove every cell in from.cells { is_hidden_from(original, cell) }
  permutation_sum(renaming.treatment, range_list(0, asked.numerators.size), number => {
    value_at(renamed.numerators, number) * value_at(tangle.treatment, number)
  })

  prove movement_of(original, asked) == renaming.treatment.sum(
    number => value_at(renamed.numerators, number) * value_at(tangle.treatment, number)
  )
  prove movement_of(original, asked) == movement_of(tangle, renamed)
  a_tangle_rules_out_weights(from, asked, original, weights)
}

// An example, which shows that `carries` can be met: two sites swap numbers, and so do two
// treatments.
pub proof fn a_swap_is_a_renaming(
  plus: Integer,
  minus: Integer,
  denominator: Integer,
  counts: ByFactor<Size>,
) {
  spec swap = Renaming { site: [1, 0], treatment: [1, 0], period: [0] }
  spec before = Design { level_counts: counts, cells: [Cell { site: 0, treatment: 1, period: 0 }] }
  spec after = Design { level_counts: counts, cells: [Cell { site: 1, treatment: 0, period: 0 }] }
  claim carries(
    swap,
    before,
    Comparison { numerators: [minus, plus], denominator },
    after,
    Comparison { numerators: [plus, minus], denominator },
  )
}
