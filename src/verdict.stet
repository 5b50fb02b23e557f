// Decides whether a comparison can be separated. Every verdict is checked against its evidence.
import ./effects { Table }
import ./evidence { Tangle, Weights, check_tangle, check_weights, confounds, separates }
import ./study { Comparison, Design }
import ./tangles
import ./weights { Precision }

pub type Verdict = separable(Weights) | tangled(List<Tangle>)

pub spec fn is_justified(design: Design, comparison: Comparison, verdict: Verdict) -> Bool {
  match verdict {
    :separable(found) => separates(design, comparison, found)
    :tangled(found) => found.size > 0
      and every tangle in found { confounds(design, comparison, tangle) }
  }
}

pub fn judge(table: Table, precision: Precision, comparison: Comparison) -> Verdict {
  claim is_justified(table.design, comparison, result)

  if weights.most_precise(table, precision, comparison) is some(found) {
    if not check_weights(table.design, comparison, found) { panic("the weights cancel exactly") }
    return :separable(found)
  }

  found = tangles.find(table, comparison)
  if found.is_empty() or not found.all(tangle => check_tangle(table.design, comparison, tangle)) {
    panic("a comparison without weights has a tangle")
  }

  :tangled(found)
}
