// Works out everything that there is to say about a study. It's put into words by the report.
import ./effects { Table }
import ./evidence { Tangle, Weights }
import ./remedy { JointAddition, Remedy }
import ./search
import ./study { Ban, Cell, Comparison, Question, Study }
import ./verdict { judge }
import ./weights { Precision }

pub type Answer = separable(Weights) | tangled(List<Tangle>, Remedy)
pub data Finding { question: Question, answer: Answer }

// There's a `joint` addition if several comparisons have suggestions.
pub data Review { findings: List<Finding>, joint: JointAddition? }

pub fn Review.new(plan: Study) -> Review {
  table = Table(plan.design())
  precision = Precision(table, plan.sizes())

  // Listing the moves takes time, so it's skipped if nothing is tangled.
  needs_help = plan.questions.any(question => not table.shortfall(question.comparison).is_zero())
  moves = if needs_help { search.allowed_moves(table, plan.bans) } else { [] }

  findings = plan.questions.map(question => {
    answer: Answer = match judge(table, precision, question.comparison) {
      :separable(found) => :separable(found)
      :tangled(tangles) =>
        :tangled(tangles, remedy.suggest(table, plan.bans, moves, question.comparison))
    }

    Finding { question, answer }
  })

  Review { findings, joint: joint_addition(table, plan.bans, findings) }
}

fn joint_addition(table: Table, bans: [Ban], findings: [Finding]) -> JointAddition? {
  var comparisons = List<Comparison>(), suggested = List<Cell>()
  for finding in findings {
    if finding.answer is :tangled(_, :add(addition)) {
      comparisons.push(finding.question.comparison)
      suggested.extend(addition.cells)
    }
  }

  if comparisons.size < 2 { return none }
  remedy.combine(table, bans, comparisons, suggested)
}

pub fn Review.tangled_count(self) -> Size {
  @findings.count(finding => finding.answer is :tangled(_, _))
}
