// Works out everything that there is to say about a study. It's put into words by the report.
import ./effects { Table }
import ./evidence { Tangle, Weights }
import ./remedy { Remedy }
import ./search
import ./study { Question, Study }
import ./verdict { judge }
import ./weights { Precision }

pub type Answer = separable(Weights) | tangled(List<Tangle>, Remedy)
pub data Finding { question: Question, answer: Answer }
pub data Review { findings: List<Finding> }

pub fn Review.new(plan: Study) -> Review {
  table = Table(plan.design())
  precision = Precision(table, plan.sizes())

  // Listing the moves takes time, so it's skipped if nothing is tangled.
  needs_help = plan.questions.any(question => not table.shortfall(question.comparison).is_zero())
  moves = if needs_help { search.allowed_moves(table, plan.bans) } else { [] }

  findings = plan.questions.map(question => {
    answer: Answer = match judge(table, precision, question.comparison) {
      :separable(found) => :separable(found)
      :tangled(tangles) =>
        :tangled(tangles, remedy.suggest(table, plan.bans, moves, question.comparison))
    }

    Finding { question, answer }
  })

  Review { findings }
}

pub fn Review.tangled_count(self) -> Size {
  @findings.count(finding => finding.answer is :tangled(_, _))
}
