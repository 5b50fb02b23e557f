// Works out everything that there is to say about a study. It's put into words by the report.
import ./effects { Table }
import ./evidence { Tangle, Weights }
import ./study { Question, Study }
import ./verdict { judge }
import ./weights { Precision }

pub type Answer = separable(Weights) | tangled(List<Tangle>)
pub data Finding { question: Question, answer: Answer }
pub data Review { findings: List<Finding> }

pub fn Review.new(plan: Study) -> Review {
  table = Table(plan.design())
  precision = Precision(table, plan.sizes())
  findings = plan.questions.map(question => {
    answer: Answer = match judge(table, precision, question.comparison) {
      :separable(found) => :separable(found)
      :tangled(tangles) => :tangled(tangles)
    }

    Finding { question, answer }
  })

  Review { findings }
}

pub fn Review.tangled_count(self) -> Size {
  @findings.count(finding => finding.answer is :tangled(_))
}
