// Works out everything that there is to say about a study. It's put into words by the report.
import ./effects { Table }
import ./evidence { Tangle, Weights }
import ./study { Question, Study }
import ./verdict { judge }

pub type Answer = separable(Weights) | tangled(List<Tangle>)
pub data Finding { question: Question, answer: Answer }
pub data Review { findings: List<Finding> }

pub fn Review.new(plan: Study) -> Review {
  table = Table(plan.design())
  findings = plan.questions.map(question => {
    answer: Answer = match judge(table, question.comparison) {
      :separable(weights) => :separable(weights)
      :tangled(tangles) => :tangled(tangles)
    }

    Finding { question, answer }
  })

  Review { findings }
}

pub fn Review.tangled_count(self) -> Size {
  @findings.count(finding => finding.answer is :tangled(_))
}
