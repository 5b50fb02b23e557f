// Works out everything that there is to say about a study. It's put into words by the report.
import ./effects { Table }
import ./evidence { Tangle, Weights }
import ./remedy { JointAddition, Remedy, helps_all, is_good_advice }
import ./search { Move }
import ./study { Ban, Cell, Comparison, Design, Question, Study }
import ./verdict { is_justified, judge }
import ./weights { Precision }

pub type Answer = separable(Weights) | tangled(List<Tangle>, Remedy)
pub data Finding { question: Question, answer: Answer }

// There's a `joint` addition if several comparisons have suggestions.
pub data Review { findings: List<Finding>, joint: JointAddition? }

pub spec fn is_sound(design: Design, bans: [Ban], finding: Finding) -> Bool {
  comparison = finding.question.comparison
  match finding.answer {
    :separable(found) => is_justified(design, comparison, :separable(found))
    :tangled(tangles, advice) => is_justified(design, comparison, :tangled(tangles))
      and is_good_advice(design, bans, comparison, advice)
  }
}

pub spec fn comparisons_with_suggestions(findings: [Finding]) -> [Comparison] {
  findings
    .filter(finding => finding.answer is :tangled(_, :add(_)))
    .map(finding => finding.question.comparison)
}

// There's one list exactly when several comparisons have suggestions. It's for just those, it
// untangles each of them, and none of its groups is forbidden.
pub spec fn is_sound_joint(
  design: Design,
  bans: [Ban],
  findings: [Finding],
  joint: JointAddition?,
) -> Bool {
  wanted = comparisons_with_suggestions(findings)
  match joint {
    none => wanted.size < 2
    some(list) => wanted.size >= 2 and list.comparisons == wanted and helps_all(design, bans, list)
  }
}

pub fn Review.new(plan: Study) -> Review {
  // Every question gets a sound answer, for the study's own groups and bans.
  claim result.findings.size == plan.questions.size
  claim every index, finding in result.findings {
    finding.question == plan.questions[index] and is_sound(plan.design(), plan.bans, finding)
  }

  claim is_sound_joint(plan.design(), plan.bans, result.findings, result.joint)

  table = Table(plan.design())
  precision = Precision(table, plan.sizes())
  comparisons = plan.questions.map(question => question.comparison)
  moves = search.allowed_moves(table, plan.bans, comparisons)

  findings = plan.questions.map(question => examine(table, precision, plan.bans, moves, question))
  Review { findings, joint: joint_addition(table, plan.bans, findings) }
}

fn examine(
  table: Table,
  precision: Precision,
  bans: [Ban],
  moves: [Move],
  question: Question,
) -> Finding {
  claim result.question == question and is_sound(table.design, bans, result)

  answer: Answer = match judge(table, precision, question.comparison) {
    :separable(found) => :separable(found)
    :tangled(tangles) => :tangled(tangles, remedy.suggest(table, bans, moves, question.comparison))
  }

  Finding { question, answer }
}

fn joint_addition(table: Table, bans: [Ban], findings: [Finding]) -> JointAddition? {
  claim is_sound_joint(table.design, bans, findings, result)

  var comparisons = List<Comparison>(), suggested = List<Cell>()
  for index, finding in findings {
    invariant comparisons == comparisons_with_suggestions(findings[..index])

    if finding.answer is :tangled(_, :add(addition)) {
      comparisons.push(finding.question.comparison)
      suggested.extend(addition.cells)
    }
  }

  if comparisons.size < 2 { return none }
  remedy.combine(table, bans, comparisons, suggested)
}

pub spec fn separable_count(findings: [Finding]) -> Int {
  findings.count(finding => finding.answer is :separable(_))
}

pub fn Review.tangled_count(self) -> Size {
  claim result == @findings.size - separable_count(@findings)
  claim (result == 0) == every finding in @findings { finding.answer is :separable(_) }

  @findings.count(finding => finding.answer is :tangled(_, _))
}
