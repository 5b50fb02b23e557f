// Works out everything that there is to say about a study. It's put into words by the report.
import ./batches
import ./cohorts { cells_of }
import ./effects { Table }
import ./evidence { Tangle, Weights }
import ./remedy { JointAddition, Remedy, helps_all, is_good_advice }
import ./untangling { Choices }
import ./standing { Standing, assess, is_earned }
import ./study { Ban, Cell, Comparison, Design, Goal, Question, Study }
import ./target_plan { TargetPlan, works }
import ./verdict { is_justified, judge }
import ./weights { Precision }

pub type Answer = separable(Weights) | tangled(List<Tangle>, Remedy)

// There's a `standing` if the question has a target.
pub data Finding { question: Question, answer: Answer, standing: Standing? }

// There's a `joint` addition if several comparisons have suggestions, and a `target_plan` if any
// target is missed.
pub data Review { findings: List<Finding>, joint: JointAddition?, target_plan: TargetPlan? }

pub spec fn is_sound(design: Design, bans: [Ban], finding: Finding) -> Bool {
  comparison = finding.question.comparison
  match finding.answer {
    :separable(found) => is_justified(design, comparison, :separable(found))
    :tangled(tangles, advice) => is_justified(design, comparison, :tangled(tangles))
      and is_good_advice(design, bans, comparison, advice)
  }
}

// Each target has a verdict with its evidence. The weights that meet one are those of the answer.
pub spec fn is_sound_standing(study: Study, finding: Finding) -> Bool {
  goal = finding.question.goal() else return finding.standing is none
  finding.standing is some(standing)
    and is_earned(study, goal, standing)
    and if standing is :met(found) { finding.answer == :separable(found) }
}

pub spec fn comparisons_with_suggestions(findings: [Finding]) -> [Comparison] {
  findings
    .filter(finding => finding.answer is :tangled(_, :add(_)))
    .map(finding => finding.question.comparison)
}

// There's one list exactly when several comparisons have suggestions. It's for just those, it
// untangles each of them, and none of its groups is forbidden.
pub spec fn is_sound_joint(
  design: Design,
  bans: [Ban],
  findings: [Finding],
  joint: JointAddition?,
) -> Bool {
  wanted = comparisons_with_suggestions(findings)
  match joint {
    none => wanted.size < 2
    some(list) => wanted.size >= 2 and list.comparisons == wanted and helps_all(design, bans, list)
  }
}

pub spec fn is_missed(finding: Finding, goal: Goal) -> Bool {
  finding.standing is :missed(_) and finding.question.goal() == goal
}

// There's a plan exactly when a target is missed. It breaks no cap or ban, is in batches as far as
// the caps allow, and meets each of those.
pub spec fn is_sound_plan(study: Study, findings: [Finding], plan: TargetPlan?) -> Bool {
  match plan {
    none => every finding in findings { finding.standing is not :missed(_) }
    some(found) => works(study, found)
      and (any finding in findings { finding.standing is :missed(_) })
      and every finding in findings {
        if finding.standing is :missed(_) {
          any goal in found.goals { is_missed(finding, goal) }
        }
      }
  }
}

pub fn Review.new(study: Study) -> Review {
  // Every question gets a sound answer, for the study's own groups and bans.
  claim result.findings.size == study.questions.size
  claim every index, finding in result.findings {
    finding.question == study.questions[index] and is_sound(study.design(), study.bans, finding)
  }

  claim every finding in result.findings { is_sound_standing(study, finding) }
  claim is_sound_joint(study.design(), study.bans, result.findings, result.joint)
  claim is_sound_plan(study, result.findings, result.target_plan)

  table = Table(study.design())
  precision = Precision(table, study.sizes())
  comparisons = study.questions.map(question => question.comparison)
  choices = Choices(table, study.bans, batches.cramped(study), comparisons)

  findings = study.questions.map(question => examine(study, table, precision, choices, question))
  Review {
    findings,
    joint: joint_addition(study, table, choices, findings),
    target_plan: plan_for_missed(study, table, findings),
  }
}

fn examine(
  study: Study,
  table: Table,
  precision: Precision,
  choices: Choices,
  question: Question,
) -> Finding {
  proved require table.design == study.design()

  claim result.question == question and is_sound(table.design, study.bans, result)
  claim is_sound_standing(study, result)

  standing = question.goal().map(goal => assess(study, table, precision, goal))
  if standing is :met(found) {
    return Finding { question, answer: :separable(found), standing }
  }

  answer: Answer = match judge(table, precision, question.comparison) {
    :separable(found) => :separable(found)
    :tangled(tangles) =>
      :tangled(tangles, remedy.suggest(study, table, choices, question.comparison))
  }

  Finding { question, answer, standing }
}

fn joint_addition(
  study: Study,
  table: Table,
  choices: Choices,
  findings: [Finding],
) -> JointAddition? {
  claim is_sound_joint(table.design, study.bans, findings, result)

  var comparisons = List<Comparison>(), suggested = List<Cell>()
  for index, finding in findings {
    invariant comparisons == comparisons_with_suggestions(findings[..index])

    if finding.answer is :tangled(_, :add(addition)) {
      comparisons.push(finding.question.comparison)
      suggested.extend(cells_of(addition.added))
    }
  }

  if comparisons.size < 2 { return none }
  remedy.combine(study, table, choices, comparisons, suggested)
}

fn plan_for_missed(study: Study, table: Table, findings: [Finding]) -> TargetPlan? {
  claim is_sound_plan(study, findings, result)

  missed = findings.filter(finding => finding.standing is :missed(_))
  if missed.is_empty() { return none }
  TargetPlan(
    study,
    table,
    missed.map(finding => finding.question.goal() else panic("it's a target")),
  )
}

pub spec fn separable_count(findings: [Finding]) -> Int {
  findings.count(finding => finding.answer is :separable(_))
}

pub fn Review.tangled_count(self) -> Size {
  claim result == @findings.size - separable_count(@findings)
  claim (result == 0) == every finding in @findings { finding.answer is :separable(_) }

  @findings.count(finding => finding.answer is :tangled(_, _))
}

pub fn Review.target_count(self) -> Size {
  @findings.count(finding => finding.standing is not none)
}

pub fn Review.met_count(self) -> Size { @findings.count(finding => finding.standing is :met(_)) }

// Every comparison can be separated, and every target is met.
pub fn Review.is_all_well(self) -> Bool {
  @tangled_count() == 0 and @findings.all(finding => finding.standing is none | :met(_))
}
