// Decides whether a target is met, missed or out of reach. Each verdict is checked against its
// evidence. That a missed target can be reached is shown by the plan.
import ./effects { Table }
import ./evidence { Weights }
import ./fit { Fit }
import ./fraction { Fraction }
import ./room { leaves_no_room }
import ./study { Cohort, Goal, Study }
import ./target_evidence { Blur, blurs, check_blur, check_meets, meets }
import ./weights { Precision }

// `blur` holds even after the `filling`. `best` is the standard error then, if it isn't tangled.
pub data Ceiling { filling: List<Cohort>, blur: Blur, best: Fraction? }

pub type Standing = met(Weights) | missed(Blur) | out_of_reach(Ceiling)

pub spec fn is_earned(study: Study, goal: Goal, standing: Standing) -> Bool {
  planned = study.enrollment()
  match standing {
    :met(found) => meets(planned, goal, found)
    :missed(blur) => blurs(planned.cohorts, goal, blur)
    :out_of_reach(ceiling) => leaves_no_room(study, ceiling.filling)
      and blurs(planned.cohorts + ceiling.filling, goal, ceiling.blur)
  }
}

pub fn assess(study: Study, table: Table, precision: Precision, goal: Goal) -> Standing {
  claim is_earned(study, goal, result)

  planned = study.enrollment()
  if weights.meeting(table, precision, planned.cohorts, goal) is some(found) {
    if not check_meets(planned, goal, found) { panic("the weights meet the target") }
    return :met(found)
  }

  filling = room.filling(study)
  filled = planned.cohorts + filling
  fit = Fit.of_cohorts(table.columns, filled)
  if fit.can_meet(goal) {
    return :missed(checked_blur(precision.fit, planned.cohorts, goal))
  }

  best = fit.least_variance(goal.comparison).map(variance => variance.square_root())
  :out_of_reach(Ceiling { filling, blur: checked_blur(fit, filled, goal), best })
}

// Of all changes to the effects, the solution of least squares is the one that's easiest to hide.
fn checked_blur(fit: Fit, cohorts: [Cohort], goal: Goal) -> Blur {
  claim blurs(cohorts, goal, result)

  target = fit.columns.target(goal.comparison)
  blur = fit.columns.by_level(fit.tangle(target) else fit.solve(target).numerators)
  if not check_blur(cohorts, goal, blur) { panic("a target that isn't met has a blur") }
  blur
}
