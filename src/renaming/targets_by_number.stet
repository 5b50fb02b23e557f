// Proves that renumbering the levels, or reordering the groups, bans and caps, never changes a
// target's verdict. It starts from two studies that have been read. Nothing here runs.
import ../evidence { Weights, movement_of }
import ../guarantees { expected_average, value_at }
import ../review { Review, is_missed }
import ../room { has_room, is_allowed, patients_in }
import ../standing { Standing, is_earned }
import ../study {
  ByFactor, Cap, Cell, Cohort, Enrollment, Factor, Goal, Pattern, Study, applies, avoids, is_inside,
}
import ../target_evidence { Blur, blurs, meets, signal_of }
import ../target_guarantees { a_blur_rules_out_weights, nothing_allowed_is_clearer }
import ./numbering { Renaming, renumbered }

spec fn new_level(numbers: [Size], level: Size) -> Size { numbers.get(level) else level }

spec fn new_cell(renaming: Renaming, cell: Cell) -> Cell {
  Cell {
    site: new_level(renaming.site, cell.site),
    treatment: new_level(renaming.treatment, cell.treatment),
    period: new_level(renaming.period, cell.period),
  }
}

spec fn new_cohorts(renaming: Renaming, cohorts: [Cohort]) -> [Cohort] {
  cohorts.map(cohort => Cohort { ..cohort, cell: new_cell(renaming, cohort.cell) })
}

spec fn new_level_or_any(numbers: [Size], named: Size?) -> Size? {
  if named is some(level) { new_level(numbers, level) } else { none }
}

spec fn new_pattern(renaming: Renaming, pattern: Pattern) -> Pattern {
  Pattern {
    site: new_level_or_any(renaming.site, pattern.site),
    treatment: new_level_or_any(renaming.treatment, pattern.treatment),
    period: new_level_or_any(renaming.period, pattern.period),
  }
}

spec fn new_cap(renaming: Renaming, cap: Cap) -> Cap {
  Cap { ..cap, pattern: new_pattern(renaming, cap.pattern) }
}

// Each of `count` levels gets a different number below `count`.
spec fn is_shuffle(numbers: [Size], count: Int) -> Bool {
  numbers.size == count
    and is_permutation(numbers, range_list(0, count))
    and every level, number in numbers {
      number < count and every other, again in numbers {
        if again == number { other == level }
      }
    }
}

spec fn shuffles(renaming: Renaming, counts: ByFactor<Size>) -> Bool {
  is_shuffle(renaming.site, counts.site)
    and is_shuffle(renaming.treatment, counts.treatment)
    and is_shuffle(renaming.period, counts.period)
}

// Under the new numbers, the second study has the first one's groups, bans and caps, in any order.
pub spec fn is_renamed_study(renaming: Renaming, from: Study, to: Study) -> Bool {
  shuffles(renaming, from.enrollment().level_counts)
    and to.enrollment().level_counts == from.enrollment().level_counts
    and is_permutation(new_cohorts(renaming, from.enrollment().cohorts), to.enrollment().cohorts)
    and is_permutation(from.bans.map(ban => new_pattern(renaming, ban)), to.bans)
    and is_permutation(from.caps.map(cap => new_cap(renaming, cap)), to.caps)
}

// Each treatment keeps its coefficient, and the limit is the same.
pub spec fn is_renamed_goal(renaming: Renaming, goal: Goal, renamed: Goal) -> Bool {
  renamed.limit == goal.limit
    and renamed.comparison.denominator == goal.comparison.denominator
    and goal.comparison.numerators.size == renaming.treatment.size
    and renamed.comparison.numerators.size == renaming.treatment.size
    and every treatment, number in renaming.treatment {
      value_at(renamed.comparison.numerators, number)
        == value_at(goal.comparison.numerators, treatment)
    }
}

// The second study's target `renamed` is the first one's target `asked`, counting questions from 0.
pub spec fn carries_target(
  renaming: Renaming,
  from: Study,
  asked: Size,
  to: Study,
  renamed: Size,
) -> Bool {
  is_renamed_study(renaming, from, to)
    and asked < from.questions.size
    and renamed < to.questions.size
    and from.questions[asked].goal() is some(goal)
    and to.questions[renamed].goal() is some(new_goal)
    and is_renamed_goal(renaming, goal, new_goal)
}

pub proof fn renaming_keeps_the_standing(
  first: Study,
  first_index: Size,
  first_review: Review,
  second: Study,
  second_index: Size,
  second_review: Review,
  there: Renaming,
  back: Renaming,
) {
  require Review(first) == first_review, Review(second) == second_review
  require carries_target(there, first, first_index, second, second_index)
  require carries_target(back, second, second_index, first, first_index)

  spec first_standing = first_review.findings[first_index].standing
  spec second_standing = second_review.findings[second_index].standing
  claim (first_standing is :met(_)) == (second_standing is :met(_))
  claim (first_standing is :missed(_)) == (second_standing is :missed(_))
  claim (first_standing is :out_of_reach(_)) == (second_standing is :out_of_reach(_))

  is_no_worse(there, first, first_index, first_review, second, second_index, second_review)
  is_no_worse(back, second, second_index, second_review, first, first_index, first_review)
}

proof fn is_no_worse(
  renaming: Renaming,
  from: Study,
  asked: Size,
  review: Review,
  to: Study,
  renamed: Size,
  new_review: Review,
) {
  require Review(from) == review, Review(to) == new_review
  require carries_target(renaming, from, asked, to, renamed)

  spec finding = review.findings[asked]
  spec new_standing = new_review.findings[renamed].standing
  claim finding.standing is not none and new_standing is not none
  claim if finding.standing is :met(_) { new_standing is :met(_) }
  claim if finding.standing is :missed(_) { new_standing is not :out_of_reach(_) }

  some(goal) = from.questions[asked].goal() else return
  some(new_goal) = to.questions[renamed].goal() else return
  some(standing) = new_standing else return
  if finding.standing is :met(weights) {
    if standing is :missed(blur) {
      order_keeps_signal(
        new_cohorts(renaming, from.enrollment().cohorts),
        to.enrollment().cohorts,
        blur,
      )
      blur_under_old_numbers(
        renaming,
        from.enrollment(),
        goal,
        to.enrollment().cohorts,
        new_goal,
        blur,
        weights,
      )
    }

    stays_in_reach(renaming, from, goal, [], from.enrollment(), weights, to, new_goal, standing)
  }

  if finding.standing is :missed(_)
      and review.target_plan is some(found)
      and found.goals.find_where(wanted => is_missed(finding, wanted)) is some(at) {
    amended = from.enrollment().with_cohorts(found.added)
    stays_in_reach(
      renaming,
      from,
      goal,
      found.added,
      amended,
      found.weights[at],
      to,
      new_goal,
      standing,
    )
  }
}

// Groups that are allowed and meet a target would do the same under the new numbers.
proof fn stays_in_reach(
  renaming: Renaming,
  from: Study,
  goal: Goal,
  added: [Cohort],
  amended: Enrollment,
  weights: Weights,
  to: Study,
  new_goal: Goal,
  standing: Standing,
) {
  require is_renamed_study(renaming, from, to), is_renamed_goal(renaming, goal, new_goal)
  require is_allowed(from, added), amended.cohorts == from.enrollment().cohorts + added
  require amended.level_counts == from.enrollment().level_counts, meets(amended, goal, weights)
  require is_earned(to, new_goal, standing)

  claim standing is not :out_of_reach(_)

  if standing is :out_of_reach(ceiling) {
    moved = new_cohorts(renaming, added)
    prove every index, cohort in added {
      has_room(to, moved[index].cell, patients_in(moved, moved[index].cell))
    } by {
      same_patients(renaming, amended.level_counts, added, cohort.cell)
      same_room(renaming, from, to, cohort.cell, patients_in(added, cohort.cell))
    }

    nothing_allowed_is_clearer(to, new_goal, ceiling, moved)
    prove new_cohorts(renaming, amended.cohorts)
      == new_cohorts(renaming, from.enrollment().cohorts) + moved
    blur_under_old_numbers(
      renaming,
      amended,
      goal,
      to.enrollment().cohorts + moved,
      new_goal,
      ceiling.blur,
      weights,
    )
  }
}

proof fn same_room(renaming: Renaming, from: Study, to: Study, cell: Cell, added: Int) {
  require is_renamed_study(renaming, from, to), has_room(from, cell, added)

  claim has_room(to, new_cell(renaming, cell), added)

  counts = from.enrollment().level_counts
  moved = new_cell(renaming, cell)
  same_patients(renaming, counts, from.enrollment().cohorts, cell)

  prove every cap in from.caps { applies(new_cap(renaming, cap), moved) == applies(cap, cell) }

  prove avoids(to.bans, moved)  // The bans move with the combination, as the caps do.
  prove every cap in from.caps { to.caps.has(new_cap(renaming, cap)) }
}

proof fn same_patients(renaming: Renaming, counts: ByFactor<Size>, cohorts: [Cohort], cell: Cell) {
  require shuffles(renaming, counts)

  claim patients_in(new_cohorts(renaming, cohorts), new_cell(renaming, cell))
    == patients_in(cohorts, cell)

  if cohorts.size > 0 {
    same_patients(renaming, counts, cohorts[..cohorts.size - 1], cell)
  }
}

// A blur under the new numbers is a blur under the old ones too.
proof fn blur_under_old_numbers(
  renaming: Renaming,
  from: Enrollment,
  goal: Goal,
  to: [Cohort],
  new_goal: Goal,
  blur: Blur,
  weights: Weights,
) {
  require shuffles(renaming, from.level_counts), is_renamed_goal(renaming, goal, new_goal)
  require signal_of(new_cohorts(renaming, from.cohorts), blur) == signal_of(to, blur)
  require blurs(to, new_goal, blur)

  claim not meets(from, goal, weights)

  spec original = Blur {
    site: renumbered(blur.site, renaming.site),
    treatment: renumbered(blur.treatment, renaming.treatment),
    period: renumbered(blur.period, renaming.period),
  }

  if meets(from, goal, weights) {
    prove every index, cohort in from.cohorts { is_inside(from.level_counts, cohort.cell) } by {
      prove from.design().cells[index] == cohort.cell
    }

    prove every cohort in from.cohorts {
      expected_average(original, cohort.cell)
        == expected_average(blur, new_cell(renaming, cohort.cell))
    }

    same_signal(renaming, from.cohorts, original, blur)
    numerators = new_goal.comparison.numerators
    permutation_sum(renaming.treatment, range_list(0, numerators.size), number => {
      value_at(numerators, number) * value_at(blur.treatment, number)
    })

    prove movement_of(original, goal.comparison) == renaming.treatment.sum(
      number => value_at(numerators, number) * value_at(blur.treatment, number)
    )
    prove movement_of(original, goal.comparison) == movement_of(blur, new_goal.comparison)
    a_blur_rules_out_weights(from, goal, original, weights)
  }
}

proof fn order_keeps_signal(cohorts: [Cohort], shuffled: [Cohort], blur: Blur) {
  require is_permutation(cohorts, shuffled)

  claim signal_of(cohorts, blur) == signal_of(shuffled, blur)
}

proof fn same_signal(renaming: Renaming, cohorts: [Cohort], original: Blur, blur: Blur) {
  require every cohort in cohorts {
    expected_average(original, cohort.cell)
      == expected_average(blur, new_cell(renaming, cohort.cell))
  }

  claim signal_of(cohorts, original) == signal_of(new_cohorts(renaming, cohorts), blur)

  if cohorts.size > 0 {
    same_signal(renaming, cohorts[..cohorts.size - 1], original, blur)
  }
}

// An example, which shows that `is_renamed_study` can be met: two sites swap numbers.
pub proof fn a_swap_is_a_renamed_study(from: Study, to: Study) {
  spec counts = ByFactor<Size> { site: 2, treatment: 1, period: 1 }
  spec north = Cohort { cell: Cell { site: 0, treatment: 0, period: 0 }, size: 5 }
  spec south = Cohort { ..north, cell: Cell { ..north.cell, site: 1 } }

  require from.enrollment() == Enrollment { level_counts: counts, cohorts: [north] }
  require to.enrollment() == Enrollment { level_counts: counts, cohorts: [south] }
  require from.bans == [Pattern { site: 1, treatment: none, period: none }], from.caps.is_empty()
  require to.bans == [Pattern { site: 0, treatment: none, period: none }], to.caps.is_empty()

  claim is_renamed_study(Renaming { site: [1, 0], treatment: [0], period: [0] }, from, to)
}
