// What the evidence behind a verdict means for the statistician. Nothing here runs.
import big { Integer }
import ./evidence { Tangle, Weights, confounds, separates, weight_on }
import ./remedy { helps, is_hopeless }
import ./study { Ban, ByFactor, Cell, Comparison, Design, Factor, Study }
import ./study_file { Line }
import ./transcription { is_wildcard, lines_of, transcribes }
import ./verdict { Verdict, is_justified }
import ./words { Word }

// The true effect of each level, in any unit.
pub type Effects = ByFactor<List<Integer>>

pub spec fn value_at(numbers: [Integer], index: Int) -> Int {
  if 0 <= index < numbers.size { numbers[index].value() } else { 0 }
}

pub spec fn expected_average(effects: Effects, cell: Cell) -> Int {
  value_at(effects.site, cell.site)
    + value_at(effects.treatment, cell.treatment)
    + value_at(effects.period, cell.period)
}

// What the weights give on average, times their denominator.
pub spec fn estimate(cells: [Cell], weights: Weights, effects: Effects) -> Int {
  range_list(0, cells.size)
    .sum(g => value_at(weights.numerators, g) * expected_average(effects, cells[g]))
}

// The comparison's true value, times its denominator.
pub spec fn truth(comparison: Comparison, treatment_effects: [Integer]) -> Int {
  range_list(0, comparison.numerators.size).sum(treatment => {
    value_at(comparison.numerators, treatment) * value_at(treatment_effects, treatment)
  })
}

// Whatever the true effects are, the weighted sum of the groups' expected averages is exactly the
// comparison. So no difference between sites or periods can pass for an effect of treatment.
pub proof fn weights_are_unbiased(
  design: Design,
  comparison: Comparison,
  weights: Weights,
  effects: Effects,
) {
  require separates(design, comparison, weights)

  claim estimate(design.cells, weights, effects) * comparison.denominator.value()
    == truth(comparison, effects.treatment) * weights.denominator.value()

  cells = design.cells
  counts = design.level_counts
  sum_by_level(cells, weights.numerators, :site, counts.site, effects.site)
  sum_by_level(cells, weights.numerators, :period, counts.period, effects.period)
  sum_by_level(cells, weights.numerators, :treatment, counts.treatment, effects.treatment)
  prove by_level(cells, weights.numerators, :site, counts.site, effects.site) == 0
  prove by_level(cells, weights.numerators, :period, counts.period, effects.period) == 0
  split_by_factor(cells, weights, effects)
  treatments_match(cells, weights, comparison, counts.treatment, effects.treatment)
}

// One factor's part of an estimate, added up a group at a time.
spec fn by_group(cells: [Cell], numerators: [Integer], factor: Factor, effects: [Integer]) -> Int {
  range_list(0, cells.size)
    .sum(g => value_at(numerators, g) * value_at(effects, cells[g].of(factor)))
}

// The same, a level at a time.
spec fn by_level(
  cells: [Cell],
  numerators: [Integer],
  factor: Factor,
  count: Int,
  effects: [Integer],
) -> Int {
  range_list(0, count)
    .sum(level => weight_on(cells, numerators, factor, level) * value_at(effects, level))
}

proof fn split_by_factor(cells: [Cell], weights: Weights, effects: Effects) {
  claim estimate(cells, weights, effects)
    == by_group(cells, weights.numerators, :site, effects.site)
      + by_group(cells, weights.numerators, :treatment, effects.treatment)
      + by_group(cells, weights.numerators, :period, effects.period)

  if cells.size > 0 { split_by_factor(cells[..cells.size - 1], weights, effects) }
}

proof fn sum_by_level(
  cells: [Cell],
  numerators: [Integer],
  factor: Factor,
  count: Int,
  effects: [Integer],
) {
  require cells.size <= numerators.size, every cell in cells { cell.of(factor) < count }

  claim by_group(cells, numerators, factor, effects)
    == by_level(cells, numerators, factor, count, effects)

  if cells.size > 0 {
    sum_by_level(cells[..cells.size - 1], numerators, factor, count, effects)
    add_last_group(cells, numerators, factor, count, effects)
  }
}

proof fn add_last_group(
  cells: [Cell],
  numerators: [Integer],
  factor: Factor,
  count: Int,
  effects: [Integer],
) {
  require 0 < cells.size <= numerators.size

  spec last = cells.size - 1
  spec level = cells[last].of(factor)
  claim by_level(cells, numerators, factor, count, effects)
    == by_level(cells[..last], numerators, factor, count, effects)
      + if level < count { value_at(numerators, last) * value_at(effects, level) } else { 0 }

  if count > 0 {
    add_last_group(cells, numerators, factor, count - 1, effects)
    prove weight_on(cells, numerators, factor, count - 1)
      == weight_on(cells[..last], numerators, factor, count - 1)
        + if level == count - 1 { value_at(numerators, last) } else { 0 }
  }
}

proof fn treatments_match(
  cells: [Cell],
  weights: Weights,
  comparison: Comparison,
  count: Int,
  effects: [Integer],
) {
  require every treatment in 0..count {
    weight_on(cells, weights.numerators, :treatment, treatment) * comparison.denominator.value()
      == value_at(comparison.numerators, treatment) * weights.denominator.value()
  }

  claim by_level(cells, weights.numerators, :treatment, count, effects)
      * comparison.denominator.value()
    == range_list(0, count)
        .sum(treatment => value_at(comparison.numerators, treatment) * value_at(effects, treatment))
      * weights.denominator.value()

  if count > 0 {
    treatments_match(cells, weights, comparison, count - 1, effects)
  }
}

// No weights at all can separate a comparison that has a tangle.
pub proof fn a_tangle_rules_out_weights(
  design: Design,
  comparison: Comparison,
  tangle: Tangle,
  weights: Weights,
) {
  require confounds(design, comparison, tangle)

  claim not separates(design, comparison, weights)

  if separates(design, comparison, weights) {
    weights_are_unbiased(design, comparison, weights, tangle)
    prove every cell in design.cells { expected_average(tangle, cell) == 0 }
    prove estimate(design.cells, weights, tangle) == 0
    prove truth(comparison, tangle.treatment) == evidence.movement_of(tangle, comparison)
  }
}

// Once the suggested groups are added, no justified verdict calls the comparison tangled.
pub proof fn a_suggestion_settles_the_verdict(
  design: Design,
  bans: [Ban],
  comparison: Comparison,
  added: [Cell],
  weights: Weights,
  amended: Design,
  verdict: Verdict,
) {
  require helps(design, bans, comparison, added, weights), amended == design.with_groups(added)
  require is_justified(amended, comparison, verdict)

  claim verdict is :separable(_)

  if verdict is :tangled(tangles) {
    a_tangle_rules_out_weights(amended, comparison, tangles[0], weights)
  }
}

// If a comparison is called hopeless, no list of allowed groups would help, however long it is.
pub proof fn hopeless_rules_out_every_list(
  design: Design,
  bans: [Ban],
  comparison: Comparison,
  tangle: Tangle,
  added: [Cell],
  weights: Weights,
) {
  require is_hopeless(design, bans, comparison, tangle)

  claim not helps(design, bans, comparison, added, weights)

  if helps(design, bans, comparison, added, weights) {
    a_tangle_rules_out_weights(design.with_groups(added), comparison, tangle, weights)
  }
}

// The word is a name, and it isn't the name of this level.
pub spec fn names_another(word: Word, names: [Text], level: Int) -> Bool {
  not is_wildcard(word) and 0 <= level < names.size and names[level] != word.text
}

// Going by names and not numbers, no suggested group matches a `forbid` line of the file.
pub proof fn no_suggestion_matches_a_forbid_line(
  study: Study,
  lines: [Line],
  comparison: Comparison,
  added: [Cell],
  weights: Weights,
  cell: Cell,
  line: Line,
) {
  require transcribes(study, lines), helps(study.design(), study.bans, comparison, added, weights)
  require added.has(cell), lines.has(line), line.keyword is :forbid

  claim line.words is [site, treatment, period]
    and (names_another(site, study.names.site, cell.site)
      or names_another(treatment, study.names.treatment, cell.treatment)
      or names_another(period, study.names.period, cell.period))

  prove lines_of(:forbid, lines).has(line)
}
