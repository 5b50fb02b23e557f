// The proofs stop at the review, so these tests read the printed report as the statistician would.
import big { Integer }
import random
import ./fraction { divide_exactly, lcm, whole }
import ./printed { pasteable_lines, printed_cells, printed_cohorts, report_on, sections_of }
import ./samples {
  Sample, SampleBan, SampleCap, Trial, model_allowed, model_cap, model_least_variance,
  model_separates, number_in, sample_cell, sixtieths,
}
import ./study_file
import ./target_samples { TargetTrial }

data PrintedWeight { line: Int, names: List<Text>, size: Text, weight: Fraction }

// A row of weights is the only kind of line that begins with a number.
fn printed_weights(report: Str) -> List<PrintedWeight> {
  report.lines().filter_map(line => {
    cells = line.words().list()
    number = try (try cells.first()).to_int()
    weight = fraction.parse(cells[5]) else panic("a weight is a number")
    PrintedWeight { line: number, names: cells[1..4].map(name => "{name}"), size: cells[4], weight }
  })
}

fn adds_up_to(weights: [Fraction], expected: Int, divisor: Int = 1) -> Bool {
  var denominator: Integer = whole(1), sum = whole(0)
  for weight in weights { denominator = lcm(denominator, weight.denominator) }
  for weight in weights {
    sum = sum.add(weight.numerator.mul(divide_exactly(denominator, weight.denominator)))
  }

  sum.mul_int(divisor) == denominator.mul_int(expected)
}

test "pasting the suggested groups gives printed weights that cancel exactly" (
  sample: Sample,
  bans: List<SampleBan>,
) {
  few_bans = bans.first_items(3)
  text = sample.text() + few_bans.map(ban => ban.text()).join("")
  first_report = report_on(text)
  if first_report.contains("No allowed groups would untangle it.") { return }
  amended = text + pasteable_lines(first_report).join("")

  study = study_file.read(amended)
  for group in study.groups[sample.groups().size..] {
    expect model_allowed(few_bans).has(sample_cell(study, group.cell))
  }

  report = report_on(amended)
  expect report.contains("SEPARABLE: ")
  rows = printed_weights(report)
  for level, coefficient in sample.contrast() {
    for (name, expected) in [("S{level}", 0), ("P{level}", 0), ("T{level}", coefficient)] {
      expect adds_up_to(rows.filter(row => row.names.has(name)).map(row => row.weight), expected)
    }
  }
}

// Each row has to be a different line of the file, and the weights have to leave just `contrast`.
fn expect_exact_weights(file: Str, section: Str, contrast: [Int]) {
  expect section.starts_with("SEPARABLE: ")
  rows = printed_weights(section)
  expect Set.of(rows.map(row => row.line)).size == rows.size
  for row in rows {
    expect file.lines()[row.line - 1].trim() == "group {row.names.join(" ")} {row.size}"
  }

  for level, coefficient in contrast {
    for (name, expected) in [("S{level}", 0), ("P{level}", 0), ("T{level}", coefficient)] {
      weights = rows.filter(row => row.names.has(name)).map(row => row.weight)
      expect adds_up_to(weights, expected, sixtieths)
    }
  }
}

// The groups are allowed, they untangle every contrast, and each is needed for one of them.
fn expect_useful_groups(trial: Trial, added: [Cell], contrasts: [List<Int>]) {
  allowed = model_allowed(trial.bans())
  expect added.all(cell => allowed.has(cell))
  expect contrasts.all(contrast => model_separates(trial.cells() + added, contrast))
  for left_out in 0..added.size {
    others = trial.cells() + added[..left_out] + added[left_out + 1..]
    expect not contrasts.all(contrast => model_separates(others, contrast))
  }
}

fn group_count_text(count: Int) -> Text {
  if count == 1 { "1 group" } else { "{count} groups" }
}

test "each of several comparisons gets the model's verdict, with exact weights or useful groups" (
  trial: Trial,
) {
  sections = sections_of(report_on(trial.text()))
  with_everything = trial.cells() + model_allowed(trial.bans())
  for index, comparison in trial.comparisons() {
    section = sections[index]
    contrast = comparison.contrast()
    if model_separates(trial.cells(), contrast) {
      expect section.starts_with("SEPARABLE: {comparison.text()}\n")
      expect_exact_weights(trial.text(), section, contrast)
      continue
    }

    expect section.starts_with("TANGLED: {comparison.text()}\n")
    added = printed_cells(section)
    if model_separates(with_everything, contrast) {
      expect section.contains("\n  Adding {group_count_text(added.size)}, of any size, would")
      expect_useful_groups(trial, added, [contrast])
    } else {
      expect added.is_empty() and section.contains("\n  No allowed groups would untangle it.")
    }
  }
}

test "the one list is allowed, and pasting it in separates every comparison that can be helped" (
  trial: Trial,
) {
  sections = sections_of(report_on(trial.text()))
  with_everything = trial.cells() + model_allowed(trial.bans())
  contrasts = trial.comparisons().map(comparison => comparison.contrast())
  helped = contrasts.filter(contrast => {
    not model_separates(trial.cells(), contrast) and model_separates(with_everything, contrast)
  })

  if helped.size < 2 {
    expect sections.size == contrasts.size
    return
  }

  [list] = sections[contrasts.size..] else panic("there's one list")
  added = printed_cells(list)
  expect list.starts_with(
    "Adding {group_count_text(added.size)} would untangle the {helped.size} comparisons that"
  )
  expect_useful_groups(trial, added, helped)

  amended = trial.text() + pasteable_lines(list).join("")
  amended_sections = sections_of(report_on(amended))
  expect amended_sections.size == contrasts.size
  for index, contrast in contrasts {
    if model_separates(with_everything, contrast) {
      expect_exact_weights(amended, amended_sections[index], contrast)
    }
  }
}

test "printed weights have nearly the least variance, and the standard error is theirs" (
  trial: Trial,
) {
  sections = sections_of(report_on(trial.text()))
  for index, comparison in trial.comparisons() {
    if not model_separates(trial.cells(), comparison.contrast()) { continue }
    variance = printed_variance(sections[index])

    // Each limit allows 1e-9 for rounding in the floats.
    least = model_least_variance(trial.cohorts(), comparison.contrast())
    expect 1.0 - 1e-9 <= variance / least <= 1.001 + 1e-9
    (_, some(stated)) =
      sections[index].cut_text("Standard error: about ") else panic("it's printed")
    expect (float_in(stated.cut(' ').0) - variance.sqrt()).abs() <= 0.00005 + 1e-9
  }
}

fn printed_variance(section: Str) -> F64 {
  var variance = 0.0
  for row in printed_weights(section) {
    weight = row.weight.numerator.divide_to_float(row.weight.denominator) else panic("it's small")
    variance += weight * weight / float_in(row.size)
  }

  variance
}

fn float_in(text: Str) -> F64 { text.to_float() else panic("it's a number") }

test "a suggestion has the median size, and several groups only if no single one would do" (
  trial: Trial,
) {
  sizes = trial.groups().map(group => group.patients()).sorted()
  allowed = model_allowed(trial.bans())
  sections = sections_of(report_on(trial.text()))
  for index, comparison in trial.comparisons() {
    lines = pasteable_lines(sections[index])
    expect lines.all(line => line.ends_with(" {sizes[sizes.size / 2]}\n"))
    if lines.size > 1 {
      expect not allowed.any(cell => model_separates(trial.cells() + [cell], comparison.contrast()))
    }
  }
}

test "caps cut the sizes of untangling groups, and change nothing else" (
  trial: Trial,
  caps: [SampleCap; 3],
) {
  expected = report_on(trial.text()).lines().map(line => {
    [cell] = printed_cells(line) else return "{line}\n"
    expect not trial.cells().has(cell)
    (start, some(digits)) = line.cut_last(' ') else panic("a group ends with its size")
    median = digits.to_int() else panic("a size is a number")
    "{start} {min(median, model_cap(caps, cell) else median)}\n"
  })

  expect report_on(trial.text() + caps.map(cap => cap.text()).join("")) == expected.join("")
}

test "a batch size rounds up the untangling groups, and changes nothing else" (
  trial: Trial,
  size: u8,
) {
  batch = Int(size) + 1
  expected = report_on(trial.text()).lines().map(line => {
    if printed_cells(line).is_empty() { return "{line}\n" }
    (start, some(digits)) = line.cut_last(' ') else panic("a group ends with its size")
    var patients = digits.to_int() else panic("a size is a number")
    while patients % batch != 0 { patients += 1 }
    "{start} {patients}\n"
  })

  expect report_on(trial.text() + "batch {batch}") == expected.join("")
}

test "an untangling group is rounded down if it would pass its cap, or the largest size" {
  rest = "group S B 1 1\ncompare B - A\nbatch 10\n"
  expect report_on("group N A 1 25\n{rest}cap * * * 29").contains("    group N B 1 20\n")
  expect report_on("group N A 1 {Int.max_value()}\n{rest}")
    .contains("    group N B 1 9223372036854775800\n")
}

test "an untangling group goes where a batch fits, and is part of one only if there's no such place" {
  text = "group N A 1 40\ngroup S B 1 40\ncompare B - A\nbatch 10\n"
  expect report_on(text + "cap N * * 10").contains("it:\n    group N B 1 10\n\n")
  expect report_on(text + "cap N * * 9").contains("it:\n    group S A 1 40\n\n")
  expect report_on(text + "cap * * * 9").contains("it:\n    group N B 1 9  # part of a batch\n\n")
  expect report_on(text + "cap * * 1 9\nperiods 2")
    .contains("it:\n    group N A 2 40\n    group N B 2 40\n\n")
}

test "untangling groups keep to their caps, and only change to avoid part of a batch" (
  trial: Trial,
  caps: [SampleCap; 3],
  size: u8,
) {
  batch = Int(size) + 1
  text = trial.text() + caps.map(cap => cap.text()).join("")
  unbatched = sections_of(report_on(text))
  sections = sections_of(report_on(text + "batch {batch}"))
  roomy = model_allowed(trial.bans()).filter(cell => (model_cap(caps, cell) else batch) >= batch)
  for section in sections {
    for line in pasteable_lines(section) {
      Cohort { cell, size: patients } = printed_cohorts(line)[0]
      expect 1 <= patients <= (model_cap(caps, cell) else patients)
      expect (patients % batch == 0) == roomy.has(cell)
      expect line.ends_with(
        if roomy.has(cell) { " {patients}\n" } else { " {patients}  # part of a batch\n" }
      )
    }
  }

  for index, comparison in trial.comparisons() {
    added = printed_cells(sections[index])
    usual = printed_cells(unbatched[index])
    contrasts = [comparison.contrast()]
    if has_needless_part(trial, roomy, usual, contrasts) {
      expect not has_needless_part(trial, roomy, added, contrasts)
      expect_useful_groups(trial, added, contrasts)
    } else {
      expect added == usual
    }
  }
}

// Whether `roomy` groups could take the place of one that isn't, with the list's other such kept.
fn has_needless_part(trial: Trial, roomy: [Cell], added: [Cell], contrasts: [List<Int>]) -> Bool {
  parts = added.filter(cell => not roomy.has(cell))
  parts.any(part => {
    cells = trial.cells() + roomy + parts.filter(other => other != part)
    contrasts.all(contrast => model_separates(cells, contrast))
  })
}

test "no whole batches could take the place of a part in any untangling list" (
  trial: Trial,
  seed: u64,
) {
  // Two treatments have no room for a batch anywhere, or only here and there.
  var rng = random.new(seed)
  (scarce, odds) = ([rng.below(4), rng.below(4)], 1 + rng.below(20))
  cramped = model_allowed([]).filter(cell => (rng.below(odds) == 0) != scarce.has(cell.treatment))
  caps = cramped.map(cell => "cap S{cell.site} T{cell.treatment} P{cell.period} 9\n")
  sections = sections_of(report_on(trial.text() + caps.join("") + "batch 10"))

  roomy = model_allowed(trial.bans()).filter(cell => not cramped.has(cell))
  var helped = List<List<Int>>()
  for index, comparison in trial.comparisons() {
    added = printed_cells(sections[index])
    if added.is_empty() { continue }
    helped.push(comparison.contrast())
    expect not has_needless_part(trial, roomy, added, [comparison.contrast()])
    expect_useful_groups(trial, added, [comparison.contrast()])
  }

  if helped.size < 2 { return }
  joint = printed_cells(sections[sections.size - 1])
  expect not has_needless_part(trial, roomy, joint, helped)
  expect_useful_groups(trial, joint, helped)
}

// `changes` has the change to each effect that's named. "No group has …" stands for raising that
// treatment by 1, and gives no movement.
data PrintedTangle { changes: Map<Text, Int>, movement: Fraction? }

fn printed_tangles(section: Str) -> List<PrintedTangle> {
  var found = List<PrintedTangle>()
  for line in section.lines()[1..] {
    if line.strip_prefix("  No group has the treatment ") is some(name) {
      changes = Map.of_pairs([("{name.trim_suffix(".")}", 1)])
      found.push(PrintedTangle { changes, movement: none })
    } else if line.strip_prefix("  Together these changes would move it by ") is some(rest) {
      movement = fraction.parse(rest.cut(',').0) else panic("a movement is a number")
      found.push(PrintedTangle { changes: Map(), movement })
    } else if line.starts_with("    ") {
      [factor, name, amount] = line.words().list() else panic("a change has three words")
      expect name.starts_with(factor[..1].upper_ascii())
      change = amount.to_int() else panic("a change is a whole number")
      expect change != 0 and found[found.size - 1].changes.put(name, change) is none
    } else {
      break
    }
  }

  found
}

fn PrintedTangle.change_to(self, name: Str) -> Int { @changes.get(name) else 0 }

test "a printed tangle moves no group's average, and raises the comparison by what it says" (
  trial: Trial,
) {
  sections = sections_of(report_on(trial.text()))
  for index, comparison in trial.comparisons() {
    contrast = comparison.contrast()
    if model_separates(trial.cells(), contrast) { continue }
    tangles = printed_tangles(sections[index])
    expect not tangles.is_empty()
    for tangle in tangles {
      for group in trial.groups() {
        names = ["S{group.site}", "T{group.treatment}", "P{group.period}"]
        expect names.sum(name => tangle.change_to(name)) == 0
      }

      moved = List.filled_by(4, level => contrast[level] * tangle.change_to("T{level}")).sum()
      match tangle.movement {
        some(stated) => expect moved > 0 and adds_up_to([stated], moved, sixtieths)
        none => expect moved != 0
      }
    }
  }
}

test "a suggestion that may not be the shortest says so" {
  study = study_file.read("group N A 1 10\ngroup S B 1 10\ncompare B - A")
  :tangled(_, :add(addition)) = Review(study).findings[0].answer else panic("one group would do")
  caveat = "a shorter list may exist"
  expect not describe_remedy(study, :add(addition)).contains(caveat)
  expect describe_remedy(study, :add(remedy.Addition { ..addition, is_fewest: false }))
    .contains(caveat)
}

test "a slope for each microgram doesn't get a standard error of zero" {
  report = report_on("group N Low 1 50\ngroup N High 1 50\ncompare 1/30000 High - 1/30000 Low")
  expect report.contains("-1/30000 (about -0.0000333)\n")
  expect report.contains("Standard error: about 0.00000667 times")
}

type Exponent = Int where -50 <= it <= 50

test "a number that's printed as approximate is within 0.5%, at any scale" (
  above: u8,
  exponent: Exponent,
  first_size: study.GroupSize,
  second_size: study.GroupSize,
) {
  // A denominator of 257 never cancels, so the weights have no exact decimal.
  zeros = "0".repeat(exponent.abs())
  written = if exponent < 0 { "{Int(above) + 1}/257{zeros}" } else { "{Int(above) + 1}{zeros}/257" }
  coefficient = F64(Int(above) + 1) / 257.0 * 10.0.pow(F64(exponent))
  error = coefficient * (1.0 / F64(first_size) + 1.0 / F64(second_size)).sqrt()
  report = report_on(
    "group N A 1 {first_size}\ngroup N B 1 {second_size}\ncompare {written} B - {written} A"
  )

  stated = report.split_text("about ").map(rest => "{rest.cut(' ').0.cut(')').0}")[1..]
  expect stated.size == 3
  for index, exact in [-coefficient, coefficient, error] {
    expect (float_in(stated[index]) / exact - 1.0).abs() <= 0.005 + 1e-9
  }
}

test "counts of a thousand or more all have commas" {
  report = report_on(
    "group N A 1 5\ngroup N B 1 5\ngroup S C 1 5\n" + "compare B - A\ncompare C - A\n".repeat(1000)
  )
  expect report.ends_with("\nSeparable: 1,000 of 2,000 comparisons.\n")
  expect report.contains("would untangle the 1,000 comparisons that have suggestions:\n")
}

test "each target gets the model's verdict, and a met one has printed weights that meet it" (
  sample: TargetTrial,
) {
  report = report_on(sample.text())
  planned = sample.trial.cohorts()
  for index, target in sample.targets() {
    section = sections_of(report)[index]
    (_, some(verdict)) =
      section.cut_text("\n  Target {target.limit_text()}: ") else panic("it's printed")
    if verdict == "met." {
      expect_exact_weights(sample.text(), section, target.comparison.contrast())
      expect printed_variance(section) <= target.limit().powi(2) * (1.0 + 1e-9)
      continue
    }

    expect target.may_be_unmet(planned)
    if verdict == "missed." {
      expect target.may_be_met(planned + sample.filling())
      continue
    }

    expect target.may_be_unmet(planned + sample.filling())
    best = target.model_error(planned + sample.filling()) else {
      expect verdict == "out of reach."
      continue
    }

    stated =
      verdict.strip_prefix("out of reach. The best possible is about ") else panic("it's printed")
    expect (float_in(stated.trim_suffix(".")) - best).abs() <= min(0.00005, best * 0.005) + 1e-9
  }

  tally = "Targets met: {report.count(": met.\n")} of {sample.targets().size}."
  expect report.contains("\n\n{tally}\nSeparable: ")
}

test "a target's section is a comparison's and one more line, unless it's met" (
  sample: TargetTrial,
) {
  caps = sample.caps.map(cap => cap.text()).join("")
  plain = sections_of(report_on(sample.trial.text() + caps))
  for index, section in sections_of(report_on(sample.text())).first_items(plain.size) {
    if not section.ends_with(": met.") { expect section.cut_text("\n  Target ").0 == plain[index] }
  }
}

test "the best possible counts spare levels, and 100,000 patients where there's no cap" {
  arms = "group N A 1 40\ngroup N B 1 40\n"
  expect report_on(arms + "target 0.004 B - A")
    .contains("\n  Target 0.004: out of reach. The best possible is about 0.00447.\n")
  expect report_on(arms + "target 0.004 B - A\n{each("sites E", "periods 2", "cap N * * 125000")}")
    .contains("\n  Target 0.004: missed.\n")
}

test "a plan that may be far above the fewest says so" {
  study = study_file.read("group N A 1 10\ngroup N B 1 10\ntarget 0.4 B - A")
  found = Review(study).target_plan else panic("the target is missed")
  caveat = "a much smaller plan may exist"
  expect not describe_target_plan(study, found).contains(caveat)
  expect describe_target_plan(study, TargetPlan { ..found, is_cut_short: true }).contains(caveat)
}

test "the plan without batches is counted as the heading is, and comes before the caveat" {
  study =
    study_file.read("group N A 1 50\ngroup N B 1 50\ntarget 0.05 B - A\ncap * A * 849\nbatch 400")
  found = Review(study).target_plan else panic("the target is missed")
  unbatched = found.added.map(cohort => Cohort { ..cohort, size: 600 })
  expect describe_target_plan(study, TargetPlan { ..found, unbatched, is_cut_short: true }) == """
    Adding 4,000 patients would meet every missed target:
      group N A 1 400
      group N B 1 3600
    Without batches, 1,200 patients would do. A cap leaves no room to round that plan up.
    Each of those is needed, but a much smaller plan may exist.

    """
}
