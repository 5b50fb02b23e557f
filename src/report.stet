// Puts a review into words.
import unicode
import ./cohorts { total }
import ./evidence { Tangle, Weights }
import ./fraction { Fraction }
import ./remedy { JointAddition, Remedy }
import ./review { Finding, Review, separable_count }
import ./standing { Standing }
import ./study { Cell, Cohort, Comparison, Factor, GroupSize, Study, Target, is_forbidden }
import ./target_plan { TargetPlan }
import ./weights { standard_error }
import ./words { quote }

spec fn heading(finding: Finding) -> [u8] {
  verdict = if finding.answer is :separable(_) { "SEPARABLE: " } else { "TANGLED: " }
  verdict + finding.question.title + "\n"
}

// Counts the comparisons that have weights, and all of them.
spec fn last_line(findings: [Finding]) -> [u8] {
  noun = if findings.size == 1 { "comparison" } else { "comparisons" }
  "\nSeparable: "
    + decimal_with_commas(separable_count(findings))
    + " of "
    + decimal_with_commas(findings.size)
    + " "
    + noun
    + ".\n"
}

// How the last line of a target's section begins.
spec fn target_line(target: Target, standing: Standing) -> [u8] {
  verdict = match standing {
    :met(_) => "met.\n"
    :missed(_) => "missed.\n"
    :out_of_reach(_) => "out of reach."
  }

  "  Target " + target.written + ": " + verdict
}

spec fn states_standing(text: [u8], finding: Finding) -> Bool {
  if finding.question.target is some(target) and finding.standing is some(standing) {
    text.contains(target_line(target, standing))
  }
}

// A plan says so if its total is above that of the plan without batches, with each line rounded up.
spec fn states_cost(text: [u8], study: Study, plan: TargetPlan) -> Bool {
  rounded = plan.unbatched.sum(line => (line.size + study.batch - 1) / study.batch * study.batch)
  if plan.added.sum(line => line.size) > rounded {
    text.contains(" would do. A cap leaves no room to round that plan up.\n")
  }
}

// Counts the targets that are met, and all of them.
spec fn tally_line(findings: [Finding]) -> [u8] {
  "Targets met: "
    + decimal_with_commas(findings.count(finding => finding.standing is :met(_)))
    + " of "
    + decimal_with_commas(findings.count(finding => finding.standing is not none))
    + "."
}

pub fn write(study: Study, review: Review, shows_table: Bool = false) -> Text {
  claim every finding in review.findings { result.contains(heading(finding)) }
  claim result.ends_with(last_line(review.findings))
  claim every finding in review.findings { states_standing(result.bytes, finding) }
  claim if review.target_plan is some(found) { states_cost(result.bytes, study, found) }
  claim if review.target_count() > 0 {
    result.ends_with(tally_line(review.findings) + last_line(review.findings))
  }

  var sections: List<Text> = [overview(study)]
  if shows_table { sections.push(table_of_effects(study)) }
  for index, finding in review.findings {
    // The prover can find this by itself, but only after a long search.
    invariant every done in review.findings[..index] {
      any section in sections {
        section.starts_with(heading(done)) and states_standing(section.bytes, done)
      }
    }

    sections.push(describe(study, finding))
  }

  if review.joint is some(joint) { sections.push(describe_joint(study, joint)) }
  if review.target_plan is some(found) { sections.push(describe_target_plan(study, found)) }

  separable = review.findings.size - review.tangled_count()
  sections.push(
    target_tally(review)
      + "Separable: {separable.with_commas()} of {review.findings.size.with_noun("comparison", "comparisons")}.\n"
  )
  sections.join("\n")
}

fn target_tally(review: Review) -> Text {
  if review.target_count() == 0 { return "" }
  "Targets met: {review.met_count().with_commas()} of {review.target_count().with_commas()}.\n"
}

// Lists every name, so that a misspelled one stands out.
fn overview(study: Study) -> Text {
  names = Factor.all.map(factor => {
    row: List<Text> = [factor.plural, study.names.of(factor).map(name => quote(name)).join(" ")]
    row
  })

  var text = "A study of {study.groups.size.with_noun("group", "groups")}\n"
  text.add(indent(unicode.format_table(names, [])))
  text.add("  Effects are taken to add up, with no interaction or carry-over.\n")
  for group in study.groups {
    if is_forbidden(study.bans, group.cell) {
      text.add("  Note: the planned group on line {group.line} has a forbidden combination.\n")
    }
  }

  text
}

fn table_of_effects(study: Study) -> Text {
  var factors: List<Text> = [""], names: List<Text> = ["line"]
  var rows = study.groups.map(group => List.filled(1, "{group.line}"))
  for factor in Factor.all {
    for level, name in study.names.of(factor) {
      factors.push(if level == 0 { factor.name } else { "" })
      names.push(quote(name))
      for index, group in study.groups {
        rows[index].push(if group.cell.of(factor) == level { "1" } else { "." })
      }
    }
  }

  "Table of effects, with a 1 for each effect that's part of a group's average:\n"
    + indent(unicode.format_table([factors, names] + rows, [:right]))
}

fn describe(study: Study, finding: Finding) -> Text {
  claim result.starts_with(heading(finding))
  claim states_standing(result.bytes, finding)

  title = finding.question.title
  section = match finding.answer {
    :separable(weights) => "SEPARABLE: {title}\n" + indent(describe_weights(study, weights))
    :tangled(tangles, remedy) => {
      reasons = tangles.map(tangle => describe_tangle(study, finding.question.comparison, tangle))
      "TANGLED: {title}\n" + indent(reasons.join("") + describe_remedy(study, remedy))
    }
  }

  target = finding.question.target else return section
  standing = finding.standing else panic("a target has a verdict")
  line = "  Target {target.written}: {describe_standing(standing)}\n"

  // Without this step, the claim about the verdict takes a long search.
  prove line.starts_with(target_line(target, standing))
  section + line
}

fn describe_standing(standing: Standing) -> Text {
  match standing {
    :met(_) => "met."
    :missed(_) => "missed."
    :out_of_reach(ceiling) => {
      best = ceiling.best else return "out of reach."
      "out of reach. The best possible is about {best.approximate_text()}."
    }
  }
}

fn describe_weights(study: Study, weights: Weights) -> Text {
  var rows: List<List<Text>> = [["line", "site", "treatment", "period", "size", "weight"]]
  for index, group in study.groups {
    if weights.numerators[index].is_zero() { continue }
    weight = weight_text(Fraction(weights.numerators[index], weights.denominator))
    rows.push(["{group.line}"] + cell_names(study, group.cell) + ["{group.size}", weight])
  }

  var text = "These weights on the group averages cancel every site and period exactly:\n"
  text.add(indent(unicode.format_table(rows, [:right, :left, :left, :left, :right])))
  if weights.numerators.any(numerator => numerator.is_zero()) {
    text.add("Every other group has a weight of 0.\n")
  }

  error = standard_error(weights, study.sizes()).approximate_text()
  text + "Standard error: about {error} times one patient's standard deviation.\n"
}

fn weight_text(weight: Fraction) -> Text {
  if weight.decimal_places() is not none { return signed(weight) }
  "{signed(weight)} (about {weight.approximate_text()})"
}

fn describe_tangle(study: Study, comparison: Comparison, tangle: Tangle) -> Text {
  var rows = List<List<Text>>()
  for factor in [Factor.treatment, Factor.site, Factor.period] {
    for level, change in tangle.of(factor) {
      if change.is_zero() { continue }
      name = quote(study.names.of(factor)[level])
      rows.push([factor.name, name, signed(Fraction(change, fraction.whole(1)))])
    }
  }

  // One effect can change unseen by itself only if no group has it.
  if rows is [only] { return "No group has the {only[0]} {only[1]}.\n" }
  movement = signed(Fraction(evidence.movement(tangle, comparison), comparison.denominator))
  "Together these changes would move it by {movement}, yet no group's average would move:\n"
    + indent(unicode.format_table(rows, []))
}

fn describe_remedy(study: Study, remedy: Remedy) -> Text {
  match remedy {
    :add(addition) => {
      count = addition.added.size.with_noun("group", "groups")
      caveat = if addition.is_fewest {
        ""
      } else {
        "Each of those is needed, but a shorter list may exist.\n"
      }

      "Adding {count}, of any size, would untangle it:\n"
        + indent(group_lines(study, addition.added))
        + caveat
    }
    :hopeless(_) =>
      "No allowed groups would untangle it. Try a spare site or period, or forbid less.\n"
  }
}

fn describe_joint(study: Study, joint: JointAddition) -> Text {
  count = joint.added.size.with_noun("group", "groups")
  "Adding {count} would untangle the {joint.comparisons.size.with_commas()} comparisons that have suggestions:\n"
    + indent(group_lines(study, joint.added))
}

fn describe_target_plan(study: Study, plan: TargetPlan) -> Text {
  claim states_cost(result.bytes, study, plan)

  TargetPlan { added, unbatched, is_cut_short, .. } = plan
  lines = group_lines(study, added)
  var text = "Adding {patients(added)} would meet every missed target:\n" + indent(lines)
  if plan.passes_rounded_total(study.batch) {
    text.add("Without batches, {patients(unbatched)}")
    text.add(" would do. A cap leaves no room to round that plan up.\n")
  }

  if is_cut_short {
    text.add("Each of those is needed, but a much smaller plan may exist.\n")
  }

  text
}

fn patients(cohorts: [Cohort]) -> Text {
  count = total(cohorts)
  "{with_commas(count)} {if count == 1 { "patient" } else { "patients" }}"
}

fn with_commas(count: i128) -> Text {
  if count < 1000 {
    "{count}"
  } else {
    "{with_commas(count / 1000)},{Int(count % 1000).zero_pad(3)}"
  }
}

// Lines to paste into the study.
fn group_lines(study: Study, added: [Cohort]) -> Text {
  added.map(cohort => group_line(study, cohort.cell, cohort.size)).join("")
}

// Every suggested group is written here. The remark is a comment, so the line can still be pasted.
fn group_line(study: Study, cell: Cell, size: GroupSize) -> Text {
  claim result.ends_with("  # part of a batch\n") == (size % study.batch != 0)

  remark = if size % study.batch == 0 { "" } else { "  # part of a batch" }
  "group {cell_names(study, cell).join(" ")} {size}{remark}\n"
}

fn cell_names(study: Study, cell: Cell) -> List<Text> {
  Factor.all.map(factor => quote(study.names.of(factor)[cell.of(factor)]))
}

fn signed(number: Fraction) -> Text {
  if number.numerator.negative { number.exact_text() } else { "+{number.exact_text()}" }
}

fn indent(text: Str) -> Text { text.lines().map(line => "  {line}\n").join("") }
