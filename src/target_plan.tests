// These tests read the plan back from the report, and hold it against the model.
import random
import ./printed { pasteable_lines, plan_in, printed_cohorts, report_on, verdicts_in }
import ./study { Cell, GroupSize }
import ./study_file
import ./target_samples { CrampedStudy, SampleTarget, TargetTrial }
import ./transcription

fn missed_in(sample: TargetTrial, report: Str) -> List<SampleTarget> {
  verdicts = verdicts_in(report)
  var missed = List<SampleTarget>()
  for index, target in sample.targets() {
    if verdicts[index] == "missed." { missed.push(target) }
  }

  missed
}

test "pasting in the plan meets every missed target, and breaks no cap or ban" (
  sample: TargetTrial,
) {
  report = report_on(sample.text())
  expect (plan_in(report) is none) == missed_in(sample, report).is_empty()
  plan = plan_in(report) else return
  added = printed_cohorts(plan)
  expect plan.starts_with("Adding {total_of(added).with_noun("patient")} would")
  expect plan.lines().size == 1 + added.size
  expect Set.of(added.map(cohort => cohort.cell)).size == added.size
  for cohort in added {
    expect sample.filling().any(space => space.cell == cohort.cell and space.size >= cohort.size)
  }

  amended = sample.trial.cohorts() + added
  expect missed_in(sample, report).all(target => target.may_be_met(amended))
  expect verdicts_in(report_on(sample.text() + pasteable_lines(plan).join("")))
    == verdicts_in(report).map(verdict => verdict.replace("missed", "met"))
}

test "no patient could be left out of the plan, and no one group would do as well" (
  sample: TargetTrial,
) {
  report = report_on(sample.text())
  added = printed_cohorts(plan_in(report) else return)
  missed = missed_in(sample, report)
  for fewer in each_without_a_batch(added, 1) {
    expect missed.any(target => target.may_be_unmet(sample.trial.cohorts() + fewer))
  }

  expect_no_one_group_would_do(sample, missed, added, 1)
  names = study_file.read(sample.text()).names
  expect added.map(cohort => place_of(names, cohort.cell)).is_sorted()
}

// For each line, the plan without that line's last batch. Without batches, that's its last patient.
fn each_without_a_batch(added: [Cohort], batch: Int) -> List<List<Cohort>> {
  List.filled_by(added.size, index => {
    others = added[..index] + added[index + 1..]
    size = GroupSize.of(added[index].size - batch) else return others
    others + [Cohort { ..added[index], size }]
  })
}

// Tries whole batches in each combination alone, with no more patients than the plan has. Only a
// later group may tie with a plan of one group.
fn expect_no_one_group_would_do(
  sample: TargetTrial,
  missed: [SampleTarget],
  added: [Cohort],
  batch: Int,
) {
  names = study_file.read(sample.text()).names
  var may_tie = false
  for space in sample.filling().sorted_by(space => place_of(names, space.cell)) {
    may_tie = may_tie or (added is [only] and only.cell == space.cell)
    most = min(total_of(added) - if may_tie { 1 } else { 0 }, space.size)
    size = GroupSize.of(most / batch * batch) else continue
    amended = sample.trial.cohorts() + [Cohort { ..space, size }]
    expect missed.any(target => target.may_be_unmet(amended))
  }
}

// Where the report lists each of the combination's names.
fn place_of(names: transcription.Names, cell: Cell) -> List<Size> {
  places = [
    names.site.find("S{cell.site}"),
    names.treatment.find("T{cell.treatment}"),
    names.period.find("P{cell.period}"),
  ]
  places.map(place => place else panic("every level is named"))
}

test "a total has commas, even if it's more than one group could hold" {
  half = 2 * 2_000_000_000 * 2_000_000_000
  report = report_on("group N A 1 1\ngroup N B 1 1\ntarget 1/2000000000 B - A\ncap * * * {half}")
  expect plan_in(report) == """
    Adding 15,999,999,999,999,999,998 patients would meet every missed target:
      group N A 1 {half - 1}
      group N B 1 {half - 1}
    """
}

// Small batches leave lines of many, and large ones often don't fit under a cap.
data SampleBatch { size: u8, is_small: Bool }

fn SampleBatch.patients(self) -> Int {
  2 + if @is_small { Int(@size) % 11 } else { Int(@size) }
}

fn SampleBatch.text(self) -> Text { "batch {@patients()}\n" }

fn total_of(cohorts: [Cohort]) -> Int { cohorts.sum(cohort => cohort.size) }

fn room_for(sample: TargetTrial, cohort: Cohort) -> Int {
  sample.filling().filter(space => space.cell == cohort.cell).sum(space => space.size)
}

fn without_suggestions(report: Str) -> List<Str> {
  report.lines().filter(line => {
    not ["group ", "Adding ", "Without batches, "].any(start => line.trim().starts_with(start))
  })
}

const no_room = " would do. A cap leaves no room to round that plan up.\n"
const caveat = "Each of those is needed, but a much smaller plan may exist.\n"

// Batches can add the caveat in just one way: the search within the rounded-up total reaches its
// limit, and so the plan passes that total. `usual` is the report without batches.
fn without_new_caveat(report: Text, usual: Str) -> Text {
  if usual.contains(caveat) { report } else { report.replace(no_room + caveat, no_room) }
}

test "a batch size changes only the suggestions, and a batch of 1 changes nothing" (
  sample: TargetTrial,
  batch: SampleBatch,
) {
  usual = report_on(sample.text())
  expect report_on(sample.text() + "batch 1") == usual
  batched = without_new_caveat(report_on(sample.text() + batch.text()), usual)
  expect without_suggestions(batched) == without_suggestions(usual)
}

test "a search within the rounded-up total that reaches its limit adds just the caveat" {
  set_time_limit(120s)
  text = """
    sites S0 S1 S2 S3
    treatments T0 T1 T2 T3
    periods P0 P1 P2 P3
    group S3 T0 P0 149
    group S3 T2 P1 132
    forbid * T2 *
    forbid * T0 *
    target 12 1/3 T1 - 1/3 T2
    target 12 1/3 T1 - 1/3 T2
    target 12/190 1/2 T0 + 1/2 T1 + 1/2 T2 - 3/2 T3
    cap * T3 P2 113
    cap S3 T3 * 80

    """
  (usual, batched) = (report_on(text), report_on(text + "batch 61"))
  expect batched.contains("\nWithout batches, 35,807 patients{no_room}{caveat}\n")
  expect without_suggestions(batched.replace(caveat, "")) == without_suggestions(usual)
}

test "a plan in batches meets its targets within the caps, and no batch could be left out" (
  sample: TargetTrial,
  batch: SampleBatch,
) {
  report = report_on(sample.text() + batch.text())
  missed = missed_in(sample, report)
  expect (plan_in(report) is none) == missed.is_empty()
  plan = plan_in(report) else return
  added = printed_cohorts(plan)
  expect plan.starts_with("Adding {total_of(added).with_noun("patient")} would")
  expect Set.of(added.map(cohort => cohort.cell)).size == added.size
  expect missed.all(target => target.may_be_met(sample.trial.cohorts() + added))
  names = study_file.read(sample.text()).names
  expect added.map(cohort => place_of(names, cohort.cell)).is_sorted()

  // Part of a batch is a last resort.
  if added.any(cohort => cohort.size % batch.patients() != 0) {
    whole = sample.filling().filter_map(space => {
      Cohort { ..space, size: try GroupSize.of(space.size / batch.patients() * batch.patients()) }
    })

    expect missed.any(target => target.may_be_unmet(sample.trial.cohorts() + whole))
  }

  expect verdicts_in(report_on(sample.text() + batch.text() + pasteable_lines(plan).join("")))
    == verdicts_in(report).map(verdict => verdict.replace("missed", "met"))

  for index, cohort in added {
    remark = if cohort.size % batch.patients() == 0 { "" } else { "  # part of a batch" }
    expect plan.lines()[index + 1].ends_with(" {cohort.size}{remark}")

    room = room_for(sample, cohort)
    expect cohort.size <= room
    expect cohort.size % batch.patients() == 0 or cohort.size.round_up(batch.patients()) > room
  }

  for fewer in each_without_a_batch(added, batch.patients()) {
    expect missed.any(target => target.may_be_unmet(sample.trial.cohorts() + fewer))
  }
}

test "a plan in batches is no larger than the usual one rounded up, or than one group" (
  sample: TargetTrial,
  batch_size: SampleBatch,
) {
  batch = batch_size.patients()
  report = report_on(sample.text() + batch_size.text())
  added = printed_cohorts(plan_in(report) else return)
  usual = printed_cohorts(plan_in(report_on(sample.text())) else panic("a target is missed"))
  rounded = usual.map(cohort => Cohort { ..cohort, size: cohort.size.round_up(batch) })
  if rounded.all(cohort => cohort.size <= room_for(sample, cohort)) {
    expect total_of(added) <= total_of(rounded)
  }

  expect_no_one_group_would_do(sample, missed_in(sample, report), added, batch)
}

test "no whole batches could take the place of a line that has part of one" (seed: u64) {
  sample = CrampedStudy(seed)
  added = printed_cohorts(plan_in(report_on(sample.text() + "batch {sample.batch}")) else return)
  expect sample.may_be_met_by(added)

  parts = added.filter(cohort => cohort.size % sample.batch != 0)
  for part in parts {
    kept = parts.filter(other => other != part)
    whole = sample.whole_room().filter(space => not kept.any(other => other.cell == space.cell))
    expect sample.may_be_unmet_by(kept + whole)
  }

  for fewer in each_without_a_batch(added, sample.batch) { expect sample.may_be_unmet_by(fewer) }
}

// Expects the plan's groups to be followed by the line about the plan without batches exactly if
// they pass its rounded-up total, and by nothing else but the caveat that can come with that line.
fn expect_cost_is_told(text: Str, batch: Int) {
  unbatched = report_on(text)
  plan = plan_in(without_new_caveat(report_on("{text}batch {batch}"), unbatched)) else return
  usual = printed_cohorts(plan_in(unbatched) else panic("a target is missed"))
  added = printed_cohorts(plan)
  told = if total_of(added) > usual.sum(cohort => cohort.size.round_up(batch)) {
    "Without batches, {total_of(usual).with_noun("patient")} would do. A cap leaves no room to round that plan up."
  } else {
    ""
  }

  expect plan.lines()[1 + added.size..].join("\n") == told
}

test "a plan says what would do without batches exactly if it passes the rounded-up total" (
  sample: TargetTrial,
  batch: SampleBatch,
  seed: u64,
) {
  expect_cost_is_told(sample.text(), batch.patients())
  cramped = CrampedStudy(seed)
  expect_cost_is_told(cramped.text(), cramped.batch)
}

test "a target that only part of a batch can meet is still missed, and gets a plan within the caps" {
  text = "group N A 1 40\ngroup N B 1 40\ntarget 0.2 B - A\ncap * * * 55\n"
  report = report_on(text + "batch {each(8, 25, Int.max_value())}")
  expect verdicts_in(report) == ["missed."]
  expect report == report_on(text).replace(" 1 10\n", " 1 10  # part of a batch\n")

  // The line that has the room is still rounded up.
  expect plan_in(report_on("group N A 1 2\ngroup N B 1 2\ntarget 0.5 B - A\ncap * A * 8\nbatch 10"))
    == "Adding 16 patients would meet every missed target:\n  group N A 1 6  # part of a batch\n  group N B 1 10"
}

test "rounding up passes neither the cap of 100,000 nor the largest size" {
  text = "group N A 1 1\ngroup N B 1 1\n"
  expect report_on(text + "target 0.2 B - A\nbatch 100000")
    == report_on(text + "target 0.2 B - A").replace(" 1 49\n", " 1 49  # part of a batch\n")

  most = Int.max_value()
  expect plan_in(report_on(text + "target 1/2000000000 B - A\ncap * * * {most}\nbatch {most - 1}"))
    == """
      Adding 18,446,744,073,709,551,612 patients would meet every missed target:
        group N A 1 {most - 1}
        group N B 1 {most - 1}
      """
}

// Up to 11 treatments are given at a few sites, and their control only at a site of its own. Their
// targets are all missed by about as much, so each can nearly stand in for the others.
fn study_with_close_targets(seed: u64) -> Text {
  var rng = random.new(seed), lines: List<Text> = ["group S0 T0 P0 20\n"]
  (sites, limit) = (2 + rng.below(2), 200 + rng.below(250))
  for treatment in 1..=3 + rng.below(9) {
    lines.push("target {limit + rng.below(12)}/1000 T{treatment} - T0\n")
    for site in 1..=sites {
      lines.push("group S{site} T{treatment} P0 {15 + 5 * rng.below(3)}\n")
    }
  }

  rng.shuffle(edit lines)
  lines.join("")
}

test "many close targets get a plan that's near the fewest, whatever the order of the lines" (
  seed: u64,
) {
  set_time_limit(120s)
  text = study_with_close_targets(seed)
  plan = plan_in(report_on(text)) else panic("the targets are missed")
  expect not plan.contains("may exist")
  expect verdicts_in(report_on(text + pasteable_lines(plan).join("")))
    .all(verdict => verdict == "met.")
}
