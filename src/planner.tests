import ./cohorts { total }
import ./problem { problem_of }
import ./samples { SampleGroup, Trial }
import ./study { GroupSize }
import ./study_file
import ./target_samples { CrampedStudy, SampleTarget }

// Calls `visit` with ways to add about `patients` in all: every way if there are few, and otherwise
// those that go by tenths.
fn each_split(room: [Cohort], patients: Int, visit: fn([Cohort])) {
  steps = min(patients, 10)
  for code in 0..(steps + 1).pow(room.size - 1) {
    var shares = List.filled_by(room.size - 1, index => code / (steps + 1).pow(index) % (steps + 1))
    if shares.sum() > steps { continue }
    shares.push(steps - shares.sum())

    var added = List<Cohort>()
    for index, space in room {
      size = GroupSize.of(min(shares[index] * patients / max(steps, 1), space.size)) else continue
      added.push(Cohort { ..space, size })
    }

    visit(added)
  }
}

test "the model finds no plan that's more than 10% smaller, and one for each line" (
  trial: Trial,
  open: [SampleGroup; 4],
) {
  // There are just four combinations with room, and a third of it would about meet each target.
  room = Map
    .of(open, group => (group.cell(), group.patients() * 3))
    .map((cell, size) => Cohort { cell, size })
  planned = trial.cohorts()
  targets = trial.comparisons().filter_map(comparison => {
    unset = SampleTarget { comparison, divisor: 1 }
    error =
      try unset.model_error(planned + room.map(space => Cohort { ..space, size: space.size / 3 }))
    target = SampleTarget { comparison, divisor: try (12.0 / error - 1e-6).to_int(1, 1_000_000) }
    if target.may_be_met(planned) { none } else { target }
  })

  if targets.is_empty() { return }

  // Naming the levels first keeps the sample's own numbering.
  study = study_file.read(
    Trial { ..trial, begins_with_spares: true }.text()
      + targets.map(target => target.text()).join("")
  )
  problem = Problem { ..problem_of(study), planned, room: in_order(room) }
  found = propose(Table(study.design()), problem).added

  // The plan would be too large if this many patients were enough.
  too_few = ((Int(total(found)) - found.size) * 10 - 1).floor_div(11)
  if too_few < 0 { return }
  each_split(room, too_few, added => {
    expect targets.any(target => target.may_be_unmet(planned + added))
  })
}

fn plan_for(text: Str) -> List<Cohort> { proposal_for(text).added }

const no_effort = Effort { near_fewest: 0, brief_look: 0, within_total: 0 }
const little_effort = Effort { near_fewest: 100, brief_look: 25, within_total: 200 }

fn proposal_for(text: Str, effort: Effort = Effort {}) -> ProposedPlan {
  study = study_file.read(text)
  propose(Table(study.design()), problem_of(study), effort)
}

fn expect_near_fewest(text: Str, fewest: Int) {
  found = plan_for(text)
  expect fewest <= total(found) and (total(found) - found.size) * 10 <= i128(fewest) * 11
}

test "a control that's shared by four treatments gets twice their patients" {
  treatments =
    ["A", "B", "C", "D"].map(name => "group N {name} 1 10\ntarget 0.01 {name} - Control\n")
  expect_near_fewest("group N Control 1 10\n" + treatments.join(""), 30_000 + 4 * 15_000 - 50)
}

test "a target that's just the best possible fills what helps, and nothing else" {
  found = plan_for("group N A 1 5\ngroup N B 1 5\ngroup N C 1 5\ncap * * * 50\ntarget 0.2 B - A")
  expect found.map(cohort => (cohort.cell.treatment, cohort.size)) == [(0, 45), (1, 45)]
}

test "the plan is near the fewest even if floats can't tell the target from a full group's limit" {
  // A alone uses all of the variance but for 2e-15, so B and C need 2e15 patients between them.
  expect_near_fewest(
    """
      group N A 1 1
      group N B 1 1
      group N C 1 1
      cap * * * {Int.max_value()}
      cap N A 1 1
      target 2.0000000000000005 2 A - B - C
      """,
    2_000_000_000_000_000 - 2,
  )
}

test "when many sites are as good, the plan uses just the first" {
  spares = List.filled_by(20, site => "E{site}").join(" ")
  found = plan_for("group N A 1 50\ngroup N B 1 50\nsites {spares}\ntarget 0.1 B - A")
  expect found.map(cohort => (cohort.cell.site, cohort.size)) == [(0, 150), (0, 150)]
}

// With fractions, a hundredth of a patient in each of A to D is best, which rounds up to 4. One
// group of 4 on Control would do too. But 1 on X and 1 on Y are enough, and 4 is more than 2.2 + 1.
fn overlapping_targets() -> Text {
  sizes = [("A", 1), ("B", 1), ("C", 1), ("D", 1), ("X", 10), ("Y", 10), ("Control", 40)]
  sums = ["A + X", "B + X", "C + Y", "D + Y"]
  sizes.map(((name, size)) => "group N {name} 1 {size}\n").join("")
    + sums.map(sum => "target 1.0914 {sum} - 2 Control\n").join("")
}

test "one group isn't the plan if it's too far above the fewest" {
  found = proposal_for(overlapping_targets())
  expect not found.is_cut_short and found.added.size > 1 and total(found.added) <= 3
}

test "one group is the plan once every much smaller plan is ruled out" {
  found = proposal_for(overlapping_targets() + "forbid * X *\nforbid * Y *")
  expect not found.is_cut_short and found.added.map(cohort => cohort.size) == [4]
}

test "a search that runs out of effort says so" {
  found = proposal_for(overlapping_targets(), no_effort)
  expect found.is_cut_short and found.added.map(cohort => cohort.size) == [4]
}

fn sizes_in(text: Str) -> List<GroupSize> { plan_for(text).map(cohort => cohort.size) }

test "a line that can't be rounded up within its cap is rounded down, and others make up for it" {
  text = "group N A 1 35\ngroup N B 1 20\ntarget 0.2 B - A\ncap * A * 50\n"
  expect sizes_in(text) == [14, 32]
  expect sizes_in(text + "batch 10") == [10, 40]

  // Rounding up would give 16 + 32, but no batch fits A, and B alone needs 68.
  expect sizes_in(text + "batch 16") == [80]
}

test "if making up for a cap takes more than rounding up would, a plan that doesn't is found" {
  text = """
    sites N S
    treatments A
    group E B 1 6
    target 0.26 B - A
    cap N A 1 49
    cap S B 1 32
    cap E A 1 13

    """
  expect sizes_in(text).map(size => size.round_up(25)).sum() == 75
  expect total(proposal_for(text + "batch 25", no_effort).added) == 100
  expect total(plan_for(text + "batch 25")) == 75
}

test "a plan passes the rounded-up total only if no whole batches keep to it, or it says it gave up" (
  seed: u64,
) {
  set_time_limit(120s)
  var sample = CrampedStudy(seed).with_spares(seed)
  sample.targets.retain(target => not target.may_be_met(sample.planned))
  if sample.targets.is_empty() { return }

  // A small effort stands in for a large study. The usual one has to be enough for a small study.
  for effort in [no_effort, little_effort, Effort {}] {
    found = proposal_for(sample.text() + "batch {sample.batch}", effort)
    allowed = found.unbatched.sum(line => line.size.round_up(sample.batch))
    expect not found.is_cut_short or effort != Effort {}
    if not found.is_cut_short and total(found.added) > allowed {
      expect not sample.has_plan_within(allowed)
    }
  }
}
