// Small generated studies with targets and caps, and a slow model of which targets are met.
import random
import ./samples {
  SampleCap, SampleComparison, Trial, model_allowed, model_filling, model_least_variance,
  model_separates,
}
import ./study { Cell, Cohort, GroupSize }

pub data SampleTarget { comparison: SampleComparison, divisor: Int }

pub fn SampleTarget.limit_text(self) -> Text { "12/{@divisor}" }

pub fn SampleTarget.limit(self) -> F64 { 12.0 / F64(@divisor) }

pub fn SampleTarget.text(self) -> Text { "target {@limit_text()} {@comparison.text()}\n" }

// The least standard error, or none if the comparison is tangled.
pub fn SampleTarget.model_error(self, cohorts: [Cohort]) -> F64? {
  contrast = @comparison.contrast()
  if not model_separates(cohorts.map(cohort => cohort.cell), contrast) { return none }
  model_least_variance(cohorts, contrast).sqrt()
}

// The model works in floats, so both of these hold within 1e-9 of the limit. Tests with fixed
// examples try what happens there.
pub fn SampleTarget.may_be_met(self, cohorts: [Cohort]) -> Bool {
  @model_error(cohorts) is some(error) and error <= @limit() * (1.0 + 1e-9)
}

pub fn SampleTarget.may_be_unmet(self, cohorts: [Cohort]) -> Bool {
  (@model_error(cohorts) else return true) >= @limit() * (1.0 - 1e-9)
}

// A trial in which every comparison is a target.
pub data TargetTrial { trial: Trial, divisors: [u8; 4], caps: [SampleCap; 2] }

pub fn TargetTrial.targets(self) -> List<SampleTarget> {
  List.filled_by(@trial.comparisons().size, index => {
    SampleTarget { comparison: @trial.comparisons()[index], divisor: Int(@divisors[index]) + 1 }
  })
}

pub fn TargetTrial.filling(self) -> List<Cohort> {
  model_filling(@trial.cohorts(), @trial.bans(), @caps)
}

pub fn TargetTrial.text(self) -> Text {
  others = @trial.text().lines().filter(line => not line.starts_with("compare "))
  others.map(line => "{line}\n").join("")
    + @targets().map(target => target.text()).join("")
    + @caps.map(cap => cap.text()).join("")
}

// A study whose caps often leave no room to round a plan up. Generated caps seldom do that.
pub data CrampedStudy {
  planned: List<Cohort>,
  room: List<Cohort>,
  targets: List<SampleTarget>,
  batch: Int,
}

// Up to three sites have three treatments in one period. Each treatment has a target against the
// first, which some of the room would just meet.
pub fn CrampedStudy.new(seed: u64) -> CrampedStudy {
  var rng = random.new(seed), planned = List<Cohort>(), room = List<Cohort>()
  batch = 4 + rng.below(20)
  for site in 0..=rng.below(3) {
    for treatment in 0..3 {
      cell = Cell { site, treatment, period: 0 }
      if planned.is_empty() or rng.below(3) > 0 {
        planned.push(Cohort { cell, size: 1 + rng.below(60) })
      }

      most = if rng.below(3) == 0 { 6 * batch } else { batch }
      room.push(Cohort { cell, size: 1 + rng.below(most) })
    }
  }

  enough =
    planned + room.map(space => Cohort { ..space, size: 1 + rng.below(min(space.size, batch)) })
  targets = [(1, 0), (0, 1)].filter_map(((first, second)) => {
    comparison = SampleComparison {
      fractions: [(-1, 1), (first, 1), (second, 1)],
      uses_decimals: false,
    }

    error = try SampleTarget { comparison, divisor: 1 }.model_error(enough)
    SampleTarget { comparison, divisor: try (12.0 / error - 1e-6).to_int(1, 1_000_000) }
  })

  CrampedStudy { planned, room, targets, batch }
}

// Brings it up to four sites and two periods. Each treatment has the same room in all of its new
// combinations.
pub fn CrampedStudy.with_spares(take self, seed: u64) -> CrampedStudy {
  var rng = random.new(~seed)
  sizes = List.filled_by(3, _ => 1 + rng.below(2 * @batch))
  for cell in model_allowed([]) {
    if cell.treatment > 2 or cell.period > 1 or @room.any(space => space.cell == cell) { continue }
    @room.push(Cohort { cell, size: sizes[cell.treatment] })
  }

  self
}

// The file, without its batch line.
pub fn CrampedStudy.text(self) -> Text {
  var text = "treatments T0 T1 T2\n"
  for cohort in @planned { text.add("group {names_of(cohort.cell)} {cohort.size}\n") }
  for space in @room {
    taken = @planned.filter(cohort => cohort.cell == space.cell).sum(cohort => cohort.size)
    text.add("sites S{space.cell.site}\nperiods P{space.cell.period}\n")
    text.add("cap {names_of(space.cell)} {taken + space.size}\n")
  }

  text + @targets.map(target => target.text()).join("")
}

fn names_of(cell: Cell) -> Text { "S{cell.site} T{cell.treatment} P{cell.period}" }

// As many whole batches as each combination can take.
pub fn CrampedStudy.whole_room(self) -> List<Cohort> {
  @room.filter_map(space => Cohort {
    ..space,
    size: try GroupSize.of(space.size / @batch * @batch),
  })
}

pub fn CrampedStudy.may_be_met_by(self, added: [Cohort]) -> Bool {
  @targets.all(target => target.may_be_met(@planned + added))
}

pub fn CrampedStudy.may_be_unmet_by(self, added: [Cohort]) -> Bool {
  @targets.any(target => target.may_be_unmet(@planned + added))
}

// Tries every way to add whole batches, of at most `most` patients in all.
pub fn CrampedStudy.has_plan_within(self, most: Int) -> Bool {
  @can_finish([], @whole_room(), most)
}

fn CrampedStudy.can_finish(self, added: [Cohort], room: [Cohort], most: Int) -> Bool {
  if most < @batch or room.is_empty() { return not @may_be_unmet_by(added) }
  if @may_be_unmet_by(added + room) { return false }
  for size in @batch..=min(room[0].size, most) by @batch {
    if @can_finish(added + [Cohort { ..room[0], size }], room[1..], most - size) { return true }
  }

  @can_finish(added, room[1..], most)
}
