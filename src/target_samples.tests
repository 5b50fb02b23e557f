// Small generated studies with targets and caps, and a slow model of which targets are met.
import ./samples {
  SampleCap, SampleComparison, Trial, model_filling, model_least_variance, model_separates,
}
import ./study { Cohort }

pub data SampleTarget { comparison: SampleComparison, divisor: Int }

pub fn SampleTarget.limit_text(self) -> Text { "12/{@divisor}" }

pub fn SampleTarget.limit(self) -> F64 { 12.0 / F64(@divisor) }

pub fn SampleTarget.text(self) -> Text { "target {@limit_text()} {@comparison.text()}\n" }

// The least standard error, or none if the comparison is tangled.
pub fn SampleTarget.model_error(self, cohorts: [Cohort]) -> F64? {
  contrast = @comparison.contrast()
  if not model_separates(cohorts.map(cohort => cohort.cell), contrast) { return none }
  model_least_variance(cohorts, contrast).sqrt()
}

// The model works in floats, so both of these hold within 1e-9 of the limit. Tests with fixed
// examples try what happens there.
pub fn SampleTarget.may_be_met(self, cohorts: [Cohort]) -> Bool {
  @model_error(cohorts) is some(error) and error <= @limit() * (1.0 + 1e-9)
}

pub fn SampleTarget.may_be_unmet(self, cohorts: [Cohort]) -> Bool {
  (@model_error(cohorts) else return true) >= @limit() * (1.0 - 1e-9)
}

// A trial in which every comparison is a target.
pub data TargetTrial { trial: Trial, divisors: [u8; 4], caps: [SampleCap; 2] }

pub fn TargetTrial.targets(self) -> List<SampleTarget> {
  List.filled_by(@trial.comparisons().size, index => {
    SampleTarget { comparison: @trial.comparisons()[index], divisor: Int(@divisors[index]) + 1 }
  })
}

pub fn TargetTrial.filling(self) -> List<Cohort> {
  model_filling(@trial.cohorts(), @trial.bans(), @caps)
}

pub fn TargetTrial.text(self) -> Text {
  others = @trial.text().lines().filter(line => not line.starts_with("compare "))
  others.map(line => "{line}\n").join("")
    + @targets().map(target => target.text()).join("")
    + @caps.map(cap => cap.text()).join("")
}
