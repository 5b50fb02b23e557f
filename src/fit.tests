import ./effects { Table }
import ./evidence
import ./samples { Trial, model_least_variance, model_separates }
import ./study_file

test "the least variance is the textbook's, and a tangled comparison has none" (trial: Trial) {
  study = study_file.read(trial.text())
  columns = Table(study.design()).columns
  fit = Fit(columns, study.design().cells, study.sizes().map(size => whole(size)))
  for index, written in trial.comparisons() {
    comparison = study.questions[index].comparison
    found = fit.least_variance(comparison)
    expect (found is not none) == model_separates(trial.cells(), written.contrast())
    if found is some(variance) {
      close = variance.numerator.divide_to_float(variance.denominator) else panic("it's small")
      expect (close / model_least_variance(trial.cohorts(), written.contrast()) - 1.0).abs() <= 1e-9
    } else {
      changes = fit.tangle(columns.target(comparison)) else panic("it's tangled")
      expect evidence.check_tangle(study.design(), comparison, columns.by_level(changes))
    }
  }
}
