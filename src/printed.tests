// Reads a printed report back, as the statistician would. It shares no code with what wrote it.
import ./report
import ./review { Review }
import ./samples { number_in }
import ./study { Cell, Cohort, GroupSize }
import ./study_file

pub fn report_on(text: Str) -> Text {
  study = study_file.read(text)
  report.write(study, Review(study))
}

// The parts of a report that stand between the overview and the counts.
pub fn sections_of(report: Str) -> List<Text> {
  all = report.split_text("\n\n").map(section => "{section}")
  all[1..all.size - 1]
}

// The plan's section, which has to be the last. Its groups are indented, and nothing else is.
pub fn plan_in(report: Str) -> Text? {
  last = try sections_of(report).last()
  if not last.contains("every missed target") { return none }
  expect last.lines().all(line => line.starts_with("  ") == is_group_line(line))
  last
}

fn is_group_line(line: Str) -> Bool { line.trim().starts_with("group ") }

pub fn pasteable_lines(section: Str) -> List<Text> {
  section.lines().filter(line => is_group_line(line)).map(line => "{line}\n")
}

// The suggested groups, in the sample's own numbering.
pub fn printed_cohorts(section: Str) -> List<Cohort> {
  pasteable_lines(section).map(line => {
    words = line.cut('#').0.words().list()
    [_, site, treatment, period, digits] = words else panic("a group has five words")
    cell = Cell {
      site: number_in(site),
      treatment: number_in(treatment),
      period: number_in(period),
    }

    Cohort { cell, size: GroupSize(digits.to_int() else panic("a size is a number")) }
  })
}

pub fn printed_cells(section: Str) -> List<Cell> {
  printed_cohorts(section).map(cohort => cohort.cell)
}

// The last line of each target's section.
pub fn target_lines(report: Str) -> List<Text> {
  report.lines().filter(line => line.starts_with("  Target ")).map(line => "{line}")
}

pub fn verdicts_in(report: Str) -> List<Text> {
  target_lines(report).map(line => "{line.cut_text(": ").1 else panic("a verdict follows")}")
}
