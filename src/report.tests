// The proofs stop at the review, so these tests read the printed report as the statistician would.
import big { Integer }
import ./fraction { divide_exactly, lcm, whole }
import ./samples { Sample, SampleBan, model_allowed, sample_cell }
import ./study_file

fn report_on(text: Str) -> Text {
  plan = study_file.read(text)
  write(plan, Review(plan))
}

data PrintedWeight { names: List<Text>, weight: Fraction }

// A row of weights is the only kind of line that begins with a number.
fn printed_weights(report: Str) -> List<PrintedWeight> {
  report.lines().filter_map(line => {
    cells = line.words().list()
    _ = try (try cells.first()).to_int()
    weight = fraction.parse(cells[5]) else panic("a weight is a number")
    PrintedWeight { names: cells[1..4].map(name => "{name}"), weight }
  })
}

fn adds_up_to(weights: [Fraction], expected: Int) -> Bool {
  var denominator: Integer = whole(1), sum = whole(0)
  for weight in weights { denominator = lcm(denominator, weight.denominator) }
  for weight in weights {
    sum = sum.add(weight.numerator.mul(divide_exactly(denominator, weight.denominator)))
  }

  sum == denominator.mul_int(expected)
}

test "pasting the suggested groups gives printed weights that cancel exactly" (
  sample: Sample,
  bans: List<SampleBan>,
) {
  few_bans = bans.first_items(3)
  text = sample.text() + few_bans.map(ban => ban.text()).join("")
  first_report = report_on(text)
  if first_report.contains("No allowed groups would untangle it.") { return }
  suggested = first_report.lines().filter(line => line.trim().starts_with("group "))
  amended = text + suggested.join("\n")

  plan = study_file.read(amended)
  for group in plan.groups[sample.groups().size..] {
    expect model_allowed(few_bans).has(sample_cell(plan, group.cell))
  }

  report = report_on(amended)
  expect report.contains("SEPARABLE: ")
  rows = printed_weights(report)
  for level, coefficient in sample.contrast() {
    for (name, expected) in [("S{level}", 0), ("P{level}", 0), ("T{level}", coefficient)] {
      expect adds_up_to(rows.filter(row => row.names.has(name)).map(row => row.weight), expected)
    }
  }
}

test "a suggestion that may not be the shortest says so" {
  plan = study_file.read("group N A 1 10\ngroup S B 1 10\ncompare B - A")
  :tangled(_, :add(addition)) = Review(plan).findings[0].answer else panic("one group would do")
  caveat = "a shorter list may exist"
  expect not describe_remedy(plan, :add(addition)).contains(caveat)
  expect describe_remedy(plan, :add(remedy.Addition { ..addition, is_fewest: false }))
    .contains(caveat)
}
