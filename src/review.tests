import random
import ./printed { report_on, target_lines }
import ./samples { Sample, SampleBan }
import ./study_file
import ./target_samples { TargetTrial }

// For each comparison: 0 if it's separable, how many groups it needs, or none if it's hopeless.
fn outcomes(text: Str) -> List<Int?> {
  Review(study_file.read(text)).findings.map(finding => {
    outcome: Int? = match finding.answer {
      :separable(_) => 0
      :tangled(_, :add(addition)) => addition.added.size
      :tangled(_, :hopeless(_)) => none
    }

    outcome
  })
}

// Several of these look like numbers, signs or keywords. Each factor draws from the same ones.
const odd_names: List<Text> = [
  "10",
  "-1",
  `"-"`,
  `"*"`,
  `"St Mary's"`,
  "group",
  "Ärzte",
  "1/2",
  `"#1"`,
]

test "renaming and reordering change no verdict, nor how many groups are needed" (
  sample: Sample,
  bans: List<SampleBan>,
  seed: u64,
) {
  original = sample.text() + bans.map(ban => ban.text()).join("")
  expect outcomes(rewritten(original, seed)) == outcomes(original)
}

test "renaming and reordering change no target's verdict, nor the best possible" (
  sample: TargetTrial,
  seed: u64,
) {
  renamed = report_on(rewritten(sample.text(), seed))
  expect target_lines(renamed).sorted() == target_lines(report_on(sample.text())).sorted()
}

// Gives every level an odd name, and shuffles the lines.
fn rewritten(original: Text, seed: u64) -> Text {
  var rng = random.new(seed), renamed = original
  for letter in ["S", "T", "P"] {
    var names = odd_names
    rng.shuffle(edit names)

    for level in 0..4 { renamed = renamed.replace("{letter}{level}", names[level]) }
  }

  var lines = renamed.lines()
  rng.shuffle(edit lines)
  lines.join("\n")
}
