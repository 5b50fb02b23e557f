// These tests run the real main on a simulated machine. Those here are of the command line, faulty
// input and the exit code. Each main_*.tests has the reports for one subject.
import server/scenarios { CommandResult, run_command, write_file }
import ./samples { Trial, model_separates }

pub const crossover = """
  group North Placebo 1 20
  group North Drug    2 20
  group South Drug    1 20
  group South Placebo 2 20
  compare Drug - Placebo
  """

pub fn with_tool(scene: fn()) {
  scenarios.run(main, autostart: false, files: [("crossover", crossover)], scene)
}

pub fn expect_report(input: Str, exit_code: u8, report: Str) {
  with_tool(() => {
    write_file("study.txt", input)
    expect run_command("study.txt") == CommandResult { exit_code, stdout: report }
  })
}

test "--table prints the table of effects" with scenarios {
  expected = """
    Table of effects, with a 1 for each effect that's part of a group's average:
            site          treatment        period
      line  North  South  Placebo    Drug  1       2
         1  1      .      1          .     1       .
         2  1      .      .          1     .       1
         3  .      1      .          1     1       .
         4  .      1      1          .     .       1

    SEPARABLE
    """
  with_tool(() => {
    expect run_command("--table crossover").stdout.contains(expected)
  })
}

test "the table and the weights go by the file's own lines, and quote a name with spaces"
    with scenarios {
  input = """
    # A crossover.
    group North Placebo spring 20
    group North Drug autumn 20
    group "St Mary's" Drug spring 30  # This site starts on the drug.
    group "St Mary's" Placebo autumn 30
    compare Drug - Placebo
    """
  expected = """
    A study of 4 groups
      sites       North "St Mary's"
      treatments  Placebo Drug
      periods     spring autumn
      Effects are taken to add up, with no interaction or carry-over.

    Table of effects, with a 1 for each effect that's part of a group's average:
            site                treatment        period
      line  North  "St Mary's"  Placebo    Drug  spring  autumn
         2  1      .            1          .     1       .
         3  1      .            .          1     .       1
         4  .      1            .          1     1       .
         5  .      1            1          .     .       1

    SEPARABLE: Drug - Placebo
      These weights on the group averages cancel every site and period exactly:
        line  site         treatment  period  size  weight
           2  North        Placebo    spring    20  -0.5
           3  North        Drug       autumn    20  +0.5
           4  "St Mary's"  Drug       spring    30  +0.5
           5  "St Mary's"  Placebo    autumn    30  -0.5
      Standard error: about 0.2041 times one patient's standard deviation.

    Separable: 1 of 1 comparison.

    """
  with_tool(() => {
    expect run_command("--table -", input: input) == CommandResult { stdout: expected }
  })
}

test "the exit code and the last line agree with the model's verdicts" (trial: Trial)
    with scenarios {
  total = trial.comparisons().size
  separable =
    trial.comparisons().count(comparison => model_separates(trial.cells(), comparison.contrast()))
  with_tool(() => {
    run = run_command("-", input: trial.text())
    expect run.exit_code == if separable == total { 0 } else { 1 }
    expect run.stdout.ends_with("\n\nSeparable: {separable} of {total} comparisons.\n")
    expect run.stdout.count("\nSEPARABLE: ") == separable
    expect run.stdout.count("\nTANGLED: ") == total - separable
  })
}

fn refusal(message: Str) -> CommandResult {
  CommandResult { exit_code: 2, stderr: "cantell: {message}\n" }
}

test "bad input gets a message and no verdicts" with scenarios {
  with_tool(() => {
    write_file("latin1", [u8(0xe9)])
    expect run_command("latin1") == refusal("the study isn't UTF-8 text")
    expect run_command("x") == refusal("\"x\": no such file or folder")
    expect run_command("-", input: crossover + "\nforbid \"North")
      == refusal("line 6: a quote isn't closed")
    expect run_command("-", input: "")
      == refusal("there are no groups. Add a line such as: group North Drug 1 40")
    expect run_command("").exit_code == 2
  })
}

test "a name that's spelled in two ways stops the check" with scenarios {
  input = "group North Placebo spring 40\ngroup north Drug spring 40\ncompare Drug - Placebo\n"
  with_tool(() => {
    expect run_command("-", input: input)
      == refusal("line 2: the site north is written as North elsewhere")
  })
}

test "coefficients that don't add up to 0 stop the check" with scenarios {
  input = """
    group North Placebo spring 40
    group North Low spring 40
    group North High spring 40
    compare Low + High - Placebo
    """
  with_tool(() => {
    expect run_command("-", input: input) == refusal(
      "line 4: a comparison's coefficients have to add up to 0, as in: compare Drug - Placebo"
    )
  })
}

test "a faulty cap stops the check" with scenarios {
  input = "group North Placebo spring 40\ngroup North Low spring 40\ntarget 0.2 Low - Placebo\n"
  with_tool(() => {
    expect run_command("-", input: input + "cap Nroth * * 50\n") == refusal(
      "line 4: no group has the site Nroth. If it's spelled right, add the line: sites Nroth"
    )
  })
}

test "a second batch line or a faulty one stops the check" with scenarios {
  groups = "group North Placebo spring 40\ngroup North Low spring 40\n"
  with_tool(() => {
    expect run_command("-", input: groups + "batch 10\ncompare Low - Placebo\nbatch 10\n")
      == refusal("line 5: a study can have only one batch line")
    expect run_command("-", input: groups + "compare Low - Placebo\nbatch 0\n")
      == refusal("line 4: a size is a whole number from 1 to 9223372036854775807")
  })
}

test "a damaged file gets a report or a message, and never a crash" (position: u16, new_byte: u8?) {
  set_time_limit(120s)
  targets = each(
    "",
    "\ntarget 0.2 Drug - Placebo\ncap South * * 50",
    "\ntarget 0.2 Drug - Placebo\ncap South * * 50\nbatch 12",
  )
  var input = copy "{crossover}\nperiods \"3 a\"\nforbid * Drug 2 # no\ncompare 1/2 Drug - 0.5 Placebo{targets}".bytes
  index = Int(position) % input.size
  if new_byte is some(byte) { input[index] = byte } else { input.truncate(index) }
  study = study_file.read(input.utf8_lossy()) catch mistake {
    expect not mistake.message.is_empty()
    return
  }

  expect report.write(study, Review(study)).contains("Separable: ")
}
