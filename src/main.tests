// These tests run the real main on a simulated machine.
import server/scenarios { CommandResult, run_command, write_file }
import ./samples { Trial, model_separates }

const crossover = """
  group North Placebo 1 20
  group North Drug    2 20
  group South Drug    1 20
  group South Placebo 2 20
  compare Drug - Placebo
  """

fn with_tool(scene: fn()) {
  scenarios.run(main, autostart: false, files: [("crossover", crossover)], scene)
}

test "a separable comparison is printed with its weights" with scenarios {
  expected = """
    A study of 4 groups
      sites       North South
      treatments  Placebo Drug
      periods     1 2
      Effects are taken to add up, with no interaction or carry-over.

    SEPARABLE: Drug - Placebo
      These weights on the group averages cancel every site and period exactly:
        line  site   treatment  period  size  weight
           1  North  Placebo    1         20  -0.5
           2  North  Drug       2         20  +0.5
           3  South  Drug       1         20  +0.5
           4  South  Placebo    2         20  -0.5
      Standard error: about 0.2236 times one patient's standard deviation.

    Separable: 1 of 1 comparison.

    """
  with_tool(() => {
    expect run_command("crossover") == CommandResult { stdout: expected }
    expect run_command("-", input: crossover) == CommandResult { stdout: expected }
  })
}

test "a weight without a decimal stays a fraction, and weights of 0 aren't listed" with scenarios {
  input = "group N A 1 10\ngroup N A 1 20\ngroup N B 1 5\ngroup S B 1 5\ncompare B - A"
  with_tool(() => {
    output = run_command("-", input: input).stdout
    expect output.contains("20  -2/3 (about -0.6667)\n")
    expect output.contains("5  +1\n  Every other group has a weight of 0.\n")
  })
}

test "a tangled comparison is printed with every effect in its way" with scenarios {
  input = "group North A 1 10\ngroup \"St Mary's\" B 2 30\ncompare B - A"
  expected = """
    A study of 2 groups
      sites       North "St Mary's"
      treatments  A B
      periods     1 2
      Effects are taken to add up, with no interaction or carry-over.

    TANGLED: B - A
      Together these changes would move it by +1, yet no group's average would move:
        treatment  B  +1
        period     2  -1
      Together these changes would move it by +1, yet no group's average would move:
        treatment  B            +1
        site       "St Mary's"  -1
      Adding 1 group, of any size, would untangle it:
        group North B 1 30

    Separable: 0 of 1 comparison.

    """
  with_tool(() => {
    expect run_command("-", input: input) == CommandResult { exit_code: 1, stdout: expected }
  })
}

test "the report notes a treatment that nobody gets, and a planned group that's forbidden"
    with scenarios {
  with_tool(() => {
    run = run_command(
      "-",
      input: crossover + "\ntreatments New\ncompare New - Drug\nforbid South * 2",
    )
    expect run.exit_code == 1
    expect run.stdout.contains("TANGLED: New - Drug\n  No group has the treatment New.\n")
    expect run.stdout.contains("Note: the planned group on line 4 has a forbidden combination.\n")
    expect run.stdout.ends_with("Separable: 1 of 2 comparisons.\n")
  })
}

test "a ban changes the suggestion, or leaves none" with scenarios {
  tangled = "group N A 1 10\ngroup S B 1 10\ncompare B - A\nforbid N B *\n"
  with_tool(() => {
    expect run_command("-", input: tangled).stdout.contains("untangle it:\n    group S A 1 10\n\n")
    stuck = run_command("-", input: tangled + "forbid S * *")
    expect stuck.exit_code == 1 and stuck.stdout.contains("No allowed groups would untangle it.")
  })
}

test "several suggestions become one list, which works when it's pasted in" with scenarios {
  input =
    "group N A 1 10\ngroup S B 1 10\ngroup E C 1 10\ncompare B - A\ncompare C - A\ncompare C - B\n"
  added = "  group N B 1 10\n  group N C 1 10\n"
  with_tool(() => {
    expect run_command("-", input: input).stdout.ends_with(
      "Adding 2 groups would untangle the 3 comparisons that have suggestions:\n{added}\nSeparable: 0 of 3 comparisons.\n"
    )
    expect run_command("-", input: input + added).exit_code == 0
  })
}

test "--table prints the table of effects" with scenarios {
  expected = """
    Table of effects, with a 1 for each effect that's part of a group's average:
            site          treatment        period
      line  North  South  Placebo    Drug  1       2
         1  1      .      1          .     1       .
         2  1      .      .          1     .       1
         3  .      1      .          1     1       .
         4  .      1      1          .     .       1

    SEPARABLE
    """
  with_tool(() => {
    expect run_command("--table crossover").stdout.contains(expected)
  })
}

fn refusal(message: Str) -> CommandResult {
  CommandResult { exit_code: 2, stderr: "cantell: {message}\n" }
}

test "bad input gets a message and no verdicts" with scenarios {
  with_tool(() => {
    write_file("latin1", [u8(0xe9)])
    expect run_command("latin1") == refusal("the study isn't UTF-8 text")
    expect run_command("x") == refusal("\"x\": no such file or folder")
    expect run_command("-", input: crossover + "\nforbid \"North")
      == refusal("line 6: a quote isn't closed")
    expect run_command("-", input: "")
      == refusal("there are no groups. Add a line such as: group North Drug 1 40")
    expect run_command("").exit_code == 2
  })
}

test "the exit code and the last line agree with the model's verdicts" (trial: Trial)
    with scenarios {
  total = trial.comparisons().size
  separable =
    trial.comparisons().count(comparison => model_separates(trial.cells(), comparison.contrast()))
  with_tool(() => {
    run = run_command("-", input: trial.text())
    expect run.exit_code == if separable == total { 0 } else { 1 }
    expect run.stdout.ends_with("\n\nSeparable: {separable} of {total} comparisons.\n")
    expect run.stdout.count("\nSEPARABLE: ") == separable
    expect run.stdout.count("\nTANGLED: ") == total - separable
  })
}

test "a damaged file gets a report or a message, and never a crash" (position: u16, new_byte: u8?) {
  set_time_limit(120s)
  targets = each(
    "",
    "\ntarget 0.2 Drug - Placebo\ncap South * * 50",
    "\ntarget 0.2 Drug - Placebo\ncap South * * 50\nbatch 12",
  )
  var input = copy "{crossover}\nperiods \"3 a\"\nforbid * Drug 2 # no\ncompare 1/2 Drug - 0.5 Placebo{targets}".bytes
  index = Int(position) % input.size
  if new_byte is some(byte) { input[index] = byte } else { input.truncate(index) }
  plan = study_file.read(input.utf8_lossy()) catch mistake {
    expect not mistake.message.is_empty()
    return
  }

  expect report.write(plan, Review(plan)).contains("Separable: ")
}

fn expect_report(input: Str, exit_code: u8, report: Str) {
  with_tool(() => {
    write_file("study.txt", input)
    expect run_command("study.txt") == CommandResult { exit_code, stdout: report }
  })
}

test "an untangling group is cut to its cap" with scenarios {
  input = """
    group North Placebo spring 40
    group South High spring 40
    compare High - Placebo
    forbid North High *
    cap South * * 12
    """
  expected = """
    A study of 2 groups
      sites       North South
      treatments  Placebo High
      periods     spring
      Effects are taken to add up, with no interaction or carry-over.

    TANGLED: High - Placebo
      Together these changes would move it by +1, yet no group's average would move:
        treatment  High   +1
        site       South  -1
      Adding 1 group, of any size, would untangle it:
        group South Placebo spring 12

    Separable: 0 of 1 comparison.

    """
  expect_report(input, 1, expected)
}

test "a target that's reached exactly is met" with scenarios {
  input = """
    group North Placebo spring 50
    group North Low spring 50
    target 1/5 Low - Placebo
    """
  expected = """
    A study of 2 groups
      sites       North
      treatments  Placebo Low
      periods     spring
      Effects are taken to add up, with no interaction or carry-over.

    SEPARABLE: Low - Placebo
      These weights on the group averages cancel every site and period exactly:
        line  site   treatment  period  size  weight
           1  North  Placebo    spring    50  -1
           2  North  Low        spring    50  +1
      Standard error: about 0.2000 times one patient's standard deviation.
      Target 1/5: met.

    Targets met: 1 of 1.
    Separable: 1 of 1 comparison.

    """
  expect_report(input, 0, expected)
}

test "a target that no allowed groups would untangle is out of reach" with scenarios {
  input = """
    group North Placebo spring 40
    group North Low spring 40
    group South High spring 40
    target 0.3 High - Placebo
    target 0.3 Low - Placebo
    forbid North High *
    forbid South Placebo *
    forbid South Low *
    """
  expected = """
    A study of 3 groups
      sites       North South
      treatments  Placebo Low High
      periods     spring
      Effects are taken to add up, with no interaction or carry-over.

    TANGLED: High - Placebo
      Together these changes would move it by +1, yet no group's average would move:
        treatment  High   +1
        site       South  -1
      No allowed groups would untangle it. Try a spare site or period, or forbid less.
      Target 0.3: out of reach.

    SEPARABLE: Low - Placebo
      These weights on the group averages cancel every site and period exactly:
        line  site   treatment  period  size  weight
           1  North  Placebo    spring    40  -1
           2  North  Low        spring    40  +1
      Every other group has a weight of 0.
      Standard error: about 0.2236 times one patient's standard deviation.
      Target 0.3: met.

    Targets met: 1 of 2.
    Separable: 1 of 2 comparisons.

    """
  expect_report(input, 1, expected)
}

test "a faulty cap stops the check" with scenarios {
  input = "group North Placebo spring 40\ngroup North Low spring 40\ntarget 0.2 Low - Placebo\n"
  with_tool(() => {
    expect run_command("-", input: input + "cap Nroth * * 50\n") == refusal(
      "line 4: no group has the site Nroth. If it's spelled right, add the line: sites Nroth"
    )
  })
}

test "a tangled target gets the plan as well as an untangling group" with scenarios {
  input = """
    group Tiny Ctl 1 2
    group Big Ctl 2 300
    group Big X 2 300
    group Far Y 2 300
    target 0.5 Y - X
    forbid Far * *
    forbid Big * 1
    forbid Tiny * 2
    """
  expected = """
    A study of 4 groups
      sites       Tiny Big Far
      treatments  Ctl X Y
      periods     1 2
      Effects are taken to add up, with no interaction or carry-over.
      Note: the planned group on line 4 has a forbidden combination.

    TANGLED: Y - X
      Together these changes would move it by +1, yet no group's average would move:
        treatment  Y    +1
        site       Big  +1
        period     2    -1
      Together these changes would move it by +1, yet no group's average would move:
        treatment  Y    +1
        site       Far  -1
      Adding 1 group, of any size, would untangle it:
        group Tiny Y 1 300
      Target 0.5: missed.

    Adding 5 patients would meet every missed target:
      group Big Y 2 5

    Targets met: 0 of 1.
    Separable: 0 of 1 comparison.

    """
  expect_report(input, 1, expected)
}

test "the plan keeps within the smallest cap" with scenarios {
  input = """
    group North Placebo spring 40
    group North Low spring 40
    target 0.2 Low - Placebo
    cap * * * 80
    cap North * spring 50
    """
  expected = """
    A study of 2 groups
      sites       North
      treatments  Placebo Low
      periods     spring
      Effects are taken to add up, with no interaction or carry-over.

    SEPARABLE: Low - Placebo
      These weights on the group averages cancel every site and period exactly:
        line  site   treatment  period  size  weight
           1  North  Placebo    spring    40  -1
           2  North  Low        spring    40  +1
      Standard error: about 0.2236 times one patient's standard deviation.
      Target 0.2: missed.

    Adding 20 patients would meet every missed target:
      group North Placebo spring 10
      group North Low spring 10

    Targets met: 0 of 1.
    Separable: 1 of 1 comparison.

    """
  expect_report(input, 1, expected)
}

test "a target that's barely missed takes one patient, in the first place that would do"
    with scenarios {
  input = """
    group North Placebo spring 50
    group North Low spring 50
    target 0.1999 Low - Placebo
    """
  expected = """
    A study of 2 groups
      sites       North
      treatments  Placebo Low
      periods     spring
      Effects are taken to add up, with no interaction or carry-over.

    SEPARABLE: Low - Placebo
      These weights on the group averages cancel every site and period exactly:
        line  site   treatment  period  size  weight
           1  North  Placebo    spring    50  -1
           2  North  Low        spring    50  +1
      Standard error: about 0.2000 times one patient's standard deviation.
      Target 0.1999: missed.

    Adding 1 patient would meet every missed target:
      group North Placebo spring 1

    Targets met: 0 of 1.
    Separable: 1 of 1 comparison.

    """
  expect_report(input, 1, expected)
}

test "one plan covers the missed targets, and not one that's out of reach" with scenarios {
  input = """
    group North Placebo spring 10
    group North Low spring 200
    group North High spring 100
    target 0.25 Low - Placebo
    target 0.25 High - Placebo
    target 0.1 High - Low
    cap * High * 100
    cap * Low * 150
    """
  expected = """
    A study of 3 groups
      sites       North
      treatments  Placebo Low High
      periods     spring
      Effects are taken to add up, with no interaction or carry-over.

    SEPARABLE: Low - Placebo
      These weights on the group averages cancel every site and period exactly:
        line  site   treatment  period  size  weight
           1  North  Placebo    spring    10  -1
           2  North  Low        spring   200  +1
      Every other group has a weight of 0.
      Standard error: about 0.3240 times one patient's standard deviation.
      Target 0.25: missed.

    SEPARABLE: High - Placebo
      These weights on the group averages cancel every site and period exactly:
        line  site   treatment  period  size  weight
           1  North  Placebo    spring    10  -1
           3  North  High       spring   100  +1
      Every other group has a weight of 0.
      Standard error: about 0.3317 times one patient's standard deviation.
      Target 0.25: missed.

    SEPARABLE: High - Low
      These weights on the group averages cancel every site and period exactly:
        line  site   treatment  period  size  weight
           2  North  Low        spring   200  -1
           3  North  High       spring   100  +1
      Every other group has a weight of 0.
      Standard error: about 0.1225 times one patient's standard deviation.
      Target 0.1: out of reach. The best possible is about 0.1225.

    Adding 10 patients would meet every missed target:
      group North Placebo spring 10

    Targets met: 0 of 3.
    Separable: 3 of 3 comparisons.

    """
  expect_report(input, 1, expected)
}

test "a second batch line or a faulty one stops the check" with scenarios {
  groups = "group North Placebo spring 40\ngroup North Low spring 40\n"
  with_tool(() => {
    expect run_command("-", input: groups + "batch 10\ncompare Low - Placebo\nbatch 10\n")
      == refusal("line 5: a study can have only one batch line")
    expect run_command("-", input: groups + "compare Low - Placebo\nbatch 0\n")
      == refusal("line 4: a size is a whole number from 1 to 9223372036854775807")
  })
}

test "planned groups aren't rounded to batches" with scenarios {
  input = """
    group North Placebo spring 53
    group North Low spring 48
    target 0.2 Low - Placebo
    batch 100
    """
  expected = """
    A study of 2 groups
      sites       North
      treatments  Placebo Low
      periods     spring
      Effects are taken to add up, with no interaction or carry-over.

    SEPARABLE: Low - Placebo
      These weights on the group averages cancel every site and period exactly:
        line  site   treatment  period  size  weight
           1  North  Placebo    spring    53  -1
           2  North  Low        spring    48  +1
      Standard error: about 0.1993 times one patient's standard deviation.
      Target 0.2: met.

    Targets met: 1 of 1.
    Separable: 1 of 1 comparison.

    """
  expect_report(input, 0, expected)
}

test "untangling groups are rounded up to whole batches, in every list" with scenarios {
  input = """
    group North Placebo spring 25
    group South Low spring 25
    group East High spring 25
    batch 10
    compare Low - Placebo
    compare High - Placebo
    forbid North * *
    forbid South High *
    forbid East Low *
    """
  expected = """
    A study of 3 groups
      sites       North South East
      treatments  Placebo Low High
      periods     spring
      Effects are taken to add up, with no interaction or carry-over.
      Note: the planned group on line 1 has a forbidden combination.

    TANGLED: Low - Placebo
      Together these changes would move it by +1, yet no group's average would move:
        treatment  Low    +1
        site       South  -1
      Adding 1 group, of any size, would untangle it:
        group South Placebo spring 30

    TANGLED: High - Placebo
      Together these changes would move it by +1, yet no group's average would move:
        treatment  High  +1
        site       East  -1
      Adding 1 group, of any size, would untangle it:
        group East Placebo spring 30

    Adding 2 groups would untangle the 2 comparisons that have suggestions:
      group South Placebo spring 30
      group East Placebo spring 30

    Separable: 0 of 2 comparisons.

    """
  expect_report(input, 1, expected)
}

test "each line of the plan adds whole batches" with scenarios {
  input = """
    group North Placebo spring 12
    group North Low spring 14
    target 0.26 Low - Placebo
    batch 25
    """
  expected = """
    A study of 2 groups
      sites       North
      treatments  Placebo Low
      periods     spring
      Effects are taken to add up, with no interaction or carry-over.

    SEPARABLE: Low - Placebo
      These weights on the group averages cancel every site and period exactly:
        line  site   treatment  period  size  weight
           1  North  Placebo    spring    12  -1
           2  North  Low        spring    14  +1
      Standard error: about 0.3934 times one patient's standard deviation.
      Target 0.26: missed.

    Adding 50 patients would meet every missed target:
      group North Placebo spring 25
      group North Low spring 25

    Targets met: 0 of 1.
    Separable: 1 of 1 comparison.

    """
  expect_report(input, 1, expected)
}

test "a batch in one group can make another group needless" with scenarios {
  input = """
    batch 20
    group North Placebo spring 40
    group North Low spring 45
    target 0.2 Low - Placebo
    """
  expected = """
    A study of 2 groups
      sites       North
      treatments  Placebo Low
      periods     spring
      Effects are taken to add up, with no interaction or carry-over.

    SEPARABLE: Low - Placebo
      These weights on the group averages cancel every site and period exactly:
        line  site   treatment  period  size  weight
           2  North  Placebo    spring    40  -1
           3  North  Low        spring    45  +1
      Standard error: about 0.2173 times one patient's standard deviation.
      Target 0.2: missed.

    Adding 20 patients would meet every missed target:
      group North Placebo spring 20

    Targets met: 0 of 1.
    Separable: 1 of 1 comparison.

    """
  expect_report(input, 1, expected)
}

test "of the single batches that would do, the plan is the first" with scenarios {
  input = """
    group North Placebo spring 55
    group North Low spring 45
    target 0.2 Low - Placebo
    batch 10
    """
  expected = """
    A study of 2 groups
      sites       North
      treatments  Placebo Low
      periods     spring
      Effects are taken to add up, with no interaction or carry-over.

    SEPARABLE: Low - Placebo
      These weights on the group averages cancel every site and period exactly:
        line  site   treatment  period  size  weight
           1  North  Placebo    spring    55  -1
           2  North  Low        spring    45  +1
      Standard error: about 0.2010 times one patient's standard deviation.
      Target 0.2: missed.

    Adding 10 patients would meet every missed target:
      group North Placebo spring 10

    Targets met: 0 of 1.
    Separable: 1 of 1 comparison.

    """
  expect_report(input, 1, expected)
}

test "a tangled target gets both of its suggestions in whole batches" with scenarios {
  input = """
    group North Placebo spring 40
    group South High spring 40
    target 0.3 High - Placebo
    forbid North High *
    batch 8
    """
  expected = """
    A study of 2 groups
      sites       North South
      treatments  Placebo High
      periods     spring
      Effects are taken to add up, with no interaction or carry-over.

    TANGLED: High - Placebo
      Together these changes would move it by +1, yet no group's average would move:
        treatment  High   +1
        site       South  -1
      Adding 1 group, of any size, would untangle it:
        group South Placebo spring 40
      Target 0.3: missed.

    Adding 16 patients would meet every missed target:
      group South Placebo spring 16

    Targets met: 0 of 1.
    Separable: 0 of 1 comparison.

    """
  expect_report(input, 1, expected)
}

test "three targets that share a control get a report" with scenarios {
  input = """
    group North Low spring 25
    group North Mid spring 20
    group North High spring 20
    group South Low spring 20
    group South Mid spring 20
    group South High spring 20
    group East Placebo spring 25
    target 0.403 Low - Placebo
    target 0.408 Mid - Placebo
    target 0.405 High - Placebo
    """
  expected = """
    A study of 7 groups
      sites       North South East
      treatments  Low Mid High Placebo
      periods     spring
      Effects are taken to add up, with no interaction or carry-over.

    TANGLED: Low - Placebo
      Together these changes would move it by +1, yet no group's average would move:
        treatment  Placebo  -1
        site       East     +1
      Adding 1 group, of any size, would untangle it:
        group North Placebo spring 20
      Target 0.403: missed.

    TANGLED: Mid - Placebo
      Together these changes would move it by +1, yet no group's average would move:
        treatment  Placebo  -1
        site       East     +1
      Adding 1 group, of any size, would untangle it:
        group North Placebo spring 20
      Target 0.408: missed.

    TANGLED: High - Placebo
      Together these changes would move it by +1, yet no group's average would move:
        treatment  Placebo  -1
        site       East     +1
      Adding 1 group, of any size, would untangle it:
        group North Placebo spring 20
      Target 0.405: missed.

    Adding 1 group would untangle the 3 comparisons that have suggestions:
      group North Placebo spring 20

    Adding 8 patients would meet every missed target:
      group North Placebo spring 8

    Targets met: 0 of 3.
    Separable: 0 of 3 comparisons.

    """
  expect_report(input, 1, expected)
}

test "three targets that are just missed get a plan in batches" with scenarios {
  input = """
    group North Low     spring 20
    group North Mid     spring 20
    group North High    spring 20
    group South Low     spring 15
    group South Mid     spring 15
    group South High    spring 20
    group East  Placebo spring 20
    target 0.321 Low - Placebo
    target 0.321 Mid - Placebo
    target 0.311 High - Placebo
    batch 10
    """
  expected = """
    A study of 7 groups
      sites       North South East
      treatments  Low Mid High Placebo
      periods     spring
      Effects are taken to add up, with no interaction or carry-over.

    TANGLED: Low - Placebo
      Together these changes would move it by +1, yet no group's average would move:
        treatment  Placebo  -1
        site       East     +1
      Adding 1 group, of any size, would untangle it:
        group North Placebo spring 20
      Target 0.321: missed.

    TANGLED: Mid - Placebo
      Together these changes would move it by +1, yet no group's average would move:
        treatment  Placebo  -1
        site       East     +1
      Adding 1 group, of any size, would untangle it:
        group North Placebo spring 20
      Target 0.321: missed.

    TANGLED: High - Placebo
      Together these changes would move it by +1, yet no group's average would move:
        treatment  Placebo  -1
        site       East     +1
      Adding 1 group, of any size, would untangle it:
        group North Placebo spring 20
      Target 0.311: missed.

    Adding 1 group would untangle the 3 comparisons that have suggestions:
      group North Placebo spring 20

    Adding 20 patients would meet every missed target:
      group North Placebo spring 20

    Targets met: 0 of 3.
    Separable: 0 of 3 comparisons.

    """
  expect_report(input, 1, expected)
}

test "three targets that are just missed get a report, with the lines in either order"
    with scenarios {
  lines: List<Text> = [
    "group North Low spring 20",
    "group North Mid spring 20",
    "group North High spring 20",
    "group South Low spring 15",
    "group South Mid spring 15",
    "group South High spring 20",
    "group East Placebo spring 20",
    "target 0.321 Low - Placebo",
    "target 0.321 Mid - Placebo",
    "target 0.311 High - Placebo",
  ]

  with_tool(() => {
    for input in [lines.join("\n"), lines.reversed().join("\n")] {
      run = run_command("-", input: input)
      expect run.exit_code == 1 and run.stdout.count(": missed.\n") == 3
      expect run.stdout.contains("\nAdding 14 patients would meet every missed target:\n")
    }
  })
}

test "a plan has part of a batch only in the line that needs it" with scenarios {
  input = """
    group North Placebo spring 40
    group North Low spring 40
    treatments High
    target 0.5 High - Placebo
    target 0.2 Low - Placebo
    cap North High * 5
    cap North Placebo * 47
    batch 10
    """
  expected = """
    A study of 2 groups
      sites       North
      treatments  Placebo Low High
      periods     spring
      Effects are taken to add up, with no interaction or carry-over.

    TANGLED: High - Placebo
      No group has the treatment High.
      Adding 1 group, of any size, would untangle it:
        group North High spring 5  # part of a batch
      Target 0.5: missed.

    SEPARABLE: Low - Placebo
      These weights on the group averages cancel every site and period exactly:
        line  site   treatment  period  size  weight
           1  North  Placebo    spring    40  -1
           2  North  Low        spring    40  +1
      Standard error: about 0.2236 times one patient's standard deviation.
      Target 0.2: missed.

    Adding 35 patients would meet every missed target:
      group North Low spring 30
      group North High spring 5  # part of a batch

    Targets met: 0 of 2.
    Separable: 1 of 2 comparisons.

    """
  expect_report(input, 1, expected)
}

test "an untangling list has part of a batch only in the line that needs it" with scenarios {
  input = """
    group North Placebo spring 40
    group South Placebo spring 40
    treatments High Low
    compare High - Low
    forbid South High *
    cap North High * 6
    cap North Low * 4
    batch 10
    """
  expected = """
    A study of 2 groups
      sites       North South
      treatments  Placebo High Low
      periods     spring
      Effects are taken to add up, with no interaction or carry-over.

    TANGLED: High - Low
      No group has the treatment High.
      No group has the treatment Low.
      Adding 2 groups, of any size, would untangle it:
        group North High spring 6  # part of a batch
        group South Low spring 40

    Separable: 0 of 1 comparison.

    """
  expect_report(input, 1, expected)
}

test "the one list has part of a batch only in the line that needs it" with scenarios {
  // Each comparison needs High somewhere, and is offered it at a different site.
  input = """
    group North Placebo spring 40
    group South Low spring 40
    treatments High
    compare High - Placebo
    compare High - Low
    cap * High * 6
    batch 10
    """
  with_tool(() => {
    expect run_command("-", input: input).stdout.contains(
      "have suggestions:\n  group North High spring 6  # part of a batch\n  group North Low spring 40\n\n"
    )
  })
}

test "a plan that passes the rounded-up total says so" with scenarios {
  input = """
    group North Placebo spring 25
    group North Low spring 25
    target 0.2001 Low - Placebo
    cap North Placebo * 44
    batch 20
    """
  expected = """
    A study of 2 groups
      sites       North
      treatments  Placebo Low
      periods     spring
      Effects are taken to add up, with no interaction or carry-over.

    SEPARABLE: Low - Placebo
      These weights on the group averages cancel every site and period exactly:
        line  site   treatment  period  size  weight
           1  North  Placebo    spring    25  -1
           2  North  Low        spring    25  +1
      Standard error: about 0.2828 times one patient's standard deviation.
      Target 0.2001: missed.

    Adding 24,980 patients would meet every missed target:
      group North Low spring 24980
    Without batches, 52 patients would do. A cap leaves no room to round that plan up.

    Targets met: 0 of 1.
    Separable: 1 of 1 comparison.

    """
  expect_report(input, 1, expected)
}

test "the line about the plan without batches counts 1 patient" with scenarios {
  input = """
    group North Placebo spring 10
    group North Low spring 100
    target 0.322 Low - Placebo
    cap North Placebo * 11
    batch 10
    """
  expected = """
    A study of 2 groups
      sites       North
      treatments  Placebo Low
      periods     spring
      Effects are taken to add up, with no interaction or carry-over.

    SEPARABLE: Low - Placebo
      These weights on the group averages cancel every site and period exactly:
        line  site   treatment  period  size  weight
           1  North  Placebo    spring    10  -1
           2  North  Low        spring   100  +1
      Standard error: about 0.3317 times one patient's standard deviation.
      Target 0.322: missed.

    Adding 180 patients would meet every missed target:
      group North Low spring 180
    Without batches, 1 patient would do. A cap leaves no room to round that plan up.

    Targets met: 0 of 1.
    Separable: 1 of 1 comparison.

    """
  expect_report(input, 1, expected)
}

test "a plan that a cap moves, but keeps to the rounded-up total, has no added line"
    with scenarios {
  input = """
    group North Placebo spring 40
    group North Low spring 40
    target 0.2 Low - Placebo
    cap North Placebo * 47
    batch 10
    """
  expected = """
    A study of 2 groups
      sites       North
      treatments  Placebo Low
      periods     spring
      Effects are taken to add up, with no interaction or carry-over.

    SEPARABLE: Low - Placebo
      These weights on the group averages cancel every site and period exactly:
        line  site   treatment  period  size  weight
           1  North  Placebo    spring    40  -1
           2  North  Low        spring    40  +1
      Standard error: about 0.2236 times one patient's standard deviation.
      Target 0.2: missed.

    Adding 30 patients would meet every missed target:
      group North Low spring 30

    Targets met: 0 of 1.
    Separable: 1 of 1 comparison.

    """
  expect_report(input, 1, expected)
}

test "spare sites and periods don't make a plan pass the rounded-up total" with scenarios {
  input = """
    group North Placebo 1 55
    group North Low 1 13
    group North High 1 22
    target 0.25 Low - Placebo
    target 0.243 High - Placebo
    cap * High * 40
    batch 20
    periods 2 3 4 5 6 7 8 9 10 11 12
    sites S2 S3 S4 S5 S6 S7 S8 S9 S10 S11 S12 S13 S14 S15 S16 S17 S18 S19 S20
    sites S21 S22 S23 S24 S25 S26 S27 S28 S29 S30
    """
  expected = """
    A study of 3 groups
      sites       North S2 S3 S4 S5 S6 S7 S8 S9 S10 S11 S12 S13 S14 S15 S16 S17 S18 S19 S20 S21 S22 S23 S24 S25 S26 S27 S28 S29 S30
      treatments  Placebo Low High
      periods     1 2 3 4 5 6 7 8 9 10 11 12
      Effects are taken to add up, with no interaction or carry-over.

    SEPARABLE: Low - Placebo
      These weights on the group averages cancel every site and period exactly:
        line  site   treatment  period  size  weight
           1  North  Placebo    1         55  -1
           2  North  Low        1         13  +1
      Every other group has a weight of 0.
      Standard error: about 0.3084 times one patient's standard deviation.
      Target 0.25: missed.

    SEPARABLE: High - Placebo
      These weights on the group averages cancel every site and period exactly:
        line  site   treatment  period  size  weight
           1  North  Placebo    1         55  -1
           3  North  High       1         22  +1
      Every other group has a weight of 0.
      Standard error: about 0.2523 times one patient's standard deviation.
      Target 0.243: missed.

    Adding 40 patients would meet every missed target:
      group North Placebo 1 20
      group North Low 1 20

    Targets met: 0 of 2.
    Separable: 2 of 2 comparisons.

    """
  expect_report(input, 1, expected)
}
