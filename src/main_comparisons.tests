// What the command prints for comparisons: weights, tangles and untangling groups.
import server/scenarios { CommandResult, run_command }
import ./main { crossover, expect_report, with_tool }

test "a separable comparison is printed with its weights" with scenarios {
  expected = """
    A study of 4 groups
      sites       North South
      treatments  Placebo Drug
      periods     1 2
      Effects are taken to add up, with no interaction or carry-over.

    SEPARABLE: Drug - Placebo
      These weights on the group averages cancel every site and period exactly:
        line  site   treatment  period  size  weight
           1  North  Placebo    1         20  -0.5
           2  North  Drug       2         20  +0.5
           3  South  Drug       1         20  +0.5
           4  South  Placebo    2         20  -0.5
      Standard error: about 0.2236 times one patient's standard deviation.

    Separable: 1 of 1 comparison.

    """
  with_tool(() => {
    expect run_command("crossover") == CommandResult { stdout: expected }
    expect run_command("-", input: crossover) == CommandResult { stdout: expected }
  })
}

test "a weight without a decimal stays a fraction, and weights of 0 aren't listed" with scenarios {
  input = "group N A 1 10\ngroup N A 1 20\ngroup N B 1 5\ngroup S B 1 5\ncompare B - A"
  with_tool(() => {
    output = run_command("-", input: input).stdout
    expect output.contains("20  -2/3 (about -0.6667)\n")
    expect output.contains("5  +1\n  Every other group has a weight of 0.\n")
  })
}

test "two groups in one combination share its weight by their sizes" with scenarios {
  input = """
    group North Placebo spring 10
    group North Placebo spring 20
    group North Low spring 25
    group North High spring 25
    compare 1/2 Low + 0.5 High - Placebo
    """
  expected = """
    A study of 4 groups
      sites       North
      treatments  Placebo Low High
      periods     spring
      Effects are taken to add up, with no interaction or carry-over.

    SEPARABLE: 1/2 Low + 0.5 High - Placebo
      These weights on the group averages cancel every site and period exactly:
        line  site   treatment  period  size  weight
           1  North  Placebo    spring    10  -1/3 (about -0.3333)
           2  North  Placebo    spring    20  -2/3 (about -0.6667)
           3  North  Low        spring    25  +0.5
           4  North  High       spring    25  +0.5
      Standard error: about 0.2309 times one patient's standard deviation.

    Separable: 1 of 1 comparison.

    """
  expect_report(input, 0, expected)
}

test "a tangled comparison is printed with every effect in its way" with scenarios {
  input = "group North A 1 10\ngroup \"St Mary's\" B 2 30\ncompare B - A"
  expected = """
    A study of 2 groups
      sites       North "St Mary's"
      treatments  A B
      periods     1 2
      Effects are taken to add up, with no interaction or carry-over.

    TANGLED: B - A
      Together these changes would move it by +1, yet no group's average would move:
        treatment  B  +1
        period     2  -1
      Together these changes would move it by +1, yet no group's average would move:
        treatment  B            +1
        site       "St Mary's"  -1
      Adding 1 group, of any size, would untangle it:
        group North B 1 30

    Separable: 0 of 1 comparison.

    """
  with_tool(() => {
    expect run_command("-", input: input) == CommandResult { exit_code: 1, stdout: expected }
  })
}

test "the report notes a treatment that nobody gets, and a planned group that's forbidden"
    with scenarios {
  with_tool(() => {
    run = run_command(
      "-",
      input: crossover + "\ntreatments New\ncompare New - Drug\nforbid South * 2",
    )
    expect run.exit_code == 1
    expect run.stdout.contains("TANGLED: New - Drug\n  No group has the treatment New.\n")
    expect run.stdout.contains("Note: the planned group on line 4 has a forbidden combination.\n")
    expect run.stdout.ends_with("Separable: 1 of 2 comparisons.\n")
  })
}

test "a ban changes the suggestion, or leaves none" with scenarios {
  tangled = "group N A 1 10\ngroup S B 1 10\ncompare B - A\nforbid N B *\n"
  with_tool(() => {
    expect run_command("-", input: tangled).stdout.contains("untangle it:\n    group S A 1 10\n\n")
    stuck = run_command("-", input: tangled + "forbid S * *")
    expect stuck.exit_code == 1 and stuck.stdout.contains("No allowed groups would untangle it.")
  })
}

test "a spare site takes two groups if the planned sites can take none" with scenarios {
  input = """
    group North Placebo spring 30
    group South Drug spring 40
    compare Drug - Placebo
    forbid North Drug *
    forbid South Placebo *
    sites East
    """
  expected = """
    A study of 2 groups
      sites       North South East
      treatments  Placebo Drug
      periods     spring
      Effects are taken to add up, with no interaction or carry-over.

    TANGLED: Drug - Placebo
      Together these changes would move it by +1, yet no group's average would move:
        treatment  Drug   +1
        site       South  -1
      Adding 2 groups, of any size, would untangle it:
        group East Placebo spring 40
        group East Drug spring 40

    Separable: 0 of 1 comparison.

    """
  expect_report(input, 1, expected)
}

test "an untangling group is cut to its cap" with scenarios {
  input = """
    group North Placebo spring 40
    group South High spring 40
    compare High - Placebo
    forbid North High *
    cap South * * 12
    """
  expected = """
    A study of 2 groups
      sites       North South
      treatments  Placebo High
      periods     spring
      Effects are taken to add up, with no interaction or carry-over.

    TANGLED: High - Placebo
      Together these changes would move it by +1, yet no group's average would move:
        treatment  High   +1
        site       South  -1
      Adding 1 group, of any size, would untangle it:
        group South Placebo spring 12

    Separable: 0 of 1 comparison.

    """
  expect_report(input, 1, expected)
}

test "several suggestions become one list, which works when it's pasted in" with scenarios {
  input =
    "group N A 1 10\ngroup S B 1 10\ngroup E C 1 10\ncompare B - A\ncompare C - A\ncompare C - B\n"
  added = "  group N B 1 10\n  group N C 1 10\n"
  with_tool(() => {
    expect run_command("-", input: input).stdout.ends_with(
      "Adding 2 groups would untangle the 3 comparisons that have suggestions:\n{added}\nSeparable: 0 of 3 comparisons.\n"
    )
    expect run_command("-", input: input + added).exit_code == 0
  })
}
