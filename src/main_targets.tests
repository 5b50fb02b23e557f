// What the command prints for targets: their verdicts, and the plan when there are no batches.
import server/scenarios { run_command }
import ./main { expect_report, with_tool }

test "a target that's reached exactly is met" with scenarios {
  input = """
    group North Placebo spring 50
    group North Low spring 50
    target 1/5 Low - Placebo
    """
  expected = """
    A study of 2 groups
      sites       North
      treatments  Placebo Low
      periods     spring
      Effects are taken to add up, with no interaction or carry-over.

    SEPARABLE: Low - Placebo
      These weights on the group averages cancel every site and period exactly:
        line  site   treatment  period  size  weight
           1  North  Placebo    spring    50  -1
           2  North  Low        spring    50  +1
      Standard error: about 0.2000 times one patient's standard deviation.
      Target 1/5: met.

    Targets met: 1 of 1.
    Separable: 1 of 1 comparison.

    """
  expect_report(input, 0, expected)
}

test "a target that no allowed groups would untangle is out of reach" with scenarios {
  input = """
    group North Placebo spring 40
    group North Low spring 40
    group South High spring 40
    target 0.3 High - Placebo
    target 0.3 Low - Placebo
    forbid North High *
    forbid South Placebo *
    forbid South Low *
    """
  expected = """
    A study of 3 groups
      sites       North South
      treatments  Placebo Low High
      periods     spring
      Effects are taken to add up, with no interaction or carry-over.

    TANGLED: High - Placebo
      Together these changes would move it by +1, yet no group's average would move:
        treatment  High   +1
        site       South  -1
      No allowed groups would untangle it. Try a spare site or period, or forbid less.
      Target 0.3: out of reach.

    SEPARABLE: Low - Placebo
      These weights on the group averages cancel every site and period exactly:
        line  site   treatment  period  size  weight
           1  North  Placebo    spring    40  -1
           2  North  Low        spring    40  +1
      Every other group has a weight of 0.
      Standard error: about 0.2236 times one patient's standard deviation.
      Target 0.3: met.

    Targets met: 1 of 2.
    Separable: 1 of 2 comparisons.

    """
  expect_report(input, 1, expected)
}

test "a target can be out of reach with a best possible that rounds to it" with scenarios {
  input = """
    group North Placebo spring 25
    group North Low spring 25
    treatments High
    forbid * Placebo *
    target 0.2 High - Placebo
    """
  expected = """
    A study of 2 groups
      sites       North
      treatments  Placebo Low High
      periods     spring
      Effects are taken to add up, with no interaction or carry-over.
      Note: the planned group on line 1 has a forbidden combination.

    TANGLED: High - Placebo
      No group has the treatment High.
      Adding 1 group, of any size, would untangle it:
        group North High spring 25
      Target 0.2: out of reach. The best possible is about 0.2000.

    Targets met: 0 of 1.
    Separable: 0 of 1 comparison.

    """
  expect_report(input, 1, expected)
}

test "a target that's barely missed takes one patient, in the first place that would do"
    with scenarios {
  input = """
    group North Placebo spring 50
    group North Low spring 50
    target 0.1999 Low - Placebo
    """
  expected = """
    A study of 2 groups
      sites       North
      treatments  Placebo Low
      periods     spring
      Effects are taken to add up, with no interaction or carry-over.

    SEPARABLE: Low - Placebo
      These weights on the group averages cancel every site and period exactly:
        line  site   treatment  period  size  weight
           1  North  Placebo    spring    50  -1
           2  North  Low        spring    50  +1
      Standard error: about 0.2000 times one patient's standard deviation.
      Target 0.1999: missed.

    Adding 1 patient would meet every missed target:
      group North Placebo spring 1

    Targets met: 0 of 1.
    Separable: 1 of 1 comparison.

    """
  expect_report(input, 1, expected)
}

test "the plan keeps within the smallest cap" with scenarios {
  input = """
    group North Placebo spring 40
    group North Low spring 40
    target 0.2 Low - Placebo
    cap * * * 80
    cap North * spring 50
    """
  expected = """
    A study of 2 groups
      sites       North
      treatments  Placebo Low
      periods     spring
      Effects are taken to add up, with no interaction or carry-over.

    SEPARABLE: Low - Placebo
      These weights on the group averages cancel every site and period exactly:
        line  site   treatment  period  size  weight
           1  North  Placebo    spring    40  -1
           2  North  Low        spring    40  +1
      Standard error: about 0.2236 times one patient's standard deviation.
      Target 0.2: missed.

    Adding 20 patients would meet every missed target:
      group North Placebo spring 10
      group North Low spring 10

    Targets met: 0 of 1.
    Separable: 1 of 1 comparison.

    """
  expect_report(input, 1, expected)
}

test "bans keep a stepped wedge's plan to its schedule" with scenarios {
  input = """
    group East Usual 1 20
    group East New 2 10
    group East New 3 20
    group West Usual 1 20
    group West Usual 2 20
    group West New 3 20
    target 0.4 New - Usual
    forbid East New 1
    forbid East Usual 2
    forbid East Usual 3
    forbid West New 1
    forbid West New 2
    forbid West Usual 3
    """
  expected = """
    A study of 6 groups
      sites       East West
      treatments  Usual New
      periods     1 2 3
      Effects are taken to add up, with no interaction or carry-over.

    SEPARABLE: New - Usual
      These weights on the group averages cancel every site and period exactly:
        line  site  treatment  period  size  weight
           1  East  Usual      1         20  -0.5
           2  East  New        2         10  +1
           3  East  New        3         20  -0.5
           4  West  Usual      1         20  +0.5
           5  West  Usual      2         20  -1
           6  West  New        3         20  +0.5
      Standard error: about 0.4472 times one patient's standard deviation.
      Target 0.4: missed.

    Adding 7 patients would meet every missed target:
      group East New 2 7

    Targets met: 0 of 1.
    Separable: 1 of 1 comparison.

    """
  expect_report(input, 1, expected)
}

test "a tangled target gets the plan as well as an untangling group" with scenarios {
  input = """
    group Tiny Ctl 1 2
    group Big Ctl 2 300
    group Big X 2 300
    group Far Y 2 300
    target 0.5 Y - X
    forbid Far * *
    forbid Big * 1
    forbid Tiny * 2
    """
  expected = """
    A study of 4 groups
      sites       Tiny Big Far
      treatments  Ctl X Y
      periods     1 2
      Effects are taken to add up, with no interaction or carry-over.
      Note: the planned group on line 4 has a forbidden combination.

    TANGLED: Y - X
      Together these changes would move it by +1, yet no group's average would move:
        treatment  Y    +1
        site       Big  +1
        period     2    -1
      Together these changes would move it by +1, yet no group's average would move:
        treatment  Y    +1
        site       Far  -1
      Adding 1 group, of any size, would untangle it:
        group Tiny Y 1 300
      Target 0.5: missed.

    Adding 5 patients would meet every missed target:
      group Big Y 2 5

    Targets met: 0 of 1.
    Separable: 0 of 1 comparison.

    """
  expect_report(input, 1, expected)
}

test "one plan covers the missed targets, and not one that's out of reach" with scenarios {
  input = """
    group North Placebo spring 10
    group North Low spring 200
    group North High spring 100
    target 0.25 Low - Placebo
    target 0.25 High - Placebo
    target 0.1 High - Low
    cap * High * 100
    cap * Low * 150
    """
  expected = """
    A study of 3 groups
      sites       North
      treatments  Placebo Low High
      periods     spring
      Effects are taken to add up, with no interaction or carry-over.

    SEPARABLE: Low - Placebo
      These weights on the group averages cancel every site and period exactly:
        line  site   treatment  period  size  weight
           1  North  Placebo    spring    10  -1
           2  North  Low        spring   200  +1
      Every other group has a weight of 0.
      Standard error: about 0.3240 times one patient's standard deviation.
      Target 0.25: missed.

    SEPARABLE: High - Placebo
      These weights on the group averages cancel every site and period exactly:
        line  site   treatment  period  size  weight
           1  North  Placebo    spring    10  -1
           3  North  High       spring   100  +1
      Every other group has a weight of 0.
      Standard error: about 0.3317 times one patient's standard deviation.
      Target 0.25: missed.

    SEPARABLE: High - Low
      These weights on the group averages cancel every site and period exactly:
        line  site   treatment  period  size  weight
           2  North  Low        spring   200  -1
           3  North  High       spring   100  +1
      Every other group has a weight of 0.
      Standard error: about 0.1225 times one patient's standard deviation.
      Target 0.1: out of reach. The best possible is about 0.1225.

    Adding 10 patients would meet every missed target:
      group North Placebo spring 10

    Targets met: 0 of 3.
    Separable: 3 of 3 comparisons.

    """
  expect_report(input, 1, expected)
}

test "three targets that share a control get a report" with scenarios {
  input = """
    group North Low spring 25
    group North Mid spring 20
    group North High spring 20
    group South Low spring 20
    group South Mid spring 20
    group South High spring 20
    group East Placebo spring 25
    target 0.403 Low - Placebo
    target 0.408 Mid - Placebo
    target 0.405 High - Placebo
    """
  expected = """
    A study of 7 groups
      sites       North South East
      treatments  Low Mid High Placebo
      periods     spring
      Effects are taken to add up, with no interaction or carry-over.

    TANGLED: Low - Placebo
      Together these changes would move it by +1, yet no group's average would move:
        treatment  Placebo  -1
        site       East     +1
      Adding 1 group, of any size, would untangle it:
        group North Placebo spring 20
      Target 0.403: missed.

    TANGLED: Mid - Placebo
      Together these changes would move it by +1, yet no group's average would move:
        treatment  Placebo  -1
        site       East     +1
      Adding 1 group, of any size, would untangle it:
        group North Placebo spring 20
      Target 0.408: missed.

    TANGLED: High - Placebo
      Together these changes would move it by +1, yet no group's average would move:
        treatment  Placebo  -1
        site       East     +1
      Adding 1 group, of any size, would untangle it:
        group North Placebo spring 20
      Target 0.405: missed.

    Adding 1 group would untangle the 3 comparisons that have suggestions:
      group North Placebo spring 20

    Adding 8 patients would meet every missed target:
      group North Placebo spring 8

    Targets met: 0 of 3.
    Separable: 0 of 3 comparisons.

    """
  expect_report(input, 1, expected)
}

test "three targets that are just missed get a report, with the lines in either order"
    with scenarios {
  lines: List<Text> = [
    "group North Low spring 20",
    "group North Mid spring 20",
    "group North High spring 20",
    "group South Low spring 15",
    "group South Mid spring 15",
    "group South High spring 20",
    "group East Placebo spring 20",
    "target 0.321 Low - Placebo",
    "target 0.321 Mid - Placebo",
    "target 0.311 High - Placebo",
  ]

  with_tool(() => {
    for input in [lines.join("\n"), lines.reversed().join("\n")] {
      run = run_command("-", input: input)
      expect run.exit_code == 1 and run.stdout.count(": missed.\n") == 3
      expect run.stdout.contains("\nAdding 14 patients would meet every missed target:\n")
    }
  })
}
