// What the command suggests in batches, when a cap leaves no room to round up.
import server/scenarios { run_command }
import ./main { expect_report, with_tool }

test "an untangling group is rounded down if rounding up would pass its cap" with scenarios {
  input = """
    group North Placebo spring 25
    group South Drug spring 25
    compare Drug - Placebo
    cap * * * 29
    batch 10
    """
  expected = """
    A study of 2 groups
      sites       North South
      treatments  Placebo Drug
      periods     spring
      Effects are taken to add up, with no interaction or carry-over.

    TANGLED: Drug - Placebo
      Together these changes would move it by +1, yet no group's average would move:
        treatment  Drug   +1
        site       South  -1
      Adding 1 group, of any size, would untangle it:
        group North Drug spring 20

    Separable: 0 of 1 comparison.

    """
  expect_report(input, 1, expected)
}

test "an untangling list has part of a batch only in the line that needs it" with scenarios {
  input = """
    group North Placebo spring 40
    group South Placebo spring 40
    treatments High Low
    compare High - Low
    forbid South High *
    cap North High * 6
    cap North Low * 4
    batch 10
    """
  expected = """
    A study of 2 groups
      sites       North South
      treatments  Placebo High Low
      periods     spring
      Effects are taken to add up, with no interaction or carry-over.

    TANGLED: High - Low
      No group has the treatment High.
      No group has the treatment Low.
      Adding 2 groups, of any size, would untangle it:
        group North High spring 6  # part of a batch
        group South Low spring 40

    Separable: 0 of 1 comparison.

    """
  expect_report(input, 1, expected)
}

test "the one list has part of a batch only in the line that needs it" with scenarios {
  // Each comparison needs High somewhere, and is offered it at a different site.
  input = """
    group North Placebo spring 40
    group South Low spring 40
    treatments High
    compare High - Placebo
    compare High - Low
    cap * High * 6
    batch 10
    """
  with_tool(() => {
    expect run_command("-", input: input).stdout.contains(
      "have suggestions:\n  group North High spring 6  # part of a batch\n  group North Low spring 40\n\n"
    )
  })
}

test "a plan has part of a batch only in the line that needs it" with scenarios {
  input = """
    group North Placebo spring 40
    group North Low spring 40
    treatments High
    target 0.5 High - Placebo
    target 0.2 Low - Placebo
    cap North High * 5
    cap North Placebo * 47
    batch 10
    """
  expected = """
    A study of 2 groups
      sites       North
      treatments  Placebo Low High
      periods     spring
      Effects are taken to add up, with no interaction or carry-over.

    TANGLED: High - Placebo
      No group has the treatment High.
      Adding 1 group, of any size, would untangle it:
        group North High spring 5  # part of a batch
      Target 0.5: missed.

    SEPARABLE: Low - Placebo
      These weights on the group averages cancel every site and period exactly:
        line  site   treatment  period  size  weight
           1  North  Placebo    spring    40  -1
           2  North  Low        spring    40  +1
      Standard error: about 0.2236 times one patient's standard deviation.
      Target 0.2: missed.

    Adding 35 patients would meet every missed target:
      group North Low spring 30
      group North High spring 5  # part of a batch

    Targets met: 0 of 2.
    Separable: 1 of 2 comparisons.

    """
  expect_report(input, 1, expected)
}

test "a plan that a cap moves, but keeps to the rounded-up total, has no added line"
    with scenarios {
  input = """
    group North Placebo spring 40
    group North Low spring 40
    target 0.2 Low - Placebo
    cap North Placebo * 47
    batch 10
    """
  expected = """
    A study of 2 groups
      sites       North
      treatments  Placebo Low
      periods     spring
      Effects are taken to add up, with no interaction or carry-over.

    SEPARABLE: Low - Placebo
      These weights on the group averages cancel every site and period exactly:
        line  site   treatment  period  size  weight
           1  North  Placebo    spring    40  -1
           2  North  Low        spring    40  +1
      Standard error: about 0.2236 times one patient's standard deviation.
      Target 0.2: missed.

    Adding 30 patients would meet every missed target:
      group North Low spring 30

    Targets met: 0 of 1.
    Separable: 1 of 1 comparison.

    """
  expect_report(input, 1, expected)
}

test "spare sites and periods don't make a plan pass the rounded-up total" with scenarios {
  input = """
    group North Placebo 1 55
    group North Low 1 13
    group North High 1 22
    target 0.25 Low - Placebo
    target 0.243 High - Placebo
    cap * High * 40
    batch 20
    periods 2 3 4 5 6 7 8 9 10 11 12
    sites S2 S3 S4 S5 S6 S7 S8 S9 S10 S11 S12 S13 S14 S15 S16 S17 S18 S19 S20
    sites S21 S22 S23 S24 S25 S26 S27 S28 S29 S30
    """
  expected = """
    A study of 3 groups
      sites       North S2 S3 S4 S5 S6 S7 S8 S9 S10 S11 S12 S13 S14 S15 S16 S17 S18 S19 S20 S21 S22 S23 S24 S25 S26 S27 S28 S29 S30
      treatments  Placebo Low High
      periods     1 2 3 4 5 6 7 8 9 10 11 12
      Effects are taken to add up, with no interaction or carry-over.

    SEPARABLE: Low - Placebo
      These weights on the group averages cancel every site and period exactly:
        line  site   treatment  period  size  weight
           1  North  Placebo    1         55  -1
           2  North  Low        1         13  +1
      Every other group has a weight of 0.
      Standard error: about 0.3084 times one patient's standard deviation.
      Target 0.25: missed.

    SEPARABLE: High - Placebo
      These weights on the group averages cancel every site and period exactly:
        line  site   treatment  period  size  weight
           1  North  Placebo    1         55  -1
           3  North  High       1         22  +1
      Every other group has a weight of 0.
      Standard error: about 0.2523 times one patient's standard deviation.
      Target 0.243: missed.

    Adding 40 patients would meet every missed target:
      group North Placebo 1 20
      group North Low 1 20

    Targets met: 0 of 2.
    Separable: 2 of 2 comparisons.

    """
  expect_report(input, 1, expected)
}

test "a plan that passes the rounded-up total says so" with scenarios {
  input = """
    group North Placebo spring 25
    group North Low spring 25
    target 0.2001 Low - Placebo
    cap North Placebo * 44
    batch 20
    """
  expected = """
    A study of 2 groups
      sites       North
      treatments  Placebo Low
      periods     spring
      Effects are taken to add up, with no interaction or carry-over.

    SEPARABLE: Low - Placebo
      These weights on the group averages cancel every site and period exactly:
        line  site   treatment  period  size  weight
           1  North  Placebo    spring    25  -1
           2  North  Low        spring    25  +1
      Standard error: about 0.2828 times one patient's standard deviation.
      Target 0.2001: missed.

    Adding 24,980 patients would meet every missed target:
      group North Low spring 24980
    Without batches, 52 patients would do. A cap leaves no room to round that plan up.

    Targets met: 0 of 1.
    Separable: 1 of 1 comparison.

    """
  expect_report(input, 1, expected)
}

test "the line about the plan without batches counts 1 patient" with scenarios {
  input = """
    group North Placebo spring 10
    group North Low spring 100
    target 0.322 Low - Placebo
    cap North Placebo * 11
    batch 10
    """
  expected = """
    A study of 2 groups
      sites       North
      treatments  Placebo Low
      periods     spring
      Effects are taken to add up, with no interaction or carry-over.

    SEPARABLE: Low - Placebo
      These weights on the group averages cancel every site and period exactly:
        line  site   treatment  period  size  weight
           1  North  Placebo    spring    10  -1
           2  North  Low        spring   100  +1
      Standard error: about 0.3317 times one patient's standard deviation.
      Target 0.322: missed.

    Adding 180 patients would meet every missed target:
      group North Low spring 180
    Without batches, 1 patient would do. A cap leaves no room to round that plan up.

    Targets met: 0 of 1.
    Separable: 1 of 1 comparison.

    """
  expect_report(input, 1, expected)
}
