// What the command suggests in batches, when the caps leave room to round up.
import server/scenarios
import ./main { expect_report }

test "planned groups aren't rounded to batches" with scenarios {
  input = """
    group North Placebo spring 53
    group North Low spring 48
    target 0.2 Low - Placebo
    batch 100
    """
  expected = """
    A study of 2 groups
      sites       North
      treatments  Placebo Low
      periods     spring
      Effects are taken to add up, with no interaction or carry-over.

    SEPARABLE: Low - Placebo
      These weights on the group averages cancel every site and period exactly:
        line  site   treatment  period  size  weight
           1  North  Placebo    spring    53  -1
           2  North  Low        spring    48  +1
      Standard error: about 0.1993 times one patient's standard deviation.
      Target 0.2: met.

    Targets met: 1 of 1.
    Separable: 1 of 1 comparison.

    """
  expect_report(input, 0, expected)
}

test "untangling groups are rounded up to whole batches, in every list" with scenarios {
  input = """
    group North Placebo spring 25
    group South Low spring 25
    group East High spring 25
    batch 10
    compare Low - Placebo
    compare High - Placebo
    forbid North * *
    forbid South High *
    forbid East Low *
    """
  expected = """
    A study of 3 groups
      sites       North South East
      treatments  Placebo Low High
      periods     spring
      Effects are taken to add up, with no interaction or carry-over.
      Note: the planned group on line 1 has a forbidden combination.

    TANGLED: Low - Placebo
      Together these changes would move it by +1, yet no group's average would move:
        treatment  Low    +1
        site       South  -1
      Adding 1 group, of any size, would untangle it:
        group South Placebo spring 30

    TANGLED: High - Placebo
      Together these changes would move it by +1, yet no group's average would move:
        treatment  High  +1
        site       East  -1
      Adding 1 group, of any size, would untangle it:
        group East Placebo spring 30

    Adding 2 groups would untangle the 2 comparisons that have suggestions:
      group South Placebo spring 30
      group East Placebo spring 30

    Separable: 0 of 2 comparisons.

    """
  expect_report(input, 1, expected)
}

test "each line of the plan adds whole batches" with scenarios {
  input = """
    group North Placebo spring 12
    group North Low spring 14
    target 0.26 Low - Placebo
    batch 25
    """
  expected = """
    A study of 2 groups
      sites       North
      treatments  Placebo Low
      periods     spring
      Effects are taken to add up, with no interaction or carry-over.

    SEPARABLE: Low - Placebo
      These weights on the group averages cancel every site and period exactly:
        line  site   treatment  period  size  weight
           1  North  Placebo    spring    12  -1
           2  North  Low        spring    14  +1
      Standard error: about 0.3934 times one patient's standard deviation.
      Target 0.26: missed.

    Adding 50 patients would meet every missed target:
      group North Placebo spring 25
      group North Low spring 25

    Targets met: 0 of 1.
    Separable: 1 of 1 comparison.

    """
  expect_report(input, 1, expected)
}

test "a batch in one group can make another group needless" with scenarios {
  input = """
    batch 20
    group North Placebo spring 40
    group North Low spring 45
    target 0.2 Low - Placebo
    """
  expected = """
    A study of 2 groups
      sites       North
      treatments  Placebo Low
      periods     spring
      Effects are taken to add up, with no interaction or carry-over.

    SEPARABLE: Low - Placebo
      These weights on the group averages cancel every site and period exactly:
        line  site   treatment  period  size  weight
           2  North  Placebo    spring    40  -1
           3  North  Low        spring    45  +1
      Standard error: about 0.2173 times one patient's standard deviation.
      Target 0.2: missed.

    Adding 20 patients would meet every missed target:
      group North Placebo spring 20

    Targets met: 0 of 1.
    Separable: 1 of 1 comparison.

    """
  expect_report(input, 1, expected)
}

test "of the single batches that would do, the plan is the first" with scenarios {
  input = """
    group North Placebo spring 55
    group North Low spring 45
    target 0.2 Low - Placebo
    batch 10
    """
  expected = """
    A study of 2 groups
      sites       North
      treatments  Placebo Low
      periods     spring
      Effects are taken to add up, with no interaction or carry-over.

    SEPARABLE: Low - Placebo
      These weights on the group averages cancel every site and period exactly:
        line  site   treatment  period  size  weight
           1  North  Placebo    spring    55  -1
           2  North  Low        spring    45  +1
      Standard error: about 0.2010 times one patient's standard deviation.
      Target 0.2: missed.

    Adding 10 patients would meet every missed target:
      group North Placebo spring 10

    Targets met: 0 of 1.
    Separable: 1 of 1 comparison.

    """
  expect_report(input, 1, expected)
}

test "a tangled target gets both of its suggestions in whole batches" with scenarios {
  input = """
    group North Placebo spring 40
    group South High spring 40
    target 0.3 High - Placebo
    forbid North High *
    batch 8
    """
  expected = """
    A study of 2 groups
      sites       North South
      treatments  Placebo High
      periods     spring
      Effects are taken to add up, with no interaction or carry-over.

    TANGLED: High - Placebo
      Together these changes would move it by +1, yet no group's average would move:
        treatment  High   +1
        site       South  -1
      Adding 1 group, of any size, would untangle it:
        group South Placebo spring 40
      Target 0.3: missed.

    Adding 16 patients would meet every missed target:
      group South Placebo spring 16

    Targets met: 0 of 1.
    Separable: 0 of 1 comparison.

    """
  expect_report(input, 1, expected)
}

test "three targets that are just missed get a plan in batches" with scenarios {
  input = """
    group North Low     spring 20
    group North Mid     spring 20
    group North High    spring 20
    group South Low     spring 15
    group South Mid     spring 15
    group South High    spring 20
    group East  Placebo spring 20
    target 0.321 Low - Placebo
    target 0.321 Mid - Placebo
    target 0.311 High - Placebo
    batch 10
    """
  expected = """
    A study of 7 groups
      sites       North South East
      treatments  Low Mid High Placebo
      periods     spring
      Effects are taken to add up, with no interaction or carry-over.

    TANGLED: Low - Placebo
      Together these changes would move it by +1, yet no group's average would move:
        treatment  Placebo  -1
        site       East     +1
      Adding 1 group, of any size, would untangle it:
        group North Placebo spring 20
      Target 0.321: missed.

    TANGLED: Mid - Placebo
      Together these changes would move it by +1, yet no group's average would move:
        treatment  Placebo  -1
        site       East     +1
      Adding 1 group, of any size, would untangle it:
        group North Placebo spring 20
      Target 0.321: missed.

    TANGLED: High - Placebo
      Together these changes would move it by +1, yet no group's average would move:
        treatment  Placebo  -1
        site       East     +1
      Adding 1 group, of any size, would untangle it:
        group North Placebo spring 20
      Target 0.311: missed.

    Adding 1 group would untangle the 3 comparisons that have suggestions:
      group North Placebo spring 20

    Adding 20 patients would meet every missed target:
      group North Placebo spring 20

    Targets met: 0 of 3.
    Separable: 0 of 3 comparisons.

    """
  expect_report(input, 1, expected)
}
