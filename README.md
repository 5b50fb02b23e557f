# Can This Study Tell

`cantell` checks a planned study before it opens. For each comparison that you want to make, it
either prints weights on the group averages that cancel every site and period, or shows which effects
are tangled and which extra groups would untangle them. It needs no patient data.

It takes a group's expected average to be its site's effect plus its period's plus its treatment's.
It doesn't model interactions or carry-over, and it isn't a power calculation.

    stet build -o tmp/cantell
    tmp/cantell examples/doses.txt
    tmp/cantell --table examples/doses.txt    # with the design's table of effects

It exits with 0 if every comparison can be separated, 1 if one can't, 2 for a mistake in the input,
and 3 if the report couldn't be written. In place of a file, `-` reads standard input.

## An example

    #     site         treatment  period  size
    group North        Placebo    spring  40
    group North        Low        autumn  40
    group South        Low        spring  30
    group South        Placebo    autumn  30
    group "St Mary's"  High       autumn  25

    compare Low - Placebo
    compare High - Placebo

    forbid North High *  # North can't give the high dose in any period.

gives

    A study of 5 groups
      sites       North South "St Mary's"
      treatments  Placebo Low High
      periods     spring autumn
      Effects are taken to add up, with no interaction or carry-over.

    SEPARABLE: Low - Placebo
      These weights on the group averages cancel every site and period exactly:
        line  site   treatment  period  size  weight
           2  North  Placebo    spring    40  -0.5
           3  North  Low        autumn    40  +0.5
           4  South  Low        spring    30  +0.5
           5  South  Placebo    autumn    30  -0.5
      Every other group has a weight of 0.
      Standard error: about 0.1708 times one patient's standard deviation.

    TANGLED: High - Placebo
      Together these changes would move it by +1, yet no group's average would move:
        treatment  High         +1
        site       "St Mary's"  -1
      Adding 1 group, of any size, would untangle it:
        group South High spring 30

    Separable: 1 of 2 comparisons.

Only St Mary's gives the high dose, so a better dose would look just like a better site. Paste the
suggested line into the file, or forbid it to see another.

## The study file

| Line | Meaning |
|-|-|
| `group SITE TREATMENT PERIOD SIZE` | A planned group, of at least 1 patient. |
| `compare 1/2 Low + 1/2 High - Placebo` | A comparison. Signs need spaces around them. Coefficients are whole numbers, decimals or fractions, and have to add up to 0. |
| `forbid SITE TREATMENT PERIOD` | A combination never to suggest. `*` stands for any. |
| `sites East West` | Spare sites, which have no group yet but may be suggested. `treatments` and `periods` do the same. |

Lines can come in any order, and `#` begins a comment. Put a name that has spaces in double quotes.
A name in `compare` or `forbid` has to appear in a group or as a spare, so a misspelling is caught.

## Reading the report

- **Weights** are exact as printed. Their variance is within 0.1% of the least possible. That, and
  the standard error, assume independent patients who all vary alike. Sizes never change a verdict.
- **Suggestions** for a comparison are the fewest groups that would do. If the search for a list of
  three or more runs long, it stops and says that a shorter list may exist. With several tangled
  comparisons there's also one list for them all, which has no needless group but may not be the shortest.

A study of 100 sites and 12 periods takes a twentieth of a second, and one of 500 sites and 50 periods
about 4 seconds. One with 400 sites, 100 periods and 100 treatments takes over a minute.

## How sure it is

**Checked on every run.** Elimination only proposes an answer. A separate check in exact arithmetic
has to accept it, or the program stops with no report. It's proved that no answer skips its check, and
that for an answer that passes:

- An approved comparison's weights add up to 0 in every site and period. Whatever the true effects
  are, the weighted averages then estimate exactly that comparison.
- No weights at all could separate a comparison that's called tangled.
- No suggested group has a forbidden combination, and with the suggested groups there are weights
  that cancel.
- When it says that no allowed groups would help, there's a tangle that no planned or allowed group
  would show.
- Two studies that differ only in how their sites, treatments and periods are numbered, and in the
  order of their groups, get the same verdict.

**Only tested.** Reading the file (including numbering its names), printing the report, that the checks
never stop the program, that the weights are precise, the standard error, and that suggestions are the
fewest. The tests compare generated studies with a textbook rank test, rename and shuffle them, and add
up the weights as they're printed.
