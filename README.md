# Can This Study Tell

`cantell` is for the statistician of a trial that hasn't opened yet. You list the planned groups by
site, treatment, period and size, and the comparisons that you want to make. It needs no patient data.

A comparison is *separable* if some weights on the group averages cancel every difference between sites
and periods, and `cantell` then prints those weights. Otherwise it's *tangled*, and `cantell` shows which
effects are in the way and which extra groups would untangle it. If you give a comparison a target for
its standard error, `cantell` also works out where to add patients to meet it, which is called *the plan*.

It takes a group's expected average to be its site's effect plus its period's plus its treatment's.
It doesn't model interactions or carry-over, and it isn't a power calculation.

## Checking a study

Build the command in this folder, and give it a study file:

    stet build -o tmp/cantell
    tmp/cantell examples/doses.txt

That file has five groups and two comparisons:

    #     site         treatment  period  size
    group North        Placebo    spring  40
    group North        Low        autumn  40
    group South        Low        spring  30
    group South        Placebo    autumn  30
    group "St Mary's"  High       autumn  25

    compare Low - Placebo
    compare High - Placebo

    forbid North High *  # North can't give the high dose in any period.

The command prints this report:

    A study of 5 groups
      sites       North South "St Mary's"
      treatments  Placebo Low High
      periods     spring autumn
      Effects are taken to add up, with no interaction or carry-over.

    SEPARABLE: Low - Placebo
      These weights on the group averages cancel every site and period exactly:
        line  site   treatment  period  size  weight
           2  North  Placebo    spring    40  -0.5
           3  North  Low        autumn    40  +0.5
           4  South  Low        spring    30  +0.5
           5  South  Placebo    autumn    30  -0.5
      Every other group has a weight of 0.
      Standard error: about 0.1708 times one patient's standard deviation.

    TANGLED: High - Placebo
      Together these changes would move it by +1, yet no group's average would move:
        treatment  High         +1
        site       "St Mary's"  -1
      Adding 1 group, of any size, would untangle it:
        group South High spring 30

    Separable: 1 of 2 comparisons.

Only St Mary's gives the high dose, so a better dose would look just like a better site. Paste the
suggested line into the file, or forbid it to see another.

Add `--table` to see the design's table of effects too. In place of a file, `-` reads standard input.

The command exits with 0 if every comparison can be separated and every target is met, 1 if not, 2 for a
mistake in the input, and 3 if the report couldn't be written. Any other code, such as 101 for a failed
check or 102 for running out of memory, means that there's no verdict.

## The study file

A *combination* is one site, one treatment and one period, and each site, treatment or period is called
a *level*. A `forbid` line is also called a *ban*.

| Line | Meaning |
|-|-|
| `group SITE TREATMENT PERIOD SIZE` | A planned group, of at least 1 patient. |
| `compare 1/2 Low + 1/2 High - Placebo` | A comparison. Signs need spaces around them. Coefficients are whole numbers, decimals or fractions, and have to add up to 0. |
| `target 0.2 High - Placebo` | A comparison whose standard error must also be at most 0.2 times one patient's standard deviation. The number is a whole number, decimal or fraction above 0. |
| `forbid SITE TREATMENT PERIOD` | A combination never to suggest. `*` stands for any. |
| `cap SITE TREATMENT PERIOD SIZE` | No suggestion takes a matching combination above SIZE patients, counting those planned. `*` stands for any. Each combination is counted alone, and the smallest matching cap applies. |
| `batch 10` | Suggestions add patients in whole batches of this size. A file may have one such line. |
| `sites East West` | Spare sites, which have no group yet but may be suggested. `treatments` and `periods` do the same. |

Lines can come in any order, and a `#` at the start of a word begins a comment. Put a name that has
spaces in straight double quotes. A spare's name needs them too if it has a comma, a semicolon, a `#`
or curly double quotes, or begins with a single quote.
A name in `compare`, `target`, `forbid` or `cap` has to appear in a group or as a spare, so a
misspelling in one of those lines is caught.

## Three traps

- **A misspelled site gets around a ban or a cap.** Any name in a `group` line, or in a line of spares
  such as `sites East West`, counts as a real one. If you type Nroth there, `forbid North High *` doesn't
  cover it, and you may be told to give High at Nroth. Read the list of names at the top of the report.
- **Pasting in two suggestions can pass a cap, with no note.** The groups that untangle a comparison
  and the plan that meets the targets are alternatives, and each only keeps to the caps by itself. Under
  a cap of 40, a report may suggest 40 patients to untangle a comparison and 27 in the same place to meet
  its target. Pasting in both makes 67. Paste in one list, and then run the check again.
- **A target that's out of reach can look reachable.** The report may say "Target 0.2: out of reach. The
  best possible is about 0.2000." The verdict is exact, but the number is rounded, and here it's really
  a little above 0.2.

## Reading the report

- The **weights** are exact as printed. Their variance is within 0.1% of the least possible. That, and
  the standard error, assume independent patients who all vary alike. Sizes never change what's
  separable.
- The **untangling groups** for a comparison are the fewest that would do, unless a cap leaves one of them
  no room for a batch, or the report says that a shorter list may exist. With several tangled comparisons
  there's also one list for them all, which has no needless group but may not be the shortest.

## Targets and the plan

The study in examples/targets.txt asks for a standard error of at most 0.2:

    group North Placebo spring 40
    group North Low     spring 40
    target 0.2 Low - Placebo
    cap North * * 50

Its report ends like this:

      Standard error: about 0.2236 times one patient's standard deviation.
      Target 0.2: missed.

    Adding 20 patients would meet every missed target:
      group North Placebo spring 10
      group North Low spring 10

    Targets met: 0 of 1.
    Separable: 1 of 1 comparison.

- A target is **met** if the least possible standard error is at most the target, decided exactly. The
  weights are then printed with enough digits to meet it too.
- Otherwise it's **missed** if filling every allowed combination to its cap would meet it. That counts
  spare levels, and a combination with no cap is capped at 100,000.
- If not even that would, it's **out of reach**, and the best possible is the standard error after that
  filling, unless the comparison would still be tangled.

There's one plan for all the missed targets, and it doesn't count on any untangling groups. Three rules
keep it small:

1. No patient could be left out of it.
2. Its total is at most 10% above the fewest possible, plus one for each line. In the rare case that this
   can't be confirmed, the report says that a much smaller plan may exist.
3. If one group would do with no more patients, the plan is the smallest such group, and on a tie the
   first in the report's order of names.

## A stepped wedge

In a stepped wedge, every site starts on usual care, and they change to the new treatment one after
another. This one is in examples/wedge.txt:

    # East changes to the new treatment in period 2, and West in period 3.
    group East Usual 1 20
    group East New   2 10
    group East New   3 20
    group West Usual 1 20
    group West Usual 2 20
    group West New   3 20

    target 0.4 New - Usual

    # In each period, a site can only give the treatment that the schedule has for it.
    forbid East New   1
    forbid East Usual 2
    forbid East Usual 3
    forbid West New   1
    forbid West New   2
    forbid West Usual 3

Its target is missed, and the plan adds to a group that's already on the schedule:

    Adding 7 patients would meet every missed target:
      group East New 2 7

The study needs its `forbid` lines because `cantell` knows nothing about schedules. To it, periods have no
order, and a site can give any treatment in any period unless that's forbidden. Without those lines, the
plan is `group East Usual 3 2`. That takes fewer patients, but it puts East back on usual care in period 3.

## Batches

If patients can only be added so many at a time, say so in a `batch` line:

    group North Placebo spring 40
    group North Low     spring 45
    target 0.2 Low - Placebo
    batch 20

This study gets a plan of one batch:

    Adding 20 patients would meet every missed target:
      group North Placebo spring 20

Without the `batch` line, the plan adds a few patients to both groups, and rounding up each of those lines
to whole batches would take 40. That number is called the *rounded-up total*.

Only what's added is counted in batches. Planned groups may have any size, and the batch size never
changes a verdict, a weight, a standard error or the exit code. `batch 1` changes nothing.

An untangling group's size is rounded up to whole batches. The three rules that keep the plan small become
these:

1. No whole batch could be left out of it.
2. Its total is at most the rounded-up total, unless a cap is in the way.
3. If one group of whole batches would do with no more patients, the plan is the smallest such group, and
   on a tie the first.

**A cap outranks a batch.** Where rounding up would pass a cap:

- An untangling group is rounded down. If not even one batch fits, groups that have room for one are
  suggested instead, even if it takes more of them. If none could take its place, it has the size that
  it would have without batches.
- The plan adds whole batches elsewhere, which can take more patients than rounding up would have, and
  sometimes far more.

In the plan and in every untangling list, a line has part of a batch only if no whole batches within the
caps and bans could take its place, with the list's other such lines kept. It says so in a comment, and can
still be pasted in:

    group North High spring 5  # part of a batch

That holds whatever it costs, so doing without a part can add many patients. A plan that passes the
rounded-up total is followed by a line such as this, which is the cue to look at the caps:

    Without batches, 52 patients would do. A cap leaves no room to round that plan up.

A plan only passes that total if no whole batches within the caps and bans could keep to it, or if the search
for them reaches its limit. Then the report adds "Each of those is needed, but a much smaller plan may exist."

## Times and limits

There's no limit on a study's size. These are the times that we've measured:

| Job | Study | Time |
|-|-|-|
| Checking comparisons | 100 sites and 12 periods | a twentieth of a second |
| | 500 sites and 50 periods | about 4 seconds |
| | 400 sites, 100 periods and 100 treatments | over a minute |
| Untangling, when it has to look at every combination | 6 million combinations | about 8 seconds, with 500 MB |
| | 30 million combinations | can be over 40 seconds, with 5 GB |
| Making a plan | 50 sites, 12 periods, 4 treatments and 3 targets | about a second, and 4 for the slowest of over a thousand |
| | 30 sites, 6 periods and up to 11 targets that are all just missed | 1 to 3 seconds |
| | 100 sites and 24 periods | can be 6 seconds |
| | 200 sites and 24 periods | about a minute |

A tangled comparison can take a look at every combination, above all if no single group would untangle it.
A target that isn't met always does. Planning in batches takes about a tenth longer than planning without
them, and a few times as long where caps get in the way.

Three searches have a limit on their work. One that reaches it gives its best answer so far, and the report
says that a shorter list or a much smaller plan may exist.

- The search for the fewest untangling groups stops after about a second for each comparison. That only
  affects lists of three or more.
- The search that confirms a plan's 10% stops after 8,000 units of work, which usually takes a few seconds.
  It splits the possible plans into branches, and each branch costs a unit for each combination that the
  study has room in.
- The search for whole batches within the rounded-up total first takes a brief look in the same way, for
  2,000 units. It then looks at just the plans within that total, for 16,000 units. There each branch
  costs a unit for each combination that it leaves open, and one for each level of the study. That allows
  about 500 branches with 20 combinations and 10 levels, and 7 with 2,400 combinations. Sites or periods
  that have the same groups, caps and bans are only tried as far as the total could use them, so spare
  ones add little. Reaching the limit takes 1 to 10 seconds. Of the studies with tight caps that were
  tried, about 1 in 2,000 reached it with up to 3 targets, and 1 in 100 with 3 to 11.

## What's proved, and what's only tested

The proofs say that an answer is right if there is one. **It isn't proved that every study gets a
report.** That's only tested.

**Checked on every run.** Elimination or a search only proposes an answer. A separate check in exact
arithmetic has to accept it, or the program stops with no report. It's proved that no answer skips its
check, and that for an answer that passes:

- An approved comparison's weights add up to 0 in every site and period. Whatever the true effects
  are, the weighted averages then estimate exactly that comparison.
- No weights at all could separate a comparison that's called tangled.
- No suggested group matches a `forbid` line, and with the suggested groups there are weights that
  cancel.
- There's one list for several comparisons exactly when two or more have suggestions. It's for just
  those, it has no forbidden group, and with it each of them has weights that cancel.
- When it says that no allowed groups would help, no list of them would, however long.
- Two accepted files that differ only in what they call their sites, treatments and periods, and in
  the order of their lines or of a comparison's terms, agree on whether it's separable. Sizes, spare
  levels, bans, caps, the batch size and other comparisons don't change that either.
- A target is called met exactly when some weights would meet it, and the weights given for it do.
- It's called out of reach only if no groups within the caps and bans would meet it, with any weights.
  A combination with no cap counts as capped at 100,000.
- There's a plan exactly when a target is missed. It breaks no cap or ban, and once its groups are added,
  each missed target is called met.
- Each of the plan's groups is whole batches, unless its combination has no room to finish the last one.
- A target's verdict doesn't depend on the batch size, or on the order of the levels, groups, bans and
  caps. This proof starts from a study that's already been read, so renaming or reordering in the file
  itself is only tested.

These proofs are about the answers before they're put into words. They only cover added groups at the
sites, treatments and periods that the file names.

**Proved of reading a file that's accepted.**

- No line that has words is skipped. Each `group`, `forbid` and `cap` line becomes one group, ban or cap,
  and each `compare` or `target` line one comparison, in order, and there are no others.
- Each group, ban and cap keeps the names that were written, each group and cap its size, each group its
  line number, and each target its number. The study's names are just those in its groups and spare
  lines, and no name is taken for two levels.
- There's at most one `batch` line. The batch size is the one that it gives, or 1 if there's none.
- Each treatment's coefficient is exactly the sum of those that are written beside its name, and no
  word of a comparison is passed over.

These proofs start from a line's words and a number's value. Splitting a line into words, with its
quotes and comment, and reading a number such as 0.25 or 1/3, are only tested. So are which files are
accepted, and the messages for those that aren't. The proofs compare names exactly as they're typed,
so refusing two spellings of one name is only tested.

**Proved of the report and the exit code.**

- A study that's accepted is the one that's reviewed, and its report is all that's printed.
- The report has a heading with each comparison's verdict, and its last line counts the separable
  comparisons and all of them.
- It has a line with each target's number and verdict, and the line above the last counts the targets
  that are met and all of them.
- A suggested group's line is written with the comment "part of a batch" exactly when its size isn't whole
  batches. Putting those lines into the report is only tested.
- If the plan's total is above the rounded-up total of the plan without batches, the report has the line
  that says a cap leaves no room. The number in it, its place, that it's left out otherwise, and that the
  plan without batches is the one that a file with no `batch` line gets, are only tested.
- With a report, the exit code is 0 if every comparison is separable and every target is met, 1 if not,
  and 3 if the write failed. It's 2 for a file that can't be read or accepted. The code for a wrong
  command line is only tested.

**Proved of an untangling group's size.** Given the median size, the batch size and a cap, the size that's
worked out is within the cap. It's the median rounded up to whole batches if that fits, and otherwise as
many batches as do. If none does, it's the smaller of the median and the cap. Finding the median and
the cap, and printing the size, are only tested.

**Only tested.**

- The rest of the report's text is only tested. That includes the weights, tangles and groups as they're
  printed, and the comparison that a heading quotes.
- For comparisons, it's only tested that the weights are precise, that the standard error is right, that
  suggestions are the fewest, and that the one list has no needless group.
- For targets, it's only tested that a verdict is in the right section, that the best possible standard
  error is right, and that the plan is printed as it was found. So are the three rules that keep the plan
  small, with or without batches.
- For batches, it's only tested that they change no weight or standard error, that `batch 1` changes
  nothing, that each part of a batch is needed, and that a plan only passes the rounded-up total where it
  has to.

The tests generate studies with up to four comparisons, fractions for coefficients, and bans, and then
read the report back. They compare its verdicts with a textbook rank test and its variances with a
textbook formula, add up its weights, apply its tangles to the groups, and paste in its suggestions.
With targets and caps, they hold each verdict against that formula, paste in the plan, take out each
line's last patient, and try every single group. Where four combinations have room, they also look for a
much smaller plan. With batches, they take out each line's last batch, try every single group, and
compare the report and the plan's total with those that have no `batch` line. Under tight caps, they
try whole batches in place of each part of one, and every plan of whole batches within the rounded-up total.
These studies have four levels of each kind and about a dozen groups at most. Others have up to 11 targets
that are nearly alike, in shuffled lines, and have to get a plan. Larger ones, with up to 4,800 groups, are
only tried as fixed examples.
