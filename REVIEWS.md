# Reviews

## 2027-01-07, at 58c82d4

**Tried.** About 19,000 small random studies with targets, caps and bans, with and without batches,
against a separate exact model: verdicts, pasting in, spare batches, single groups and the bound on the
total. About 20,000 more for the printed weights, the fewest groups and the one list. About 1,000 of 50
sites, 12 periods and 4 treatments, of which the slowest took 3 seconds. Some thousands with up to 12
treatments and 45 targets, and about 49,000 tiny ones with targets that are just missed. By hand: odd
sizes, numbers and names, sizes near 2^63, a BOM, CR LF, a file given twice, cut short or behind a link,
a full disk, and the report as input. The 10% rule wasn't checked independently.

### Bug 1: an ordinary study with several missed targets panics, and gets no report

    group North Low     spring 20
    group North Mid     spring 20
    group North High    spring 20
    group South Low     spring 15
    group South Mid     spring 15
    group South High    spring 20
    group East  Placebo spring 20
    target 0.321 Low - Placebo
    target 0.321 Mid - Placebo
    target 0.311 High - Placebo

**Right answer:** a report with three tangled comparisons, three missed targets and a plan, and exit
code 1. There's a plan whenever a target is missed. With its lines reversed, this same file gets one of
14 patients, 7 on Placebo at each of North and South.

**What it did:** printed nothing on standard output and exited with 101, with or without `batch 10`:

    stopped: Panic at src/relaxation.stet:43 "the descent converges"

So the order of the lines decides whether there's any verdict, against rules 5 and 10.

Separable studies do it too, and larger ones work for minutes first. Two with 30 sites, 6 periods, 10
treatments and 9 targets ran for 140 and 146 seconds, and then gave the same panic. To make more, fill a
tenth to a third of the combinations at random, and give each treatment a target against the first, 0.5%
to 5% below its present standard error. With 6 to 12 treatments, roughly one such study in a hundred
stalled. Six of those, with 10 or 12 sites, were left to finish, and all exited with 101 after 23 to 49
seconds.

### Bug 2: an untangling group has part of a batch, though another with room would do

    group North Placebo spring 40
    group South Placebo spring 40
    treatments Low High
    compare High - Low
    cap * High * 6
    cap North Low * 4
    batch 10

**Right answer:** `group South Low spring 40` and a High group of 6, which untangle it when they're
pasted in. No batch of High fits anywhere, but South has room for Low. The ticket wants whole batches,
and README.md and NOTES.md say that a group with no room for one gives way to groups that have room.

**What it did:** suggested `group North Low spring 4` and `group North High spring 6`. The 4 can't be
carried out, and nothing says so. Without the cap on High, it does suggest `group South Low spring 40`.

### For the owner to decide

README.md or NOTES.md names each of these, but they could hurt a user.

1. **A batch and a cap can make a plan hundreds of times larger, with no warning.** Take North Placebo 25
   and North Low 25 in spring, `target 0.2001 Low - Placebo` and `cap North Placebo * 44`. The plan is 52
   patients, 19 of them on Placebo. With `batch 20` it's 24,980, all on Low. The report doesn't say that
   the cap is one patient short of a batch.
2. **A plan can have part of a batch, with no warning, even in a line that isn't needed.** Take North
   Placebo 40 and North Low 40 in spring, `treatments High`, `target 0.5 High - Placebo`,
   `target 0.2 Low - Placebo`, `cap North High * 6`, `cap North Placebo * 47` and `batch 10`. The plan is
   Placebo 7, Low 20 and High 5. Only High has to be part of a batch: Low 30 and High 5 meet both targets.
3. **A misspelled site gets around a ban.** With a group at Nroth and `forbid North High *`, it suggested
   `group Nroth High spring 40`. Stray words in a spare line make levels too: `sites East // spare` makes
   three sites. Only the list of names at the top shows either mistake.

## 2027-01-07, second review, at 725aa95

The code is the same as above, so bugs 1 and 2 are still open. This review looked where that one didn't.

**Tried.**

- The 10% rule, on about 37,000 studies of up to 12 sites. A separate search often saved patients, but
  never enough to break the rule.
- About 85,000 small studies with up to three targets, against an exact model: targets a hair from the
  best possible or from the present error, very loose ones, heavy bans, and sizes and caps up to 10^18
  or more. Each plan met its targets, kept to the caps and had no spare batch. None panicked.
- The bound on a batched plan's total, on about 17,000 studies of 3 to 50 sites with tight caps, and on
  small ones with many spare levels. That found bug 3.
- 8,000 with awkward names, such as `*`, `1/2`, `#1` and ones in other scripts. I read back `--table`,
  the tangles, the standard error and the best possible, and pasted in the suggestions. All were right.
- Times. About 500 stepped wedge, cluster, crossover and other studies of 50 sites, 12 periods and 4
  treatments each took under 8 seconds. A plan for 1,000 sites in one period took 9, and one for 100
  sites that start in different weeks took 27. All 66 pairs of 12 treatments under heavy bans took up to 30.

### Bug 3: with more spare sites, a batched plan takes twice the patients that it may

    group North Placebo 1 55
    group North Low     1 15
    group North High    1 25
    target 0.261 Low - Placebo
    target 0.232 High - Placebo
    cap * High * 40
    batch 20
    periods 2 3 4 5 6 7 8 9 10 11 12
    sites S2 S3 S4 S5 S6 S7 S8 S9 S10 S11 S12 S13 S14 S15 S16 S17 S18 S19 S20
    sites S21 S22 S23 S24 S25 S26 S27 S28 S29 S30

**Right answer:** a plan of at most 40 patients. Without the `batch` line the plan is Low 6 and High 4,
which round up to 40, and the ticket allows no more than that. The cap doesn't force more:
`group North Placebo 1 20` and `group North Low 1 20` meet both targets when they're pasted in. With no
spare levels, that's the plan that the program gives. Without just the last line, it gives another of 40.

**What it did:** planned 80 patients, using a new site and a new period, with no line to say that a
smaller plan may exist:

    Adding 80 patients would meet every missed target:
      group North Low 1 20
      group North High 9 20
      group S2 Placebo 9 20
      group S2 High 1 20

README.md and NOTES.md do say that the search for a plan within the total is brief, so the owner may
choose to accept this. I count it because the ticket's rule and the cap could both have been kept, and
the study is well under the size that plans were asked for. It's rare, and I only saw it where a cap
stops a line from being rounded up. It came up in 29 of about 29,000 small studies that were given 30
sites and 12 periods, and in 1 of about 1,900 with 25 to 50 sites and many groups (270 patients, where
260 would do).

### For the owner to decide

These follow on from the three above. README.md or NOTES.md names each.

4. **Pasting in all of a report's suggestions can pass a cap, and nothing says so.** Take North Placebo 40
   and North Low 40 in spring, `treatments High`, `target 0.25 High - Placebo` and `cap * High * 40`. The
   report suggests `group North High spring 40` to untangle it, and `group North High spring 27` as the
   plan. It doesn't say that they're alternatives. With both pasted in, High has 67 patients against a cap
   of 40, and the check exits with 0 and has no note, as it would have for a ban.
5. **Rounding can make a verdict look wrong.** Take North Placebo 25 and North Low 25 in spring,
   `treatments High`, `forbid * Placebo *` and `target 0.2 High - Placebo`. It says "Target 0.2: out of
   reach. The best possible is about 0.2000." The verdict is right, but a reader could take the target to
   be reachable. That best possible also needs 100,000 patients on High, which the report doesn't say.
