# Reviews

## 2027-01-07, at 58c82d4

**Tried.** About 19,000 small random studies with targets, caps and bans, with and without batches,
against a separate exact model: verdicts, pasting in, spare batches, single groups and the bound on the
total. About 20,000 more for the printed weights, the fewest groups and the one list. About 1,000 of 50
sites, 12 periods and 4 treatments, of which the slowest took 3 seconds. Some thousands with up to 12
treatments and 45 targets, and about 49,000 tiny ones with targets that are just missed. By hand: odd
sizes, numbers and names, sizes near 2^63, a BOM, CR LF, a file given twice, cut short or behind a link,
a full disk, and the report as input. The 10% rule wasn't checked independently.

### Bug 1: an ordinary study with several missed targets panics, and gets no report

    group North Low     spring 20
    group North Mid     spring 20
    group North High    spring 20
    group South Low     spring 15
    group South Mid     spring 15
    group South High    spring 20
    group East  Placebo spring 20
    target 0.321 Low - Placebo
    target 0.321 Mid - Placebo
    target 0.311 High - Placebo

**Right answer:** a report with three tangled comparisons, three missed targets and a plan, and exit
code 1. There's a plan whenever a target is missed. With its lines reversed, this same file gets one of
14 patients, 7 on Placebo at each of North and South.

**What it did:** printed nothing on standard output and exited with 101, with or without `batch 10`:

    stopped: Panic at src/relaxation.stet:43 "the descent converges"

So the order of the lines decides whether there's any verdict, against rules 5 and 10.

Separable studies do it too, and larger ones work for minutes first. Two with 30 sites, 6 periods, 10
treatments and 9 targets ran for 140 and 146 seconds, and then gave the same panic. To make more, fill a
tenth to a third of the combinations at random, and give each treatment a target against the first, 0.5%
to 5% below its present standard error. With 6 to 12 treatments, roughly one such study in a hundred
stalled. Six of those, with 10 or 12 sites, were left to finish, and all exited with 101 after 23 to 49
seconds.

### Bug 2: an untangling group has part of a batch, though another with room would do

    group North Placebo spring 40
    group South Placebo spring 40
    treatments Low High
    compare High - Low
    cap * High * 6
    cap North Low * 4
    batch 10

**Right answer:** `group South Low spring 40` and a High group of 6, which untangle it when they're
pasted in. No batch of High fits anywhere, but South has room for Low. The ticket wants whole batches,
and README.md and NOTES.md say that a group with no room for one gives way to groups that have room.

**What it did:** suggested `group North Low spring 4` and `group North High spring 6`. The 4 can't be
carried out, and nothing says so. Without the cap on High, it does suggest `group South Low spring 40`.

### For the owner to decide

README.md or NOTES.md names each of these, but they could hurt a user.

1. **A batch and a cap can make a plan hundreds of times larger, with no warning.** Take North Placebo 25
   and North Low 25 in spring, `target 0.2001 Low - Placebo` and `cap North Placebo * 44`. The plan is 52
   patients, 19 of them on Placebo. With `batch 20` it's 24,980, all on Low. The report doesn't say that
   the cap is one patient short of a batch.
2. **A plan can have part of a batch, with no warning, even in a line that isn't needed.** Take North
   Placebo 40 and North Low 40 in spring, `treatments High`, `target 0.5 High - Placebo`,
   `target 0.2 Low - Placebo`, `cap North High * 6`, `cap North Placebo * 47` and `batch 10`. The plan is
   Placebo 7, Low 20 and High 5. Only High has to be part of a batch: Low 30 and High 5 meet both targets.
3. **A misspelled site gets around a ban.** With a group at Nroth and `forbid North High *`, it suggested
   `group Nroth High spring 40`. Stray words in a spare line make levels too: `sites East // spare` makes
   three sites. Only the list of names at the top shows either mistake.
