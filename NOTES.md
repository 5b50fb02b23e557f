# Notes

## Open questions about the spec
None.

## Rules that must always hold
1. A comparison is approved only with weights that cancel every site and period effect exactly,
   and leave exactly the comparison that I asked for.
2. A comparison is called tangled only if no weights at all could separate it.
3. A suggested group never uses a combination that I marked as forbidden.
4. If I add the suggested groups, the comparison can be separated. I'm told that nothing would help
   only if no allowed groups would.
5. Renaming or reordering the sites and treatments never changes a verdict.
6. A line that can't be understood stops the check. It's never skipped or guessed at.
7. No suggestion of any kind takes a combination above its cap, counting the patients already planned.
8. If I paste in the plan, every missed target is met, and no cap or ban is broken.
9. A target is called met only if the printed weights meet it, and out of reach only if no groups
   within the caps and bans could.
10. Renaming or reordering never changes a target's verdict.
11. The batch size never changes a verdict, a weight, a standard error or the exit code.
12. A file with `batch 1` gets the same report as one with no `batch` line.
13. Every accepted study gets a report, whatever the order of its lines, unless memory runs out.
14. I'm asked for part of a batch only where it's needed, and that line says so. It's needed if no whole
    batches within the caps and bans could take its place, with the list's other such lines kept.
15. A plan says so if it passes the rounded-up total, which is that of the plan without batches after
    rounding up each line.

## Other rules that a user would notice
- A group's expected average is its site's effect plus its period's plus its treatment's. A time trend
  that differs by site, a treatment that works differently by site, and carry-over aren't modeled.
- Sizes never change what's separable. They choose the weights with the least variance among those
  that cancel, and so they decide whether a target is met.
- A planned group may be forbidden, and gets a note. So `forbid North * *` can mean "North can take no
  more groups". One at or over its cap is simply full, and gets no note.
- A suggestion or a plan only uses sites, treatments and periods that the file names.
- Names needn't be declared. A misspelling in a `group` or spare line, such as Nroth, makes a new
  level, which a ban or a cap on North doesn't cover.
- There's no limit on a study's size.
- Two names of one kind that differ only in case, spacing, invisible characters or the style of an
  apostrophe or dash are refused, since they could be one site or two.
- Two groups may have the same site, treatment and period. Each gets its own weight.
- A comparison that names a spare treatment is tangled, and gets suggestions like any other.
- A number after "about" has four decimal places, or three significant digits if that takes more.
- An untangling group is printed with the median planned size, the larger if there are two, or with
  its cap if that's less. That's then rounded up to whole batches. A cap outranks a batch, so it's rounded
  down if rounding up would pass the cap. If not even one batch fits, it keeps the size that it had.
- The cap of 100,000 for a combination that has none only applies to targets' verdicts and the plan.
  It doesn't cut an untangling group, even under a tangled target.
- Each printed list is an alternative, which keeps to the caps when it's pasted in by itself. Pasting
  the plan and an untangling group too could pass a cap.
- If the search stops before it has confirmed the 10%, the line that says a much smaller plan may exist
  stays when the plan is put into batches.
- A file may have one `batch` line. Planned groups are never rounded, and only what's added is counted
  in batches.
- A target that only part of a batch can meet is still missed, by rule 11, and gets a plan. A line with
  part of a batch has the size that it has in the plan without batches.
- With batches, no whole batch could be left out of the plan. If one group of whole batches would do with
  no more patients, the plan is the smallest such group, and on a tie the first.
- If a cap stops the plan from being rounded up, we add whole batches elsewhere. The plan may pass the
  rounded-up total only if no whole batches within the caps and bans could keep to it, or if it says that a
  much smaller plan may exist. Any lines with part of a batch are kept as they are in that search. A plan
  that has to pass the total may not be the smallest that does.
- A target's number is read as a coefficient is, so it can't be in quotes. A cap may be above 100,000.
- Among plans of nearly the same size, we lean to one with fewer lines, and to names that come early.
- A suggestion may give a site a second treatment in one period, or use a period in which it has no
  group, unless that's forbidden. Periods have no order.
- Which of several equally short suggestions is printed, how a tangle is worded, and the last digits
  of shortened weights can depend on the order of the lines. So can the length of a list that may not
  be the shortest, and the plan.
- The file is UTF-8, and its lines end with LF or CR LF. A name can't hold a double quote or a control
  character. Only the first mistake is reported.
