# Notes

## Open questions about the spec
None.

## Rules that must always hold
1. A comparison is approved only with weights that cancel every site and period effect exactly,
   and leave exactly the comparison that I asked for. It's called tangled only if no weights at all
   could separate it.
2. A target is called met only if the printed weights meet it, and out of reach only if no groups
   within the caps and bans could.
3. No suggestion of any kind uses a combination that I marked as forbidden, or takes one above its
   cap, counting the patients already planned.
4. If I paste in a comparison's untangling groups, it can be separated. If I paste in the plan, every
   missed target is met. I'm told that nothing would help only if no allowed groups would.
5. Renaming or reordering never changes a verdict, for a comparison or for a target.
6. The batch size never changes a verdict, a weight, a standard error or the exit code.
7. I'm asked for part of a batch only where it's needed, and that line says so. It's needed if no whole
   batches within the caps and bans could take its place, with the list's other such lines kept.
8. A plan says so if it passes the rounded-up total, which is that of the plan without batches after
   rounding up each line.
9. A line that can't be understood stops the check. It's never skipped or guessed at.
10. Every accepted study gets a report, whatever the order of its lines, unless memory runs out.

## Other rules that a user would notice

### The study file
- The file is UTF-8, and its lines end with LF or CR LF. A name can't hold a double quote or a control
  character. Only the first mistake is reported.
- Two names of one kind that differ only in case, spacing, invisible characters or the style of an
  apostrophe or dash are refused, since they could be one site or two.
- Two groups may have the same site, treatment and period. Each gets its own weight.
- A planned group may be forbidden, and gets a note. So `forbid North * *` can mean "North can take no
  more groups". One at or over its cap is simply full, and gets no note.
- A comparison that names a spare treatment is tangled, and gets suggestions like any other.
- A target's number is read as a coefficient is, so it can't be in quotes. A cap may be above 100,000.

### Suggestions
- A suggestion only uses sites, treatments and periods that the file names. It may give a site a second
  treatment in one period, or use a period in which it has no group, unless that's forbidden.
- Before it's put into batches, an untangling group has the median planned size, the larger if there are
  two, or its cap if that's less. The 100,000 that stands in for a missing cap doesn't apply to it, even
  under a tangled target.
- Among plans of nearly the same size, we lean to one with fewer lines, and to names that come early.
- A target that only part of a batch can meet is still missed, and gets a plan. A line with part of a
  batch has the size that it has in the plan without batches, and the search for a plan within the
  rounded-up total keeps it as it is.
- A plan that has to pass the rounded-up total may not be the smallest that does.
- If the search stops before it has confirmed the 10%, the line that says a much smaller plan may exist
  stays when the plan is put into batches.

### The report
- A number after "about" has four decimal places, or three significant digits if that takes more.
- Which of several equally short suggestions is printed, how a tangle is worded, and the last digits
  of shortened weights can depend on the order of the lines. So can the length of a list that may not
  be the shortest, and the plan.
