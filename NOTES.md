# Notes

## Open questions about the spec
- **Which effects are unwanted?** The spec says "differences between sites or periods". We take a
  group's expected average to be its site's effect plus its period's plus its treatment's. A time
  trend that differs by site, a treatment that works differently by site, and carry-over from an
  earlier period aren't modeled, and every report says so.
- **What is a group's size for?** It can't change what's separable. We use it to choose, among all
  the weights that cancel, those with the least variance.
- **May a planned group be forbidden?** We allow it and print a note, so that `forbid North * *`
  can mean "North can take no more groups".
- **May a suggestion open a new site or period?** Only one that the file names. We never invent one.
- **Should every name have to be declared?** A misspelling in a `group` or spare line, such as Nroth,
  or a Cyrillic о in North, makes a new level that a ban on North doesn't cover. We only refuse names
  that look the same by the rule below. Requiring a list of all names would catch those in groups.
- **How large can a study be?** The spec gives no size, so we set no limit. README.md has the times.

## Rules that must always hold
1. A comparison is approved only with weights that cancel every site and period effect exactly,
   and leave exactly the comparison that I asked for.
2. A comparison is called tangled only if no weights at all could separate it.
3. A suggested group never uses a combination that I marked as forbidden.
4. If I add the suggested groups, the comparison can be separated. I'm told that nothing would help
   only if no allowed groups would.
5. Renaming or reordering the sites and treatments never changes a verdict.
6. A line that can't be understood stops the check. It's never skipped or guessed at.

## Other rules that a user would notice
- Two names of one kind that differ only in case, spacing, invisible characters or the style of an
  apostrophe or dash are refused, since they could be one site or two.
- Two groups may have the same site, treatment and period. Each gets its own weight.
- A comparison that names a spare treatment is tangled, and gets suggestions like any other.
- A number after "about" has four decimal places, or three significant digits if that takes more.
- A suggested group is printed with the median planned size, the larger if there are two.
- A suggestion may give a site a second treatment in one period, or use a period in which it has no
  group, unless that's forbidden. Periods have no order.
- Which of several equally short suggestions is printed, how a tangle is worded, and the last digits
  of shortened weights can depend on the order of the lines. So can the length of a list that may not
  be the shortest.
- The file is UTF-8, and its lines end with LF or CR LF. A name can't hold a double quote or a control
  character. Only the first mistake is reported.
