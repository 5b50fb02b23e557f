#     site         treatment  period  size
group North        Placebo    spring  40
group North        Low        autumn  40
group South        Low        spring  30
group South        Placebo    autumn  30
group "St Mary's"  High       autumn  25

compare Low - Placebo
compare High - Placebo

forbid North High *  # North can't give the high dose in any period.
