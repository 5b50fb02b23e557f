#!/bin/sh
# Runs the built program on large studies. The first two have 200 sites, 24 periods and uneven sizes.
set -eu
. "$(dirname "$0")/helpers.sh"

# Prints a study in which the awk expression $1 says whether site s gets the drug in period p.
study() {
  awk "BEGIN {
    for (s = 0; s < 200; s++) for (p = 0; p < 24; p++)
      print \"group\", \"S\" s, (($1) ? \"Drug\" : \"Placebo\"), \"P\" p, 5 + (s * 37 + p * p * 11) % 389
  }"
  echo 'compare Drug - Placebo'
}

# A stepped wedge. Its weights are short decimals, so awk can add them up exactly, in millionths.
study 'p > s % 23' > wedge
expect_exit 0 "$PROGRAM" wedge
awk '
  $1 ~ /^[0-9]+$/ {
    split($6, parts, ".")
    if (length(parts[2]) > 6 || $6 ~ /\//) { print "a long weight: " $0; wrong = 1 }
    millionths = sprintf("%.0f", $6 * 1000000)
    total[$2] += millionths; total[$3] += millionths; total[$4] += millionths
  }
  END {
    total["Drug"] -= 1000000; total["Placebo"] += 1000000
    for (name in total) if (total[name] != 0) { print name " is out by " total[name]; wrong = 1 }
    exit wrong
  }
' out

# Each site keeps to one treatment, and only the last may change.
study 's % 2' > clusters
awk 'BEGIN { for (s = 0; s < 199; s++) print "forbid", "S" s, "*", "*" }' >> clusters
expect_exit 1 "$PROGRAM" clusters
grep '^ *group ' out > suggested
grep -q '^ *group S199 Placebo ' suggested
[ "$(wc -l < suggested)" -eq 1 ]
expect_enough clusters suggested

# Expects one suggested group for the study $1, in far less time than it takes to list every
# combination of its levels.
expect_one_group_quickly() {
  expect_exit 1 timeout 10 "$PROGRAM" "$1"
  [ "$(grep -c '^ *group ' out)" -eq 1 ]
}

# Each of 4,000 clinics has one group, in one of 20 arms, on one of 365 days.
awk 'BEGIN { for (s = 0; s < 4000; s++) print "group", "S" s, "T" s % 20, "P" s % 365, 20 }' > clinics
echo 'compare T1 - T0' >> clinics
expect_one_group_quickly clinics

# A planned site can take the group, so spare levels don't slow it down, however many there are.
for counts in '300 300 300' '5000 5000 1' '5000 1 5000' '1 5000 5000'; do
  printf 'group N A 1 10\ngroup S B 1 10\ncompare B - A\n' > spares
  echo "$counts" | awk '{
    split("sites treatments periods", keywords)
    for (kind = 1; kind <= 3; kind++) for (n = 0; n < $kind; n++) print keywords[kind], "X" n
  }' >> spares
  expect_one_group_quickly spares
done
