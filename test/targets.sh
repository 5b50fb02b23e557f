#!/bin/sh
# Plans for 50 sites, 12 periods, 4 treatments and 3 targets, each time in under ten seconds.
# Then plans for 9 targets that are all just missed, and for batches among many spare levels.
set -eu
. "$(dirname "$0")/helpers.sh"

# Runs the awk statement $1 for each site s, period p and treatment t. `group` prints a group line.
each_combination() {
  awk "
    function group(size) { print \"group\", \"S\" s, \"T\" t, \"P\" p, size }
    BEGIN { for (s = 0; s < 50; s++) for (p = 0; p < 12; p++) for (t = 0; t < 4; t++) { $1 } }
  "
}

# Plans the study $1 again in batches of $2, and expects whole batches that meet every target, and
# no more patients than rounding up the last plan would give.
expect_batches() {
  allowed=$(awk "{ total += int((\$5 + $2 - 1) / $2) * $2 } END { print total }" plan)
  { cat "$1"; echo "batch $2"; } > "$1-in-batches"
  expect_exit 1 timeout 10 "$PROGRAM" "$1-in-batches"
  grep '^  group ' out > batches
  awk "\$5 % $2 { wrong = 1 } { total += \$5 } END { exit wrong || total > $allowed }" batches ||
    { echo "$1: expected whole batches of $2, and at most $allowed patients"; exit 1; }
  expect_enough "$1" batches
}

# Gives the study $1 the targets $2 to $4, each against T0, and expects a plan that meets them all.
expect_plan() {
  printf 'target %s T1 - T0\ntarget %s T2 - T0\ntarget %s T3 - T0\n' "$2" "$3" "$4" >> "$1"
  expect_exit 1 timeout 10 "$PROGRAM" "$1"
  [ "$(grep -c '^  Target .*: missed\.$' out)" -eq 3 ] || { echo "$1: expected 3 missed"; exit 1; }
  grep '^  group ' out > plan
  expect_enough "$1" plan
}

# A stepped wedge with uneven sizes.
each_combination 'if (t == int((p + 6 - s % 7) / 5)) group(5 + (s * 37 + p * p * 11) % 59)' > wedge
expect_plan wedge 0.01 0.012 0.015
expect_batches wedge 25

# Each site keeps to one treatment, so every target is tangled, and each combination has its own cap.
each_combination '
  if (t == s % 4) group(10)
  print "cap", "S" s, "T" t, "P" p, 1 + (s * 7 + p * 13 + t * 29) % 31
' > clusters
expect_plan clusters 0.02 0.03 0.025
expect_batches clusters 10

# Every combination is as good as any other. The control needs the most patients, and it saves
# patients to spread those over many sites, but not over all 2,400 combinations.
each_combination 'group(10)' > even
expect_plan even 0.015 0.015 0.015
[ "$(wc -l < plan)" -le 200 ] || { echo "even: the plan has $(wc -l < plan) groups"; exit 1; }

# The first target is exactly the best possible, so it takes 2 more in 1,200 combinations.
each_combination 'group(1)' > tight
echo 'cap * * * 3' >> tight
expect_plan tight 1/30 0.04 0.035
[ "$(grep -c ' T[01] P[0-9]* 2$' plan)" -eq 1200 ]

# A fifth of the combinations of 30 sites, 6 periods and 10 treatments have a group. Each treatment
# has a target that's up to 5% below its standard error, so their prices are slow to settle.
for seed in 389 519; do
  awk -v state="$seed" '
    function random(below) { state = state * 16807 % 2147483647; return state % below }
    BEGIN {
      for (s = 0; s < 30; s++) for (p = 0; p < 6; p++) for (t = 0; t < 10; t++)
        if (random(5) == 0) print "group", "S" s, "T" t, "P" p, 5 + random(56)
      for (t = 1; t < 10; t++) print "compare", "T" t, "- T0"
    }
  ' > "close-$seed"
  expect_exit 0 "$PROGRAM" "close-$seed"
  awk '/Standard error/ { t++; print "target", $4 * (0.95 + t * 7 % 10 / 220), "T" t, "- T0" }' out >> "close-$seed"
  expect_exit 1 timeout 20 "$PROGRAM" "close-$seed"
  if grep 'may exist' out; then exit 1; fi
  grep '^  group ' out > plan
  expect_enough "close-$seed" plan
done

# A cap leaves High no room for a batch, but 40 patients keep to the rounded-up total. That has to
# be found among 50 sites and 12 periods.
for low_and_limit in '13 0.243' '15 0.243' '9 0.244'; do
  set -- $low_and_limit
  {
    printf 'group S1 Placebo P1 55\ngroup S1 Low P1 %s\ngroup S1 High P1 22\n' "$1"
    printf 'target 0.25 Low - Placebo\ntarget %s High - Placebo\ncap * High * 40\nbatch 20\n' "$2"
    awk 'BEGIN { for (s = 2; s <= 50; s++) print "sites S" s; for (p = 2; p <= 12; p++) print "periods P" p }'
  } > spares
  expect_exit 1 timeout 10 "$PROGRAM" spares
  grep -q '^Adding 40 patients ' out || { echo "spares $*: expected 40 patients"; exit 1; }
done
