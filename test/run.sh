#!/bin/sh
# Tests the output and exit codes of the built program, $PROGRAM. It runs in an empty folder.
set -eu
. "$(dirname "$0")/helpers.sh"

expect_text() {
  grep -qF -- "$2" "$1" || { echo "expected '$2' in $1, but got: $(cat "$1")"; exit 1; }
}

printf 'group North A 1 10\ngroup South B 1 10\ncompare B - A\n' > study
expect_exit 1 "$PROGRAM" study
expect_text out 'TANGLED: B - A'

echo 'group North B 1 10' >> study
expect_exit 0 "$PROGRAM" - < study
expect_text out 'SEPARABLE: B - A'

expect_exit 2 "$PROGRAM" missing
expect_text err 'no such file or folder'

# A report that can't be written isn't taken for a verdict.
if [ -w /dev/full ]; then
  expect_exit 3 sh -c '"$PROGRAM" study > /dev/full'
fi

# Nor is one whose reader has gone, as after | head.
mkfifo pipe
: < pipe &
exec 3> pipe
wait
expect_exit 3 sh -c '"$PROGRAM" study >&3'
expect_text err 'the report is incomplete'

expect_exit 0 "$PROGRAM" --help
expect_text out usage
