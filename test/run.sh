#!/bin/sh
# Tests how the built program deals with the real system: its help, a missing file and a full disk.
# A check on a large sketch belongs in speed.sh, and one on a small sketch in src/cases/.
set -eu
. "$(dirname "$0")/checks.sh"

expect_exit 2 tracks missing
expect_text err 'no such file or folder'

expect_exit 0 --help
expect_text out usage

for command in routes meet; do
  expect_exit 0 "$command" --help
  expect_text out --brief
done

# A report that can't be written isn't taken for a success.
if [ -w /dev/full ]; then
  code=0
  echo --- | "$PROGRAM" tracks - > /dev/full 2> err || code=$?
  [ "$code" = 3 ] || fail "expected exit code 3 with a full disk, but got $code: $(cat err)"
  expect_text err 'output was lost'
fi
