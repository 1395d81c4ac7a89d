#!/bin/sh
# Tests the output and exit codes of the built program, $PROGRAM. It runs in an empty folder.
set -eu
. "$(dirname "$0")/helpers.sh"

printf 'sheet 0,0 2,0 2,2 0,2\n# caf\351, in Latin-1\nvalley 0,1 1,1\n' > pattern
expect_exit 1 "$PROGRAM" pattern
expect_text out 'vertex (1, 1) on line 3: the number of creases is odd (1)'

echo 'valley 1,1 2,1' >> pattern
expect_exit 0 "$PROGRAM" < pattern
expect_text out 'Locally foldable'
expect_text out 'The whole sheet is unproven'

expect_exit 2 "$PROGRAM" missing
expect_text err 'no such file or folder'

if [ -w /dev/full ]; then
  expect_exit 3 sh -c '"$PROGRAM" pattern > /dev/full'
  expect_text err 'the output is incomplete'
fi

expect_exit 0 "$PROGRAM" --help
expect_text out usage
