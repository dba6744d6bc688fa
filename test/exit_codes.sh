#!/bin/sh
# Checks each exit code of the built program, $PROGRAM, and what it prints with it.
set -eu
. "$(dirname "$0")/helpers.sh"

expect_text() {
  grep -qF -- "$2" "$1" || { echo "expected '$2' in $1, but got: $(cat "$1")"; exit 1; }
}

printf '@one\nCCTTCC\nAGATCG\n+\n#IIIII\n@IIIII\n' > in
printf '@one\nCTTCC\n+\nIIIII\n' > expected
expect_exit 0 "$PROGRAM" -a AGATCG -m 5 in > out
diff expected out

printf '@two\nACGT\n+\nII' | cat in - > truncated
expect_exit 1 "$PROGRAM" -a AGATCG -m 5 < truncated > out
diff expected out
expect_text err 'line 7: malformed read'

if [ -e /dev/full ]; then
  expect_exit 3 sh -c '"$PROGRAM" -m 5 in > /dev/full'
  expect_text err "can't write the output"

  # The totals and the warnings are output too.
  expect_exit 3 sh -c '"$PROGRAM" -m 5 in 2> /dev/full' > out
  expect_exit 3 sh -c '"$PROGRAM" -m 5 truncated 2> /dev/full' > out
fi

expect_exit 2 "$PROGRAM" missing
expect_text err 'no such file or folder'

expect_exit 0 "$PROGRAM" --help > out
expect_text out usage
