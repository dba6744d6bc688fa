#!/bin/sh
# Checks that the built program, $PROGRAM, gives the same from a large file on any number of cores
# as from a pipe, and that the cores wait for a slow output and stop at one that fails.
set -eu
. "$(dirname "$0")/helpers.sh"

trim() { "$PROGRAM" -a AGATCGGAAGAGC "$@"; }

# Prints wrapped reads with numbered names and several sizes. One in 5,000 has a mark too few.
numbered_reads() {
  awk -v count="$1" 'BEGIN {
    letters = "CCTTGGCCTTGGCCTTGGCCTTGGCCTTGG"; marks = "@IIIIIIIIIIIIIIIIIIIIIIIIIIII#"
    for (n = 1; n <= count; n++) {
      size = 1 + int(n / 1000) % 13
      printf "@r %d\n%s\n%s\n+\n", n, letters, substr("AGATCGGAAGAGC", 1, size)
      printf "%s\n%s\n", marks, substr("@IIIIIIIIIIII", 1, size - (n % 5000 == 0))
    }
  }'
}

# Prints pairs of reads. The second has lost its name, and the marks before it look like one.
lost_names() {
  letters=$(repeated C 30)
  marks=@marks$(repeated I 24)
  yes "$(printf '%s\n' @a $letters + $marks $letters + $marks)" | head -n $((7 * $1))
}

# In the middle are the largest read that's allowed, and one that's too large.
{
  numbered_reads 200000
  for name in ab abc; do
    echo @$name; repeated C 8388604; printf '\n+\n'; repeated I 8388604; echo
  done
  lost_names 20000
  numbered_reads 200000
} > run

# A pipe is read in order on one core. The exit code of 1 is for the malformed reads.
cat run | expect_exit 1 trim > expected
mv err expected_err
grep -qx 'total  *440002' expected_err
grep -qx 'malformed  *40081' expected_err
[ "$(grep -c 'its name may be the marks' expected_err)" = 20000 ]
[ "$(grep -c @marks expected)" = 0 ]

expect_same() {
  expect_exit 1 trim "$@" > out
  cmp expected out
  cmp expected_err err
}

for cores in 1 2 7; do
  export STET_CORES=$cores
  expect_same run
  expect_same < run
done

# With a slow reader, the cores run out of parts to fill, and have to be woken.
trim run 2> err | { sleep 1; cmp expected -; }

# If the output fails, all of the cores stop.
{ trim run 2> err || echo $? > code; } | head -n 1 > out
[ "$(cat code)" = 141 ]
if [ -e /dev/full ]; then
  expect_exit 3 trim run > /dev/full
  grep -q "can't write the output" err
fi
