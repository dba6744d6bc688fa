#!/bin/sh
# Checks what the built program, $PROGRAM, makes of a million reads, of reads at and over the limit
# on their size, and of long stretches of damage.
set -eu
. "$(dirname "$0")/helpers.sh"

adapter=AGATCGGAAGAGC

# Takes the total, kept, dropped and malformed counts that the last run should have printed.
expect_totals() {
  totals=$(tail -n 7 err | head -n 4 | awk '{ printf "%s ", $2 }')
  [ "$totals" = "$* " ] || { echo "expected the totals $*, but got: $(tail err)"; exit 1; }
}

# Runs the program on input that has a malformed read, and then on one good read.
trim_damaged() {
  printf '@good\nCC\n+\nII\n' > good
  cat - good | expect_exit 1 "$PROGRAM" -a $adapter -m 1 > out
  cmp good out
}

# A million wrapped reads, with lines of marks that begin with @ and +.
insert=$(repeated C 40)
marks=$(repeated @ 40)
record=$(printf '@r\n%s\n%s\n+\n%s\n%s' "$insert" $adapter "$marks" "$(repeated + 13)")
trimmed=$(printf '@r\n%s\n+\n%s' "$insert" "$marks")
yes "$record" | head -n 6000000 | "$PROGRAM" -a $adapter 2> err | cksum > out
yes "$trimmed" | head -n 4000000 | cksum | cmp - out
expect_totals 1000000 1000000 0 0

# With a name of two letters, this takes exactly the default limit of 16 MiB.
largest_read() {
  printf '@%s\n' "$1"
  repeated C 8388591
  printf '%s\n+\n' $adapter
  repeated I 8388604
  echo
}

largest_read ab | "$PROGRAM" -a $adapter > out 2> err
{ echo @ab; repeated C 8388591; printf '\n+\n'; repeated I 8388591; echo; } | cmp - out
largest_read abc | trim_damaged
expect_totals 2 1 0 1

# One line that's far over the limit.
{ echo @huge; repeated A 200000000; echo; } | trim_damaged
expect_totals 2 1 0 1

# Recovery would take hours on these if it scanned all of the rest again for each line.
{ echo @long; repeated A 5000000; printf '\n+\n'; yes @II | head -n 1000000; } | trim_damaged
expect_totals 2 1 0 1
yes "$(printf '@r\nACGT\n+')" | head -n 900000 | trim_damaged
expect_totals 300001 1 0 300000

# A pair of the largest reads, and then a pair of which one is too large.
{ largest_read p1; largest_read p2; } > firsts
{ largest_read p1; largest_read abc; } | "$PROGRAM" -a $adapter firsts --mates - --singles singles \
  > out 2> err || [ $? = 1 ]
trimmed_largest() { echo "@$1"; repeated C 8388591; printf '\n+\n'; repeated I 8388591; echo; }
{ trimmed_largest p1; trimmed_largest p1; } | cmp - out
trimmed_largest p2 | cmp - singles
grep -q 'mates line 5: malformed read: it takes more than' err

# The largest reads can lose all but a few letters off their fronts.
{ largest_read p1; largest_read p2; } | "$PROGRAM" -a $adapter -m 1 -u 8388589 -U 8388590 firsts \
  --mates - > out 2> err
printf '@%s\nCC\n+\nII\n@%s\nC\n+\nI\n' p1 p1 p2 p2 | cmp - out
