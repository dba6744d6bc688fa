#!/bin/sh
# Prints readtrim's peak memory on the inputs that need the most, from a file and from a pipe,
# and then paired with themselves.
#
# usage: sh bench/memory.sh PROGRAM     (needs GNU time)
set -eu

program=$1
folder=$(mktemp -d)
trap 'rm -r "$folder"' EXIT

repeated() { head -c "$2" /dev/zero | tr '\0' "$1"; }
long_read() { echo @ab; repeated C "$1"; printf '\n+\n'; repeated I "$1"; echo; }

faults() { yes "$(printf '@r\nA')" | head -n 16000000; }
long_read_then_faults() { long_read 4500000; faults; }
largest_reads() { for _ in 1 2 3 4 5 6; do long_read 8388604; done; }
growing_reads() { for millions in 1 2 3 4 5 6 7 8; do long_read ${millions}000000; done; }
endless_line() { echo @huge; repeated A 200000000; echo; }
all_of_them() { growing_reads; largest_reads; endless_line; long_read_then_faults; }

peak() {
  env time -q -f '%M KB' -o "$folder/peak" "$program" -a AGATCGGAAGAGC "$@" > /dev/null 2>&1 || [ $? = 1 ]
  cat "$folder/peak"
}

for input in faults long_read_then_faults largest_reads growing_reads endless_line all_of_them; do
  $input > "$folder/run"
  echo "$input: file $(peak < "$folder/run"), pipe $(cat "$folder/run" | peak)"
  echo "  paired: $(cat "$folder/run" | peak --mates "$folder/run" --singles /dev/null)," \
    "apart: $(cat "$folder/run" | peak --mates "$folder/run" --mates-out /dev/null)"
done
