#!/bin/sh
# Changes a file while the built program, $PROGRAM, is reading it.
set -eu

# Prints a number of reads that are made of one letter and one mark.
reads() {
  letters=$(printf '%0150d' 0 | tr 0 "$2")
  marks=$(printf '%0150d' 0 | tr 0 "$3")
  yes "$(printf '@r\n%s\n+\n%s' "$letters" "$marks")" | head -n $((4 * $1))
}

by_name() { "$PROGRAM" run; }
by_redirection() { "$PROGRAM" < run; }

overwrite() { cat new 1<> run; }
append() { cat new >> run; }
shrink() { head -n 4 old > run; }
rename_over() { cp new next; mv next run; }

# Takes a way to run the program, and a change to make once its first read has come out. The rest
# doesn't fit in the pipe, so it can't have finished by then.
run_during() {
  cp old run
  touch -t 200001010000 run
  { code=0; $1 2> err || code=$?; echo $code > code; } | { read -r name; $2; echo "$name"; cat; } > out
}

changed='it has changed since it was read'

# The smaller file is read in order, and the larger one in parts.
for count in 800 20000; do
  reads $count C I > old
  reads $count T 5 > new
  for way in by_name by_redirection; do
    for change in overwrite append shrink; do
      run_during $way $change
      if [ "$(cat code)" != 2 ] || ! grep -q "$changed" err || grep -q total err; then
        echo "$count reads, $way, $change: exited with $(cat code), and said: $(cat err)"
        exit 1
      fi
    done

    # The file that it has open is still the old one.
    run_during $way rename_over
    [ "$(cat code)" = 0 ]
    cmp old out
  done
done

# A paired run says so too, though most of these changes also put it out of step.
as_firsts() { "$PROGRAM" run --mates old --mates-out seconds; }
as_mates() { "$PROGRAM" old --mates - --mates-out seconds < run; }

reads 20000 C I > old
reads 20000 T 5 | sed 's/^@r/@s/' > new
touch_it() { touch run; }
for way in as_firsts as_mates; do
  for change in overwrite append shrink touch_it; do
    run_during $way $change
    if [ "$(cat code)" != 2 ] || ! grep -q "$changed" err || grep -q total err || [ -e seconds ]; then
      echo "$way, $change: exited with $(cat code), and said: $(cat err)"
      exit 1
    fi
  done
done
