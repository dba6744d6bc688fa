#!/bin/sh
# Gives the built program, $PROGRAM, large paired runs through files and named pipes.
set -eu
. "$(dirname "$0")/helpers.sh"

# A run that's stuck on a pipe fails the test.
trim() { timeout 60 "$PROGRAM" -m 20 "$@"; }

# One program writes both inputs, a read to each in turn. Second reads are much the shorter.
cat > make.awk <<'END'
function put(file, name, size, is_bad) {
  text = "@" name "\n" (is_bad ? "X\n+\nI" : substr(letters, 1, size) "\n+\n" substr(marks, 1, size))
  print text > file
  return text
}
BEGIN {
  letters = "C"; marks = "@"
  while (length(letters) < 200000) { letters = letters letters; marks = marks marks }
  for (n = 1; n <= 100000; n++) {
    is_long = n % 30000 == 0
    first = put(firsts, "p" n "/1 a", is_long ? 200000 : n % 7 ? 150 : 5, 0)
    second = put(seconds, "p" n "/2", is_long ? 200000 : n % 11 ? 25 : 5, n % 5000 == 1)
    has_first = n % 7; has_second = n % 11 && n % 5000 != 1
    if (has_first && has_second) {
      print first > "want_1"; print second > "want_2"; print first "\n" second > "want_both"
    } else if (has_first || has_second) {
      print (has_first ? first : second) > "want_singles"
    }
  }
}
END
awk -v firsts=a -v seconds=b -f make.awk

# Each of these reads is larger than a pipe holds, so neither output can be written all at once.
repeated C 3000000 > letters
for n in 1 2; do printf '@p%s\n%s\n+\n%s\n' $n "$(cat letters)" "$(cat letters)"; done > long_a
tr C G < long_a > long_b
mkfifo pipe_a pipe_b pipe_1 pipe_2 pipe_singles

expect_exit 1 trim a --mates b --singles singles > out
mv err want_err
grep -qx 'pairs  *100000' want_err
[ "$(grep -c 'mates line' want_err)" = 20 ]

for cores in 1 2 7; do
  export STET_CORES=$cores
  expect_exit 1 trim a --mates - --mates-out seconds --singles singles < b > out
  cmp want_1 out
  cmp want_2 seconds
  cmp want_singles singles
  cmp want_err err

  timeout 60 awk -v firsts=pipe_a -v seconds=pipe_b -f make.awk &
  expect_exit 1 trim pipe_a --mates pipe_b --singles /dev/null > out
  wait $!
  cmp want_both out
  cmp want_err err

  # One program reads both outputs, a line from each in turn.
  timeout 60 paste pipe_1 pipe_2 > out &
  cat a | expect_exit 1 trim --mates b --mates-out pipe_2 > pipe_1
  wait $!
  paste want_1 want_2 | cmp - out

  timeout 60 paste pipe_1 pipe_2 > out &
  expect_exit 0 trim long_a --mates long_b --mates-out pipe_2 > pipe_1
  wait $!
  paste long_a long_b | cmp - out

  # It may open them in either order.
  for opening in '3< pipe_singles 4< pipe_2' '4< pipe_2 3< pipe_singles'; do
    timeout 60 sh -c "exec $opening; cat <&3 > singles & cat <&4 > seconds; wait" &
    expect_exit 1 trim a --mates b --mates-out pipe_2 --singles pipe_singles > out
    wait $!
    cmp want_2 seconds
    cmp want_singles singles
  done

  # A run that's out of step doesn't wait for the rest of a pipe.
  exec 3<> pipe_b
  printf '@other\nC\n+\nI\n@next\n' >&3
  expect_exit 2 trim a --mates pipe_b > out
  expect_exit 2 sh -c 'printf "@other\nC\n+\nI\n@next\n" >&3; timeout 60 "$PROGRAM" --mates a <&3'
  exec 3<&-
  grep -q 'out of step at pair 1:' err
done
unset STET_CORES

# A run that fails leaves no file changed, and none behind.
mkdir kept
echo old > kept/seconds
expect_kept() {
  [ "$(ls -A kept)" = seconds ] && [ "$(cat kept/seconds)" = old ] && ! grep -q total err
}

sed 360001,360004d b > lost_read
expect_exit 2 trim a --mates lost_read --mates-out kept/seconds --singles kept/singles > out
grep -q 'out of step at pair 90001: .* line 360001 and mates line 360001' err
sed '/^@p90003\//,$d' want_1 | cmp - out
expect_kept

{ expect_exit 3 trim a --mates b --mates-out kept/seconds; touch checked; } | head -n 1 > out
rm checked
expect_kept

timeout 60 head -n 1 pipe_singles > first_line &
expect_exit 3 trim a --mates b --mates-out kept/seconds --singles pipe_singles > out
wait $!
expect_kept

if [ -e /dev/full ]; then
  expect_exit 3 trim a --mates b --singles kept/singles > /dev/full
  expect_exit 3 trim a --mates b --mates-out /dev/full --singles kept/singles > out
  expect_exit 3 trim a --mates b --mates-out kept/seconds --singles /dev/full > out
  expect_exit 3 sh -c '"$PROGRAM" a --mates b --mates-out kept/seconds 2> /dev/full' > out
  expect_kept
fi
