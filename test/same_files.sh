#!/bin/sh
# Gives the built program, $PROGRAM, one file for two things.
set -eu

printf '@p\nACGT\n+\nIIII\n' > reads
mkdir files files/folder
cd files
cp ../reads a
cp ../reads b
cp ../reads old
ln a hard
ln -s a soft
ln -s new dangling
ln -s ../dangling folder/further
ln -s folder linked

contents() { ls -AilR; cksum a b old; }
contents > ../before

# Takes a command line, which may have redirections.
expect_refused() {
  code=0
  timeout 20 sh -c "\"\$PROGRAM\" -m 1 $1" > ../out 2> ../err || code=$?
  if [ $code != 2 ] || ! grep -q 'same file' ../err || [ -s ../out ]; then
    echo "$1: exited with $code, and said: $(cat ../err)"
    exit 1
  fi
  contents | cmp ../before -
}

for name in a ./a hard soft folder/../a "$PWD/a"; do
  expect_refused "'$name' >> a"
  expect_refused "< '$name' >> a"
  expect_refused "'$name' --mates b >> a"
  expect_refused "b --mates '$name' >> a"
  expect_refused "a --mates '$name'"
  expect_refused "--mates '$name' < a"
  expect_refused "'$name' --mates - <> a"
  for output in --mates-out --singles; do
    expect_refused "a --mates b $output '$name'"
    expect_refused "b --mates a $output '$name'"
    expect_refused "--mates b $output '$name' < a"
    expect_refused "--mates b $output '$name' <> a"
    expect_refused "b --mates - $output '$name' < a"
    expect_refused "b --mates old $output '$name' >> a"
  done
  expect_refused "b --mates old --mates-out a --singles '$name'"
done

for name in new ./new dangling linked/further linked/../new "$PWD/new"; do
  expect_refused "a --mates b --mates-out new --singles '$name'"
  expect_refused "a --mates b --mates-out '$name' --singles dangling"
done

# Standard input was partly read already.
{ read -r name; expect_refused "--mates b --singles a"; } < a

# The shell has emptied the input before the run begins.
cp a ../emptied
expect_refused "../emptied > ../emptied"

# Standard output is a pipe.
{ "$PROGRAM" a --mates b --mates-out /dev/stdout 2> ../err || echo $? > ../code; } | cmp /dev/null -
[ "$(cat ../code)" = 2 ]
grep -q 'same file' ../err

# One pipe is given for two things.
mkfifo ../pipe
cat a | expect_refused "--mates /dev/stdin"
expect_refused "a --mates b --mates-out ../pipe --singles ../pipe"
expect_refused "a --mates ../pipe --mates-out ../pipe"

# A device isn't a regular file, and one name in two folders is two files.
"$PROGRAM" /dev/null --mates /dev/null --mates-out /dev/null --singles /dev/null > /dev/null 2>&1
"$PROGRAM" -m 1 a --mates b --mates-out folder/new --singles dangling > ../out 2> ../err
cmp b folder/new
[ -L dangling ]
cmp /dev/null new
