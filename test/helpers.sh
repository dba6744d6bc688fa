# What the shell scripts here share. It has no #! line, so it isn't run as a test.

# Runs a command, saves its standard error in the file err, and checks its exit code.
expect_exit() {
  expected_code=$1
  shift
  code=0
  "$@" 2> err || code=$?
  if [ "$code" != "$expected_code" ]; then
    echo "$*: expected exit code $expected_code, but got $code: $(tail err)" >&2
    exit 1
  fi
}

# Prints a character a number of times.
repeated() { head -c "$2" /dev/zero | tr '\0' "$1"; }
