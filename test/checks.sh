# What the shell scripts share. Each runs the built program, $PROGRAM, in an empty folder.
# - speed.sh has the searches that have to answer within a time limit.
# - large_inputs.sh has the other answers that are too large for the tests in src/end_to_end/.
# - stderr.sh has what needs a real standard error.
set -eu

# The seconds that `run` allows. A script may change it.
limit=300

# Runs the program with the arguments after the first, which is the exit code that it has to give.
# The report goes to the file out, for `expect_line`.
run() {
  expected=$1
  shift
  arguments=$*
  code=0
  timeout "$limit" "$PROGRAM" "$@" > out || code=$?
  [ "$code" = "$expected" ] || fail "exit code $expected within $limit s, and not $code,"
}

expect_line() { grep -qxF -- "$1" out || fail "the line '$1'"; }

fail() {
  echo "expected $1 for $arguments, but got:"
  cat out
  exit 1
}

up_to() { seq "$1" | paste -sd, -; }
