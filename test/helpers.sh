# What the scripts share. This file has no #! line, so it isn't run as one of them.

# Runs $PROGRAM with the arguments after the first, which is the exit code that it has to give. What
# it prints is left in the files `out` and `errors`.
expect_exit() {
  expect_exit_printing "$@" > out
}

# The same for a refusal, which exits with 2 and prints no answer.
expect_refusal() {
  expect_exit 2 "$@"
  [ ! -s out ]
}

# Like expect_exit, but the caller says where standard output goes.
expect_exit_printing() {
  wanted_code=$1
  shift
  code=0
  "$PROGRAM" "$@" 2> errors || code=$?
  [ $code = "$wanted_code" ] || {
    echo "exited with $code, and not $wanted_code: $*" | cut -c -200 >&2
    cat errors >&2
    exit 1
  }
}
