# A helper that the scripts in this folder share. It has no #! line, so it isn't run as a test.

# expect_exit CODE ARGS... runs the built program, and stops the script if its exit code isn't CODE.
expect_exit() {
  expected=$1
  shift
  code=0
  "$PROGRAM" "$@" || code=$?
  if [ "$code" != "$expected" ]; then
    echo "$*: expected exit code $expected, but got $code" >&2
    exit 1
  fi
}
