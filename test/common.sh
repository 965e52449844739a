# Helpers for the scripts in this folder. This has no #! line, so it isn't run as a test.

# Prints that many choices for a plan, as in "c1","c2","c3".
choices() { seq -f '"c%g"' -s , "$1"; }

# Takes an exit code, and then the arguments for $PROGRAM. Leaves its output in `out` and `err`.
expect_exit() {
  expected=$1
  shift
  code=0
  "$PROGRAM" "$@" > out 2> err || code=$?
  [ "$code" = "$expected" ] || { echo "expected exit code $expected, not $code"; cat err; exit 1; }
}
