#!/bin/sh
# Checks what the built program, $PROGRAM, makes of a farm's last line, when the farm's program
# leaves its output open or is stopped. A fake program can't leave a process behind.
set -eu

echo '{"settings": {"phone": ["a"], "lang": ["en"]}}' > plan.json

# Takes the exit code, and the report on standard input. The file "phone=a" is the farm's script.
expect_report() {
  code=0
  "$PROGRAM" run plan.json --farm sh --rest 0s > out 2> err < /dev/null || code=$?
  diff - out
  [ "$code" = "$1" ] || { echo "expected exit code $1, not $code"; exit 1; }
}

echo "sleep 5 & echo 'failed: crash'" > phone=a
expect_report 1 <<'END'
Runs
  1. failed: phone=a, lang=en (crash)
  2. failed: phone=a, lang=en (crash)
  3. failed: phone=a, lang=en (crash)

Failing pairs
  phone=a, lang=en (run 1)

Likely causes of failure
  no choice in particular, since no run has passed

3 runs: 0 passed, 3 failed, 0 lost
1 pair: 0 covered, 1 failing, 0 untested, 0 forbidden
END

# A later pass doesn't hide the failure.
cat > phone=a <<'END'
if [ -e once ]; then echo passed; exit; fi
touch once
sleep 5 &
echo 'failed: crash'
END
expect_report 1 <<'END'
Runs
  1. failed: phone=a, lang=en (crash)
  2. passed: phone=a, lang=en

Covered pairs
  phone=a, lang=en (run 2)

Failed runs with no likely cause
  1. phone=a, lang=en (flaky: it has also passed)

2 runs: 1 passed, 1 failed, 0 lost
1 pair: 1 covered, 0 failing, 0 untested, 0 forbidden
END

echo "sleep 5 & echo 'gone: taken back'" > phone=a
expect_report 3 <<'END'
Runs
  1. lost: phone=a, lang=en (taken back)

Untested pairs
  phone=a, lang=en (unreachable: no phone that can run it is left; lost in run 1)

Phones that have gone
  a: taken back (run 1)

1 run: 0 passed, 0 failed, 1 lost
1 pair: 0 covered, 0 failing, 1 untested, 0 forbidden
END
