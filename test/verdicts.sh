#!/bin/sh
# Checks what the built program, $PROGRAM, makes of a farm's last line, when the farm's program
# leaves its output open or is stopped. A fake program can't leave a process behind.
set -eu
. "$(dirname "$0")/common.sh"

echo '{"settings": {"phone": ["a"], "lang": ["en"]}}' > plan.json

# Takes the exit code, and the report on standard input. The file "phone=a" is the farm's script.
expect_report() {
  expect_exit "$1" run plan.json --farm sh --rest 0s < /dev/null
  diff - out
}

echo "sleep 5 & echo 'failed: crash'" > phone=a
expect_report 1 <<'END'
Runs
  1. failed: phone=a, lang=en (crash)
  2. failed: phone=a, lang=en (crash)
  3. failed: phone=a, lang=en (crash)

Failing pairs
  phone=a, lang=en (run 1)

Likely causes of failure
  no choice in particular, since no run has passed

3 runs: 0 passed, 3 failed, 0 lost
1 pair: 0 covered, 1 failing, 0 untested, 0 forbidden
END

# A later pass doesn't hide the failure.
cat > phone=a <<'END'
if [ -e once ]; then echo passed; exit; fi
touch once
sleep 5 &
echo 'failed: crash'
END
expect_report 1 <<'END'
Runs
  1. failed: phone=a, lang=en (crash)
  2. passed: phone=a, lang=en

Covered pairs
  phone=a, lang=en (run 2)

Failed runs with no likely cause
  1. phone=a, lang=en (flaky: it has also passed)

2 runs: 1 passed, 1 failed, 0 lost
1 pair: 1 covered, 0 failing, 0 untested, 0 forbidden
END

echo "sleep 5 & echo 'gone: taken back'" > phone=a
expect_report 3 <<'END'
Runs
  1. lost: phone=a, lang=en (taken back)

Untested pairs
  phone=a, lang=en (unreachable: no phone that can run it is left; lost in run 1)

Phones that have gone
  a: taken back (run 1)

1 run: 0 passed, 0 failed, 1 lost
1 pair: 0 covered, 0 failing, 1 untested, 0 forbidden
END

# The rest tries each last line, with each way for a run to end.

has_ended() {
  case $(cut -d ' ' -f 3 "/proc/$1/stat" 2> /dev/null) in '' | Z) ;; *) return 1 ;; esac
}

hangs() { case $ending in hangs*) ;; *) return 1 ;; esac; }

# Only the first run is like this. Any later one passes, and so would hide a failure that was lost.
write_script() {
  echo 'if [ -e pid ]; then echo passed; exit; fi'
  if [ "$output" = open ]; then echo 'sleep 20 &'; fi
  if [ "$ending" = hangs_until_told ]; then echo "trap 'exit 0' TERM"; fi
  echo "echo '$word: why'; echo \$\$ > pid"
  case $ending in
    exits) echo 'exit 0' ;;
    errs) echo 'exit 1' ;;
    crashes) echo 'kill -KILL $$' ;;
    hangs*) echo 'sleep 20 > /dev/null & wait' ;;
  esac
}

# An open output is read for a second, so the timeout and the signal come while it's being read.
run_tool() {
  if [ "$stop" = timeout ]; then limit=1s; else limit=1m; fi
  "$PROGRAM" run ../plan.json --farm sh --max-losses 1 --timeout $limit > out 2> err &
  tool=$!
  if [ "$stop" = signal ] && { hangs || [ "$output" = open ]; }; then
    for _ in $(seq 300); do
      if [ -s pid ] && { hangs || has_ended "$(cat pid)"; }; then break; fi
      sleep 0.1
    done
    has_ended $tool || kill -TERM $tool
  fi

  code=0
  wait $tool 2> /dev/null || code=$?
}

# Sets the first run's outcome, and a pattern for its note.
predict() {
  outcome=lost note=why
  if hangs; then
    if [ "$stop" = timeout ]; then note='no answer in 1s'; else note=interrupted; fi
  elif [ "$word" = failed ] || [ "$word $ending $output" = 'passed exits closed' ]; then
    outcome=$word
  elif [ "$word" != lost ] && [ "$word" != gone ]; then
    note='.* .*\|interrupted'
  fi
}

check_case() {
  write_script > phone=a
  run_tool
  predict
  grep -qx "  1. $outcome: phone=a, lang=en (\($note\))" out || return 1
  case $stop:$outcome:$code in
    *:passed:0 | *:failed:1 | *:lost:3 | signal:*:143) ;;
    *) return 1 ;;
  esac

  [ "$outcome" != lost ] || grep -q '^1 pair: 0 covered' out || return 1
  [ "$stop $word $note" != 'none gone why' ] || grep -qx '  a: why (run 1)' out
}

for stop in none timeout signal; do
  for ending in exits errs crashes hangs hangs_until_told; do
    if [ "$stop" = none ] && hangs; then continue; fi
    for word in passed failed lost gone other; do
      for output in closed open; do
        name="$word, $ending, $output output, stopped by $stop"
        mkdir "$name"
        (cd "$name"; check_case || echo "$name: exit code $code, $(sed -n 2p out)" >> ../wrong) &
      done
    done
    wait
  done
done

[ ! -e wrong ] || { cat wrong; exit 1; }
