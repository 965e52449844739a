#!/bin/sh
# Runs the built program, $PROGRAM, against real farm programs. It starts in an empty folder.
set -eu
. "$(dirname "$0")/common.sh"

cat > plan.json <<'END'
{
  "settings": {"phone": ["Pixel 8", "b", "c"], "language": ["en", "de", "ar"], "size": ["s", "xl"]},
  "forbidden": [{"phone": ["b"], "language": ["de"]}]
}
END

# Makes the farm's program from standard input.
write_farm() {
  { echo '#!/bin/sh'; cat; } > farm
  chmod +x farm
}

expect_line() { grep -q -- "$1" out || { echo "expected '$1' in:"; cat out; exit 1; }; }

expect_no_sleeper() {
  for pid in $(cat sleepers); do
    case $(cut -d ' ' -f 3 "/proc/$pid/stat" 2> /dev/null) in
      '' | Z) ;;
      *) echo "process $pid outlived its run"; exit 1 ;;
    esac
  done
}

# No run ends until all three phones have begun one, and a phone that's given two says so.
write_farm <<'END'
mkdir "busy $1" || touch clash
touch "begun $1"
echo "$*" >> sent
while [ "$(ls -d begun* | wc -l)" != 3 ]; do sleep 0.05; done
rmdir "busy $1"
if [ "$2 $3" = 'language=ar size=xl' ]; then echo failed; else echo passed; fi
END
expect_exit 1 run plan.json --rest 0s --farm ./farm --timeout 30s
expect_line '^  language=ar, size=xl (failed in runs'
expect_line '^21 pairs: 19 covered, 1 failing, 0 untested, 1 forbidden$'
[ ! -e clash ]
if grep 'phone=b language=de' sent; then exit 1; fi

# A run that hangs is stopped, along with what it started, and the other phones cover the rest.
write_farm <<'END'
if [ "$1" = phone=c ]; then sleep 100 & echo $! >> sleepers; wait; fi
echo passed
END
expect_exit 3 run plan.json --rest 0s --farm ./farm --timeout 3s --max-losses 1
expect_line '^21 pairs: 15 covered, 0 failing, 5 untested, 1 forbidden$'
expect_no_sleeper

# A signal ends the runs, and the report still comes. A background job would ignore SIGINT.
for signal in HUP:129 INT:130 TERM:143; do
  rm sleepers err
  env --default-signal "$PROGRAM" run plan.json --farm ./farm > out 2> err &
  tool=$!
  for _ in $(seq 300); do
    if [ -s sleepers ] && grep -q passed err; then break; fi
    sleep 0.1
  done
  kill -"${signal%:*}" "$tool"
  code=0
  wait "$tool" || code=$?
  [ "$code" = "${signal#*:}" ]
  expect_line 'lost: phone=c, .* (interrupted)$'
  expect_line '^  phone=c, .* (stopped early)$'
  expect_no_sleeper
done

# None of these is a pass, though each ends with that word. The first says it when it's told to
# stop, the second is then killed, and the third leaves its output open.
for script in \
  "trap 'echo passed; exit 0' TERM; sleep 100 & wait" \
  'echo passed; kill -KILL $$' \
  'sleep 4 2> /dev/null & echo passed'
do
  echo "$script" | write_farm
  expect_exit 3 run plan.json --rest 0s --farm ./farm --timeout 2s --max-losses 1
  expect_line '^3 runs: 0 passed, 0 failed, 3 lost$'
done

# What a run leaves behind is stopped, or it could still be using the phone during the next run.
# It only spoils a pass if it has the output open.
rm sleepers
echo 'sleep 20 & echo $! >> sleepers; echo passed' | write_farm
expect_exit 3 run plan.json --rest 0s --farm ./farm --max-losses 1
expect_no_sleeper
echo 'sleep 20 > /dev/null & echo $! >> sleepers; echo passed' | write_farm
expect_exit 0 run plan.json --rest 0s --farm ./farm
expect_no_sleeper

expect_exit 3 run plan.json --rest 0s --farm ./missing
expect_line '^3 runs: 0 passed, 0 failed, 3 lost$'
expect_line "^  b: can't start .*missing"
