#!/bin/sh
# Runs the built program, $PROGRAM, with a record on a real disk. It starts in an empty folder.
set -eu
. "$(dirname "$0")/common.sh"

cat > plan.json <<'END'
{"settings": {"phone": ["a", "b", "c", "d"], "lang": ["en", "de", "ar", "ja"], "size": ["s", "m", "xl"]}}
END

# While there's a file named hold, each run after the first six waits for it to go.
cat > farm <<'END'
#!/bin/sh
echo >> calls
while [ -e hold ] && [ "$(wc -l < calls)" -gt 6 ]; do sleep 0.05; done
if [ "$2 $3" = 'lang=ar size=xl' ]; then echo 'failed: "Pay" is hidden'; else echo passed; fi
END
chmod +x farm
trap 'rm -f hold' EXIT

expect_run() { expect_exit "$1" run plan.json --farm ./farm --record runs.txt --build 'beta 7'; }

expect_printed_runs_in_report() {
  grep '^[0-9]*\. ' printed | while read -r line; do
    grep -qxF "  $line" out || { echo "'$line' was printed, but not saved"; exit 1; }
  done
}

expect_finish() {
  expect_run 1
  expect_printed_runs_in_report
  grep -q '^  lang=ar, size=xl (failed in runs [0-9, ]*)$' out
  grep -qx '40 pairs: 39 covered, 1 failing, 0 untested, 0 forbidden' out
}

# A second run is kept out, but not a report, and not by the farm's programs that outlive a kill.
touch hold
"$PROGRAM" run plan.json --farm ./farm --record runs.txt --build 'beta 7' > /dev/null 2> printed &
tool=$!
for _ in $(seq 300); do
  if [ -s printed ]; then break; fi
  sleep 0.1
done
expect_run 2
grep -qx 'pairs: runs.txt: another run is using it' err
"$PROGRAM" report plan.json --record runs.txt --build 'beta 7' | grep -q '^  1\. '
kill -KILL "$tool"
wait "$tool" || true
sed -i 's/-e hold/-e nothing/' farm
expect_finish
rm hold

# The file reaches its limit in the middle of an entry. Output goes to a pipe, which has no limit.
rm runs.txt
(
  ulimit -f 1
  code=0
  "$PROGRAM" run plan.json --farm ./farm --record runs.txt --build 'beta 7' || code=$?
  echo "exit code $code"
) 2>&1 | cat > printed
grep -q '^pairs: saving failed at run .*runs.txt' printed
grep -q '^40 pairs: ' printed
grep -qx 'exit code 2' printed
expect_finish
