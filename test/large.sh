#!/bin/sh
# Runs the built program, $PROGRAM, on a plan far larger than a team is likely to write: 30 phones,
# 30 languages and 18 more settings of 4 choices, with a restriction between each neighboring two.
set -eu
. "$(dirname "$0")/common.sh"

{
  printf '{"settings": {"phone": [%s], "language": [%s]' "$(choices 30)" "$(choices 30)"
  for n in $(seq 18); do printf ', "s%s": [%s]' "$n" "$(choices 4)"; done
  printf '}, "forbidden": [{"phone": ["c1"], "language": ["c1"]}'
  for n in $(seq 17); do printf ', {"s%s": ["c1"], "s%s": ["c2"]}' "$n" $((n + 1)); done
  printf ']}'
} > plan.json

# There are 30 * 30 + 2 * 30 * 72 + 153 * 16 pairs, and no design has fewer than 899 runs.
"$PROGRAM" plan plan.json > out
tail -n 1 out | grep -x '7668 pairs: 18 forbidden, 7650 to cover in 899 runs'

cat > farm <<'END'
#!/bin/sh
case "$*" in
  phone=c7\ *) echo gone ;;
  *\ language=c3\ *\ s9=c4\ *) echo failed ;;
  *) echo passed ;;
esac
END
chmod +x farm

# The phone that has gone has 30 + 72 pairs.
expect_report() {
  summary=$1
  shift
  expect_exit 1 "$@" plan.json
  grep '^  language=c3, s9=c4 (failed in runs' out
  tail -n 1 out | grep -x "7668 pairs: $summary, 18 forbidden"
}

without_c7='7547 covered, 1 failing, 102 untested'
expect_report "$without_c7" run --farm ./farm
expect_report "$without_c7" run --farm ./farm --record runs.txt --build 1
expect_report "$without_c7" report --record runs.txt --build 1

# When it's back, it's the only phone with anything to run.
sed -i '/echo gone/d' farm
expect_report '7649 covered, 1 failing, 0 untested' run --farm ./farm --record runs.txt --build 1
if grep -v 'phone=c7,' err; then exit 1; fi

# The next build retests each failure, and they've all been mended.
failures=$(sed -n 's/^  [0-9]*\. failed: //p' out | sort -u | wc -l)
sed -i '/echo failed/d' farm
"$PROGRAM" run plan.json --farm ./farm --record runs.txt --build 2 --retest 1 > out 2> err
[ "$(grep -c ' (passed in run [0-9]*)$' out)" = "$failures" ]
"$PROGRAM" report plan.json --record runs.txt --build 2 --retest 1 > out
[ "$(grep -c ' (passed in run [0-9]*)$' out)" = "$failures" ]
