#!/bin/sh
# Checks that a helper that's started as README.md says outlives a run of the built program,
# $PROGRAM, even if the run ends at once.
set -eu

line=$(grep '^    setsid ' "$(dirname "$0")/../README.md")

mkdir bin lived

# It only reports once the campaign is over.
cat > bin/helper <<'END'
#!/bin/sh
for _ in $(seq 300); do
  if [ -e over ]; then touch "lived/$$"; exit; fi
  sleep 0.1
done
END

# This is as slow as on a busy machine, so a line that only works by winning a race fails here.
printf '#!/bin/sh\nsleep 0.1\nexec %s "$@"\n' "$(command -v setsid)" > bin/setsid
chmod +x bin/*
PATH=$PWD/bin:$PATH

# This takes 20 runs.
printf '{"settings": {"phone": ["a"], "lang": [%s]}}' "$(seq -f '"%g"' -s , 20)" > plan.json
printf '%s\necho passed\n' "$line" > phone=a
"$PROGRAM" run plan.json --farm sh > out 2> err
grep -x '20 runs: 20 passed, 0 failed, 0 lost' out

touch over
for _ in $(seq 100); do
  if [ "$(ls lived | wc -l)" = 20 ]; then exit 0; fi
  sleep 0.1
done

echo "only $(ls lived | wc -l) of 20 helpers outlived their runs"
exit 1
