#!/bin/sh
# Runs the built program, $PROGRAM, on five phones and 14 more settings of four choices. One choice
# passes its first run and fails every later one, and nothing else fails.
set -eu
. "$(dirname "$0")/common.sh"

{
  printf '{"settings": {"phone": [%s]' "$(choices 5)"
  for n in $(seq 14); do printf ', "s%s": [%s]' "$n" "$(choices 4)"; done
  printf '}}'
} > plan.json

for broken in phone=c2 s7=c3; do
  cat > farm <<END
#!/bin/sh
case " \$* " in
  *" $broken "*) if mkdir $broken 2>/dev/null; then echo passed; else echo failed; fi ;;
  *) echo passed ;;
esac
END
  chmod +x farm

  code=0
  timeout -k 1 10 "$PROGRAM" run plan.json --farm ./farm > out 2> err || code=$?
  [ "$code" = 1 ] || { echo "$broken: exit code $code after $(wc -l < err) runs"; exit 1; }
  [ "$(wc -l < err)" -le 400 ] || { echo "$broken: $(wc -l < err) runs"; exit 1; }
  grep "^  $broken may have broken down" out
  if grep '^Likely causes' out; then exit 1; fi
done
