#!/bin/sh
# Builds the demo, and checks that each script prints what's in the .out file beside it.
set -e
work=$(mktemp -d)
trap 'rm -r "$work"' EXIT
stet build demo/main.stet -o "$work/kiosk"

for script in demo/scripts/*.txt; do
  "$work/kiosk" "$script" > "$work/printed"
  diff "${script%.txt}.out" "$work/printed"
done

printf 'valve start\nvalve explode\n' > "$work/bad.txt"
status=0
"$work/kiosk" "$work/bad.txt" > /dev/null 2> "$work/errors" || status=$?
test "$status" = 1
grep -q "line 2: that isn't a command" "$work/errors"
