#!/bin/sh
# Builds the demo, and checks that each script prints what's in the .out file beside it, and what
# happens when it's run wrongly.
set -e
work=$(mktemp -d)
trap 'rm -r "$work"' EXIT
stet build demo/main.stet -o "$work/kiosk"

for script in demo/scripts/*.txt; do
  "$work/kiosk" "$script" > "$work/printed"
  diff "${script%.txt}.out" "$work/printed"
done

# Runs the demo on the arguments after these two, which are its exit code and its standard error.
expect_failure() {
  expected_status=$1
  expected_error=$2
  shift 2
  status=0
  "$work/kiosk" "$@" > "$work/printed" 2> "$work/errors" || status=$?
  test "$status" = "$expected_status"
  echo "$expected_error" | diff - "$work/errors"
}

expect_failure 2 'usage: kiosk SCRIPT'
expect_failure 2 'usage: kiosk SCRIPT' demo/scripts/sale.txt demo/scripts/sale.txt

printf 'valve start\nvalve explode\n' > "$work/bad.txt"
expect_failure 1 "line 2: that isn't a command" "$work/bad.txt"

printf '# note\n\ntick 1\ntick -1\ntick 1\n' > "$work/bad.txt"
expect_failure 1 "line 4: \"-1\" isn't a number in range" "$work/bad.txt"
diff - "$work/printed" <<'END'
# note

tick 1                               ok
END
