#!/bin/sh
# Builds README.md's examples as they're shown, in a host that has added this package, and checks
# what they print.
set -e
package=$PWD
work=$(mktemp -d)
trap 'rm -r "$work"' EXIT
stet new "$work/host" tool empty
cd "$work/host"
stet add "$package" kiosk/kernel

# Prints the example that has this text.
example() {
  awk -v text="$1" '
    /^```stet/ { block = ""; next }
    /^```/ { if (index(block, text)) printf "%s", block; next }
    { block = block $0 "\n" }
  ' "$package/README.md"
}

# Runs src/main.stet, which has to print the lines on standard input.
expect_output() {
  stet build --dev -o "$work/program" < /dev/null
  "$work/program" < /dev/null > "$work/printed"
  diff - "$work/printed"
}

example 'fn settle(' > src/main.stet
expect_output <<'END'
service 0: asked 50, answered 10
service 0: asked 75, answered 10
END

example 'board.next_callback(payment)' > src/main.stet
expect_output <<'END'
handler 7 gets 50
END
