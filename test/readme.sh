#!/bin/sh
# Builds README.md's examples as they're shown, in a host that has added this package, and checks
# what they print. It plays README.md's script on the demo too.
set -e
package=$PWD
work=$(mktemp -d)
trap 'rm -r "$work"' EXIT
stet build --dev demo/main.stet -o "$work/kiosk"
stet new "$work/host" tool empty
cd "$work/host"
stet add "$package" kiosk/kernel

# Prints the first example that has this text.
example() {
  awk -v text="$1" '
    /^```[a-z]/ { block = ""; next }
    /^```/ { if (index(block, text)) { printf "%s", block; exit }; next }
    { block = block $0 "\n" }
  ' "$package/README.md"
}

# Runs src/main.stet, which has to print the lines on standard input.
expect_output() {
  stet build --dev -o "$work/program" < /dev/null
  "$work/program" < /dev/null > "$work/printed"
  diff - "$work/printed"
}

example '# Payment is charged' > "$work/first.txt"
"$work/kiosk" "$work/first.txt" > "$work/printed"
example 'serves payment' | diff - "$work/printed"

example 'fn settle(' > src/main.stet
expect_output <<'END'
service 0: asked 50, answered 10
service 0: asked 75, answered 10
END

example 'board.next_callback(payment)' > src/main.stet
expect_output <<'END'
handler 7 gets 50
END

# The timer gets a host whose valve keeps a total, and has poured 350 ml whenever it's stopped.
{
  echo 'import kiosk/kernel { AppId, Command, Kernel, ServiceId }'
  example 'fn on_timer('
  cat <<'END'

const app = AppId(0)
const valve = ServiceId(0)

type Board = Kernel<16384, 2, 1>

fn shut_the_valve() -> u32 { 350 }
fn reset_the_valve() -> u32 { 350 }

fn start_pour(limit: u16?) -> Board {
  var board = Board.new([8192, 8192], [8])
  board.subscribe(app, valve, 1)
  board.request(app, valve, Command { operation: 0, argument: 400 }, limit)
  _ = board.start_job(valve)
  board
}

// Pours 300 ml, and returns the total.
fn pour_more(edit board: Board) -> u64? {
  board.request(app, valve, Command { operation: 0, argument: 300 })
  board.enter(try board.start_job(valve), (edit state, edit _) => {
    state.store_le64(0, state.load_le64(0) + 300)
    state.load_le64(0)
  })
}

fn main() {}

test "a pour that's canceled or times out is counted" {
  is_canceled = each(true, false)
  var board = start_pour(limit: if is_canceled { none } else { 0 })
  if is_canceled { expect board.cancel(app, valve) == :stopping }
  on_timer(edit board, 1)
  expect board.next_callback(app)?.ending == :completed(350)
  expect pour_more(edit board) == 650
}

test "however the timer ends a pour, its water is counted once" (
  limit: u16?,
  is_canceled: Bool,
  timer_calls: List<u16>,
) {
  var board = start_pour(limit)
  if is_canceled { _ = board.cancel(app, valve) }
  for ticks in timer_calls { on_timer(edit board, ticks) }
  on_timer(edit board, longest_pour + 1)
  expect board.next_callback(app)?.ending is some(:completed(350) | :abandoned)
  expect pour_more(edit board) == 650
}

test "a pour whose app has gone is stopped, and isn't counted for the next life" {
  var board = start_pour(limit: none)
  board.warm_restart(app)
  on_timer(edit board, 1)
  expect board.next_callback(app) is none and pour_more(edit board) == 300
}
END
} > src/main.stet
stet test
