#!/bin/sh
# A host can use the kernel's `pub` spec functions in claims of its own. This proves such claims in
# a host that has added this package. Its kernel is tiny, since its calls are proved again there.
set -e
package=$PWD
work=$(mktemp -d)
trap 'rm -r "$work"' EXIT
stet new "$work/host" tool empty
cd "$work/host"
stet add "$package" kiosk/kernel

cat > src/main.stet <<'END'
import kiosk/kernel { AppId, Command, Kernel, ServiceId }

type Board = Kernel<64, 1, 1>

const app = AppId(0)
const reader = ServiceId(0)

fn ask(edit board: Board, command: Command) {
  claim succeeds == (old board).can_request(0, 0)
  claim if succeeds { board.is_waiting(0, 0) and board.waiting(0, 0) == command }

  board.request(app, reader, command)
}

fn tick(edit board: Board) {
  claim board.device_is_later(0, 1, old board)

  board.pass_ticks(1)
}

fn collect(edit board: Board) -> Bool {
  claim result == (old board).has_callback(0)

  board.next_callback(app) is not none
}

fn start_over(edit board: Board) {
  claim not board.has_callback(0) and board.uncollected(0)[0] is none

  board.restart(app)
}

fn main() {
  var board = Board.new([64], [8])
  ask(edit board, Command { operation: 1 })
  tick(edit board)
  _ = collect(edit board)
  start_over(edit board)
}
END
stet prove ask tick collect start_over
