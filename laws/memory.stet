// Laws about what an app and a driver can reach.

part of proved

// A driver is passed exactly its own state and the bytes that it was lent, and what it writes to
// them is what's kept.
pub fn opens_only_its_own(edit board: Board, job: Job, before: Opened, after: Opened) -> Bool {
  proved require board.is_current(job) and not board.is_from_an_ended_life(job)
  proved require before.is_for(job, board)
  proved require after.state.size == before.state.size and after.buffer.size == before.buffer.size
  claim result and after.is_for(job, board)

  board.enter(job, (edit state, edit buffer) => {
    if state != before.state or buffer != before.buffer { return false }
    state.copy_from(after.state)
    buffer.copy_from(after.buffer)
    true
  }) else false
}

// What a driver is passed, or what it leaves there.
pub data Opened { state: List<u8>, buffer: List<u8> }

spec fn Opened.is_for(self, job: Job, board: Board) -> Bool {
  loan = board.header(u32(job.app), u32(job.service)).loan
  @state == board.state(u32(job.app), u32(job.service))
    and @buffer == board.data(u32(job.app))[loan.start..loan.end]
}

// A driver runs once each time that its job is entered, and never for a job that's over or whose
// app has gone. A second run could pour or charge twice.
pub fn calls_its_driver_once(edit board: Board, job: Job) -> Int {
  claim result
    == if (old board).is_current(job) and not (old board).is_from_an_ended_life(job) {
      1
    } else {
      0
    }

  var calls = 0
  _ = board.enter(job, (edit _, edit _) => {
    calls += 1
    calls
  })

  calls
}

// After a warm restart, neither the app nor a driver can reach the data that it had before. Take
// any byte but zero that no service was keeping for it, and that nobody writes again. Whatever
// happens next, that byte is never in the app's data or a service's state, which are all that they
// can read.
pub fn forgets_its_data(edit board: Board, app: AppId, secret: u8, turns: [Turn]) {
  proved require u32(app) < 3 and secret != 0
  proved require every service in 0..3 { not board.state(u32(app), service).has(secret) }
  proved require every turn in turns { not turn.step.writes(secret) }
  claim is_out_of_reach(board, u32(app), secret)

  board.warm_restart(app)
  for turn in turns {
    invariant is_out_of_reach(board, u32(app), secret)

    keeps_out_of_reach(edit board, app, secret, turn)
  }
}

fn keeps_out_of_reach(edit board: Board, app: AppId, secret: u8, turn: Turn) {
  proved require u32(app) < 3 and secret != 0 and not turn.step.writes(secret)
  proved require is_out_of_reach(board, u32(app), secret)
  claim is_out_of_reach(board, u32(app), secret)

  // This is what `take_step` would do, but the proof is quicker with the driver on its own.
  if turn.step is :enter(job, byte) and job.app == app {
    _ = board.enter(job, (edit state, edit buffer) => {
      state.fill(byte)
      buffer.fill(byte)
    })

    prove not board.data(u32(app)).has(secret)
    prove every service in 0..3 { not board.state(u32(app), service).has(secret) }
    return
  }

  _ = take_step(edit board, turn.app, turn.step)
  prove if not board.lives_on(u32(app), old board) { board.data(u32(app)).is_empty() } by {
    cases turn.step
  }

  prove every service in 0..3 {
    board.state(u32(app), service) == (old board).state(u32(app), service)
      or not board.has_record(u32(app), service)
  } by {
    cases turn.step
  }

  prove not board.data(u32(app)).has(secret) by { cases turn.step }
}

spec fn is_out_of_reach(board: Board, app: Int, secret: u8) -> Bool {
  not board.data(app).has(secret)
    and every service in 0..3 { not board.state(app, service).has(secret) }
}
