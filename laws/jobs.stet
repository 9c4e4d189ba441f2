// Laws about what follows the end of a job.

part of proved

// Abandoning frees a service for any app that's waiting, whatever became of its driver or its app.
pub fn serves_after_abandoning(edit board: Board, service: ServiceId) -> Bool {
  proved require u32(service) < 3
  claim result == any app in 0..3 { (old board).stage(app, u32(service)) is :waiting(_) }

  _ = board.abandon_job(service)

  // This step makes the proof quicker.
  prove every app in 0..3 { board.lives_on(app, old board) }

  board.start_job(service) is not none
}

// A job that has been completed or abandoned is over for good. Whatever happens next, it isn't
// abandoned, and its driver can do nothing with it. So it can't queue a second callback.
pub fn stays_over(
  edit board: Board,
  job: Job,
  completed_with: u32?,
  turns: [Turn],
  late_value: u32,
) -> Bool {
  proved require board.is_current(job)
  claim result

  if completed_with is some(value) {
    _ = board.complete(job, value)
  } else if board.abandon_job(job.service) != job {
    return false
  }

  for turn in turns {
    invariant board.is_over(job)

    spec before = board
    abandoned = take_step(edit board, turn.app, turn.step)

    // These steps make the proof quicker.
    prove if abandoned is some(it) { before.is_current(it) }
    prove not before.is_current(job)
    if abandoned == job { return false }
  }

  ignores_a_late_driver(edit board, job, late_value)
}

fn ignores_a_late_driver(edit board: Board, job: Job, value: u32) -> Bool {
  proved require board.is_over(job)
  claim result and identical(board, old board)

  calls_its_driver_once(edit board, job) == 0 and board.complete(job, value) is :not_running
}

// Each completed job's callback is collected by its app or reported to the host, exactly once,
// unless the app unsubscribes first. `owed` is the job that the service last completed for the app,
// until one of those happens. Through any run, each of them finds just what's owed.
pub fn loses_no_completed_job(
  edit board: Board,
  app: AppId,
  service: ServiceId,
  turns: [Turn],
) -> Bool {
  proved require u32(app) < 3 and u32(service) < 3 and owes(board, u32(app), u32(service), none)
  claim result

  var owed: Uncollected? = none
  for turn in turns {
    // The kernel keeps just what's owed, for the host and for the app.
    invariant owes(board, u32(app), u32(service), owed)

    if not keeps_account(edit board, app, service, turn, edit owed) { return false }
  }

  board.restart(app)[u32(service)] == owed
}

// Takes a turn, and returns whether what the app or the host heard in it was what was owed.
fn keeps_account(
  edit board: Board,
  app: AppId,
  service: ServiceId,
  turn: Turn,
  edit owed: Uncollected?,
) -> Bool {
  proved require u32(app) < 3 and u32(service) < 3 and owes(board, u32(app), u32(service), owed)
  claim result and owes(board, u32(app), u32(service), owed)

  is_own = turn.app == app
  match turn.step {
    :complete(job, value) if job.app == app and job.service == service => {
      if board.complete(job, value) is not :queued { return true }
      replace(edit owed, Uncollected { service, command: job.command, value }) is none
    }
    :next_callback if is_own => {
      callback = board.next_callback(app) else return owed is none or board.has_crashed(app)
      if callback.service != service { return true }
      :completed(value) = callback.ending else return owed is none
      owed.take()?.value == value
    }
    :subscribe(id, none) if is_own and id == service => {
      board.subscribe(app, service, none) catch _ { return true }
      owed = none
      true
    }
    :crash if is_own => board.crash(app)[u32(service)] == owed.take()
    :restart if is_own => board.restart(app)[u32(service)] == owed.take()
    :warm_restart if is_own => board.warm_restart(app)[u32(service)] == owed.take()
    else => {
      _ = take_step(edit board, turn.app, turn.step)
      prove turn.explains(u32(app), u32(service), board, old board)
      prove board.uncollected(u32(app))[u32(service)] == owed by { cases turn.step }
      prove board.lives_on(u32(app), old board) or board.has_crashed(app) by { cases turn.step }
      prove owes(board, u32(app), u32(service), owed) by { cases turn.step }
      true
    }
  }
}

// Whether this is the job that's kept for the host and, unless the app has crashed, queued for it.
spec fn owes(board: Board, app: Int, service: Int, owed: Uncollected?) -> Bool {
  board.uncollected(app)[service] == owed
    and if board.stage(app, service) is :ended(:completed(value)) {
      owed?.value == value
    } else {
      owed is none or board.has_crashed(AppId(u32(app)))
    }
}
