// Laws about what becomes of a request.

part of proved

// A waiting app is served, with the command that it asked for, before any other app is served
// twice. That holds whatever it and the others do meanwhile, unless it crashes, restarts or cancels
// the request, or more ticks pass than are left of its limit.
pub fn is_served_in_turn(
  edit board: Board,
  app: AppId,
  service: ServiceId,
  command: Command,
  limit: u16?,
  turns: [Turn],
) -> Bool {
  proved require u32(app) < 3 and u32(service) < 3
  proved require board.stage(u32(app), u32(service))
    == :waiting(Request { command, ticks_left: limit })
  claim result

  life = board.life(app)
  var was_served = [false; 3], ticks_left = limit
  for turn in turns {
    invariant board.stage(u32(app), u32(service)) == :waiting(Request { command, ticks_left })
    invariant board.life(app) == life and not board.has_crashed(app)
    invariant every other in 0..3 {
      if was_served[other] {
        board.place_in_line(other, u32(service)) > board.place_in_line(u32(app), u32(service))
      }
    }

    if turn.app == app and turn.step == :cancel(service) { break }
    if ticks_left is some(left) {
      ticks_left = some(u16.of(Int(left) - turn.step.ticks()) else break)
    }

    if turn.step is :start_job(started) and started == service {
      job = board.start_job(service) else continue
      if job.app == app { return job.command == command }
      if replace(edit was_served[u32(job.app)], true) { return false }
    } else {
      _ = take_step(edit board, turn.app, turn.step)
      if board.life(app) != life or board.has_crashed(app) { break }
    }
  }

  true
}

// Follows a request through anything at all, short of the app's next request to that service. The
// turns can stop anywhere, so these claims hold at every point in a run.
pub fn follow(
  edit board: Board,
  app: AppId,
  service: ServiceId,
  command: Command,
  limit: u16?,
  turns: [Turn],
) -> Story {
  proved require u32(app) < 3 and board.request_refusal(u32(app), u32(service)) is none
  spec is_subscribed = (old board).header(u32(app), u32(service)).handler is not none
  proved require every turn in turns { not turn.asks(app, service) }
  claim (result.app, result.service, result.limit) == (app, service, limit)

  // If the app is told that it was withdrawn, no driver ever got it. Nor does one get it twice.
  claim result.starts <= 1
  claim if result.was_withdrawn or result.ending is some(:canceled | :timed_out) {
    result.starts == 0
  }

  // It doesn't start after its limit has run out, and doesn't time out sooner.
  claim if limit is some(ticks) { result.started_at <= ticks }
  claim if result.ending is some(:timed_out) { result.is_overdue() }
  claim if board.lives_on(u32(app), old board) and result.starts == 0 and not result.has_canceled {
    (board.stage(u32(app), u32(service)) is :waiting(_)) == not result.is_overdue()
  }

  // Its job is asked to stop exactly when it has been canceled or its limit has run out.
  claim if board.stage(u32(app), u32(service)) is :running { result.is_watched(board) }

  // Once it has ended, however it ended, a subscribed app has one callback, queued or collected.
  claim result.callbacks + board.callbacks(u32(app)).count(it => it.service == service) <= 1
  claim if board.lives_on(u32(app), old board)
      and is_subscribed
      and turns.all(turn => not turn.unsubscribes(app, service)) {
    result.callbacks + board.callbacks(u32(app)).count(it => it.service == service)
      == if board.stage(u32(app), u32(service)) is :waiting(_) | :running { 0 } else { 1 }
  }

  board.request(app, service, command, limit) catch _ { panic("the app can make this request") }
  var story = Story { app, service, limit }
  for at, turn in turns {
    invariant story.fits(board)
    invariant board.life(app) >= (old board).life(app)
    invariant if board.lives_on(u32(app), old board) {
      story.is_accounted_for(board)
        and if is_subscribed and turns[..at].all(it => not it.unsubscribes(app, service)) {
          story.is_sure_to_be_told(board)
        }
    }

    story.take_turn(edit board, turn)
  }

  proof board.count_callbacks(u32(app), service)
  story
}

// A subscribed app hears of its job exactly once. While it lives, stays subscribed and doesn't ask
// again, the job is running, or has one callback queued, or has had one collected. This returns how
// many were collected.
pub fn hears_once(edit board: Board, job: Job, turns: [Turn]) -> Int {
  proved require board.is_current(job) and not board.is_from_an_ended_life(job)
  proved require board.header(u32(job.app), u32(job.service)).handler is not none
  proved require every turn in turns { not turn.moves_on_from(job) }
  claim board.is_from_an_ended_life(job) or result + untold(board, job) == 1

  var heard = 0
  for turn in turns {
    invariant heard + untold(board, job) == 1 and is_last_request(board, job)

    if hears_in(edit board, job, turn) { heard += 1 }
    if board.life(job.app) != job.life or board.has_crashed(job.app) { break }
  }

  heard
}

// Takes a turn, and returns whether the job's app collected a callback from the job's service.
fn hears_in(edit board: Board, job: Job, turn: Turn) -> Bool {
  proved require is_last_request(board, job) and not turn.moves_on_from(job)
  claim board.is_from_an_ended_life(job) or is_last_request(board, job)
  claim board.is_from_an_ended_life(job)
    or untold(board, job) == untold(old board, job) - if result { 1 } else { 0 }

  prove board.stage(u32(job.app), u32(job.service)) is not :waiting(_)
  if turn.app == job.app and turn.step is :next_callback {
    return board.next_callback(job.app)?.service == job.service
  }

  _ = take_step(edit board, turn.app, turn.step)
  prove if board.is_current(job) { (old board).is_current(job) }
  prove if board.lives_on(u32(job.app), old board) {
    board.header(u32(job.app), u32(job.service)).handler is not none
  }

  prove if board.lives_on(u32(job.app), old board) {
    board.stage(u32(job.app), u32(job.service)) is not :waiting(_)
  }

  prove if board.lives_on(u32(job.app), old board)
      and board.header(u32(job.app), u32(job.service)).progress is :running {
    board.is_current(job)
  }

  prove if board.lives_on(u32(job.app), old board) {
    untold(board, job) == untold(old board, job)
  } by {
    board.count_callbacks(u32(job.app), job.service)
    (old board).count_callbacks(u32(job.app), job.service)
  }

  false
}

// Whether the job's app is in the same life, is subscribed, and has asked that service for no more.
spec fn is_last_request(board: Board, job: Job) -> Bool {
  app = Int(u32(job.app))
  service = Int(u32(job.service))
  app < 3
    and service < 3
    and board.life(job.app) == job.life
    and not board.is_from_an_ended_life(job)
    and board.header(app, service).handler is not none
    and (board.is_current(job)
      or (board.is_over(job) and board.header(app, service).progress is :idle | :queued(_)))
}

// Whether the job's app unsubscribes from its service, or asks it for something else.
spec fn Turn.moves_on_from(self, job: Job) -> Bool {
  @unsubscribes(job.app, job.service) or @asks(job.app, job.service)
}

// How many callbacks from the job's service its app has to come, counting the job's if it's
// running.
spec fn untold(board: Board, job: Job) -> Int {
  queued = board.callbacks(u32(job.app)).count(it => it.service == job.service)
  if board.is_current(job) { queued + 1 } else { queued }
}
