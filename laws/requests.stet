// Laws about what becomes of a request.

part of proved

// A waiting app is served, with the command that it asked for, before any other app is served
// twice. That holds whatever it and the others do meanwhile, unless it crashes, restarts or cancels
// the request, or more ticks pass than are left of its limit.
pub fn is_served_in_turn(
  edit board: Board,
  app: AppId,
  service: ServiceId,
  command: Command,
  limit: u16?,
  turns: [Turn],
) -> Bool {
  proved require u32(app) < 3 and u32(service) < 3
  proved require board.stage(u32(app), u32(service))
    == :waiting(Request { command, ticks_left: limit })
  claim result

  life = board.life(app)
  var was_served = [false; 3], ticks_left = limit
  for turn in turns {
    invariant board.stage(u32(app), u32(service)) == :waiting(Request { command, ticks_left })
    invariant board.life(app) == life and not board.has_crashed(app)
    invariant every other in 0..3 {
      if was_served[other] {
        board.place_in_line(other, u32(service)) > board.place_in_line(u32(app), u32(service))
      }
    }

    if turn.app == app and turn.step == :cancel(service) { break }
    if ticks_left is some(left) {
      ticks_left = some(u16.of(Int(left) - turn.step.ticks()) else break)
    }

    if turn.step is :start_job(started) and started == service {
      job = board.start_job(service) else continue
      if job.app == app { return job.command == command }
      if replace(edit was_served[u32(job.app)], true) { return false }
    } else {
      _ = take_step(edit board, turn.app, turn.step)
      if board.life(app) != life or board.has_crashed(app) { break }
    }
  }

  true
}

// The laws below follow one request through anything at all, short of the app's next request to
// that service. The turns can stop anywhere, so each law holds at every point in a run.

// If the app is told that its request was withdrawn, no driver ever got it. Nor does one get any
// request twice.
pub fn never_starts_if_withdrawn(edit board: Board, ask: Ask, turns: [Turn]) -> Story {
  proved require ask.is_accepted_by(board) and ask.is_last_in(turns)
  claim result.starts <= 1
  claim if result.was_withdrawn or result.ending is some(:canceled | :timed_out) {
    result.starts == 0
  }

  Story.of(edit board, ask, turns)
}

// A request doesn't start after its limit has run out, and doesn't time out sooner.
pub fn keeps_to_its_limit(edit board: Board, ask: Ask, turns: [Turn]) -> Story {
  proved require ask.is_accepted_by(board) and ask.is_last_in(turns)
  claim result.is_of(ask)
  claim if ask.limit is some(ticks) { result.started_at <= ticks }
  claim if result.ending is some(:timed_out) { result.is_overdue() }
  claim if board.lives_on(u32(ask.app), old board)
      and result.starts == 0
      and not result.has_canceled {
    (board.stage(u32(ask.app), u32(ask.service)) is :waiting(_)) == not result.is_overdue()
  }

  Story.of(edit board, ask, turns)
}

// While its app lives, a job is asked to stop exactly when it has been canceled or its limit has
// run out. Its status counts the ticks since it started.
pub fn is_asked_to_stop_when_due(edit board: Board, ask: Ask, turns: [Turn]) -> Story {
  proved require ask.is_accepted_by(board) and ask.is_last_in(turns)
  claim result.is_of(ask)
  claim if board.stage(u32(ask.app), u32(ask.service)) is :running { result.has_true_status(board) }

  Story.of(edit board, ask, turns)
}

// No request ever has two callbacks, counting those that are queued and those that were collected.
pub fn never_hears_twice(edit board: Board, ask: Ask, turns: [Turn]) -> Story {
  proved require ask.is_accepted_by(board) and ask.is_last_in(turns)
  claim result.is_of(ask) and result.callbacks_so_far(board) <= 1

  story = Story.of(edit board, ask, turns)
  proof board.count_callbacks(u32(ask.app), ask.service)
  story
}

// A subscribed app has one callback once its request has ended, however it ended, and none before.
// It can subscribe before it asks, or at any point until the request ends. That point is between
// the earlier turns and the later ones, and it then has to live on and stay subscribed.
pub fn hears_once(edit board: Board, ask: Ask, earlier: [Turn], later: [Turn]) -> ProofOnly<Bool> {
  proved require ask.is_accepted_by(board) and ask.is_last_in(earlier) and ask.is_last_in(later)
  proved require every turn in later { not turn.unsubscribes(ask.app, ask.service) }
  claim result

  (app, service) = (u32(ask.app), u32(ask.service))
  var story = Story.of(edit board, ask, earlier)
  spec between = board
  story.take_turns(edit board, later)
  proof board.count_callbacks(app, ask.service)
  proof_only(
    if between.header(app, service).handler is not none
        and between.stage(app, service) is :waiting(_) | :running
        and board.lives_on(app, between) {
      story.callbacks_so_far(board)
        == if board.stage(app, service) is :waiting(_) | :running { 0 } else { 1 }
    }
  )
}
