// Laws for the first two of the brief's three promises. The third is claimed by `Kernel.usage`.

part of proved

// One app running out of memory never makes another's request fail. If a request would be accepted
// now, it's accepted after the other apps have done anything at all, and been served.
pub fn is_accepted_after_others(
  edit board: Board,
  app: AppId,
  service: ServiceId,
  command: Command,
  limit: u16?,
  turns: [Turn],
) -> Bool {
  proved require u32(app) < 3 and board.request_refusal(u32(app), u32(service)) is none
  proved require every turn in turns { not turn.is_about(app) }
  claim result

  for turn in turns {
    invariant board.request_refusal(u32(app), u32(service)) is none

    _ = take_step(edit board, turn.app, turn.step)
  }

  board.request(app, service, command, limit) catch _ { return false }
  true
}

// Those get the same answer whether or not the other apps have first done anything at all. Time
// can pass too, short of withdrawing one of the app's own requests, which can end a `busy`.
pub fn is_answered_as_if_alone(edit board: Board, app: AppId, call: Call, turns: [Turn]) -> Bool {
  proved require u32(app) < 3
  proved require every turn in turns { not turn.is_about(app) }
  proved require outlasts(board, u32(app), turns.sum(turn => turn.step.ticks()))
  claim result

  var alone = copy board
  for at, turn in turns {
    invariant board.has_same_means(u32(app), alone)
    invariant outlasts(board, u32(app), turns[at..].sum(it => it.step.ticks()))

    // Like completing one of the app's own jobs, abandoning one can end a refusal as `busy`.
    if take_step(edit board, turn.app, turn.step)?.app == app { return true }
  }

  call.make(edit board, app) == call.make(edit alone, app)
}

// The other calls at which an app can find that its memory is full.
pub type Call =
  | resize_data(u32)
  | lend(service: ServiceId, address: u32, size: u32)
  | subscribe(service: ServiceId, handler: u32?)

fn Call.make(self, edit board: Board, app: AppId) -> Refusal? {
  claim result == @expected(old board, app)

  match self {
    :resize_data(size) => board.resize_data(app, size)
    :lend(service, address, size) => board.lend(app, service, address, size)
    :subscribe(service, handler) => board.subscribe(app, service, handler)
  } catch refusal {
    return refusal
  }

  none
}

spec fn Call.expected(self, board: Board, app: AppId) -> Refusal? {
  match self {
    :resize_data(size) => board.resize_refusal(u32(app), size)
    :lend(service, address, size) => board.lend_refusal(u32(app), u32(service), address, size)
    :subscribe(service, handler) => board.subscribe_refusal(u32(app), u32(service), handler)
  }
}

// A completion meant for an app's earlier life is never delivered after its restart, warm or not.
// Whatever the apps and drivers do next, it has no callback until a job from a later life has
// ended, except that it can hear `canceled` once it has canceled, and `timed_out` once it has given
// a limit.
pub fn hears_nothing_after_restart(
  edit board: Board,
  app: AppId,
  is_warm: Bool,
  turns: [Turn],
) -> Bool {
  spec earlier_life = (old board).life(app)
  proved require u32(app) < 3
  proved require every turn in turns {
    if turn.step is :complete(job, _) and job.app == app { job.life <= earlier_life }
  }

  claim result

  life = board.life(app)
  if is_warm { board.warm_restart(app) } else { board.restart(app) }
  var has_canceled = false, has_given_limit = false
  for turn in turns {
    invariant board.life(app) > earlier_life
    invariant every service in 0..3 {
      match board.stage(u32(app), service) {
        :waiting(request) => request.ticks_left is none or has_given_limit
        :ended(:canceled) => has_canceled
        :ended(:timed_out) => has_given_limit
        :ended(_) => false
        :idle | :running => true
      }
    }

    if turn.app == app and turn.step is :cancel(_) { has_canceled = true }
    if turn.app == app and turn.step is :request(_, _, some(_)) { has_given_limit = true }
    spec before = board
    abandoned = take_step(edit board, turn.app, turn.step)
    if abandoned is some(job) and job.app == app and job.life > life { return true }

    // These steps make the proof quicker.
    prove every service in 0..3 { turn.explains(u32(app), service, board, before) }
    prove every service in 0..3 {
      if turn.step == :abandon_job(ServiceId(u32(service))) {
        not before.is_serving(u32(app), service)
      }
    }
  }

  callback = board.next_callback(app) else return true
  (callback.ending is :canceled and has_canceled)
    or (callback.ending is :timed_out and has_given_limit)
}
