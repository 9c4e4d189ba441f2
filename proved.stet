// Laws about whole runs of the kernel. This file is only here for its proofs, and can't be imported
// by the package's users. A proof is for one size of kernel at a time, so these use a kiosk's.

import ./kernel { AppId, Command, Ending, Job, Kernel, Refusal, ServiceId, Uncollected }
import ./process
import ./record { Request }

pub type Board = Kernel<32768, 3, 3>

pub fn boot(allotments: [u32; 3], state_sizes: [u32; 3]) -> Board {
  claim never allocates
  claim terminates
  claim never panics

  Board.new(allotments, state_sizes)
}

// Everything that an app can do, or that can be done to it or for it.
pub type Step =
  | resize_data(u32)
  | load(u32)
  | store(address: u32, bytes: List<u8>)
  | lend(service: ServiceId, address: u32, size: u32)
  | subscribe(service: ServiceId, handler: u32?)
  | request(service: ServiceId, command: Command, limit: u16?)
  | cancel(ServiceId)
  | next_callback
  | crash
  | restart
  | warm_restart
  | start_job(ServiceId)
  | enter(job: Job, byte: u8)
  | complete(job: Job, value: u32)
  | abandon_job(ServiceId)
  | pass_ticks(u32)

fn Step.ticks(self) -> u32 {
  if self is :pass_ticks(ticks) { ticks } else { 0 }
}

// Takes one step, and carries on if it's refused. If that abandons a job, it returns the job.
pub inline fn take_step(edit board: Board, app: AppId, step: Step) -> Job? {
  claim never allocates
  claim terminates
  claim every other in 0..3 {
    if not (Turn { app, step }).is_about(AppId(u32(other))) {
      (board.has_same_means(other, old board)
          or result?.app == AppId(u32(other))
          or not outlasts(old board, other, step.ticks()))
        and every service in 0..3 {
          if (old board).request_refusal(other, service) is none {
            board.request_refusal(other, service) is none
          }
        }
    }
  }

  claim every service in 0..3 {
    if step != :start_job(ServiceId(u32(service))) {
      every other in 0..3 {
        board.place_in_line(other, service) == (old board).place_in_line(other, service)
      }
    }
  }

  claim every other in 0..3 {
    every service in 0..3 {
      (Turn { app, step }).explains(other, service, board, old board)
    }
  } by {
    cases step
  }

  match step {
    :resize_data(size) => board.resize_data(app, size) catch _ {}
    :load(address) => {
      var word = [u8(0); 4]
      board.load(app, address, edit word) catch _ {}
    }
    :store(address, bytes) => board.store(app, address, bytes) catch _ {}
    :lend(service, address, size) => board.lend(app, service, address, size) catch _ {}
    :subscribe(service, handler) => board.subscribe(app, service, handler) catch _ {}
    :request(service, command, limit) => board.request(app, service, command, limit) catch _ {}
    :cancel(service) => _ = board.cancel(app, service) catch _ {}
    :next_callback => _ = board.next_callback(app)
    :crash => board.crash(app)
    :restart => board.restart(app)
    :warm_restart => board.warm_restart(app)
    :start_job(service) => _ = board.start_job(service)
    :enter(job, byte) => _ = board.enter(job, (edit state, edit buffer) => {
      state.fill(byte)
      buffer.fill(byte)
    })
    :complete(job, value) => _ = board.complete(job, value)
    :abandon_job(service) => return board.abandon_job(service)
    :pass_ticks(ticks) => board.pass_ticks(ticks)
  }

  none
}

// A step, and the app that takes it. A driver's steps name their own app or service instead.
pub data Turn { app: AppId, step: Step }

// Whether the turn accounts for the stage that the app's request to the service has got to.
spec fn Turn.explains(self, app: Int, service: Int, board: Board, before: Board) -> Bool {
  header = before.header(app, service)
  (now, was) = (board.stage(app, service), header.stage())
  if not board.lives_on(app, before) { return now is :idle }
  is_own = u32(@app) == app
  match @step {
    :request(id, command, limit) if is_own and u32(id) == service and was is :idle =>
      now is :idle or now == :waiting(Request { command, ticks_left: limit })
    :cancel(id) if is_own and u32(id) == service and was is :waiting(_) =>
      now == header.stage_after(:canceled)
    :pass_ticks(ticks) => board.header(app, service).is_later(ticks, header)
    :start_job(id) if u32(id) == service and was is :waiting(_) => now == was or now is :running
    :complete(job, value)
      if u32(job.app) == app
        and u32(job.service) == service
        and before.is_current(job)
        and not before.is_from_an_ended_life(job) =>
          was is :running and now == header.stage_after(:completed(value))
    :abandon_job(id) if u32(id) == service and before.is_serving(app, service) =>
      was is :running and now == header.stage_after(:abandoned)
    :next_callback if is_own and was is :ended(_) => now == was or now is :idle
    :subscribe(id, none) if is_own and u32(id) == service and was is :ended(_) => now is :idle
    else => now == was
  }
}

// Whether none of the app's waiting requests would time out in that many ticks.
spec fn outlasts(board: Board, app: Int, ticks: Int) -> Bool {
  every service in 0..3 {
    if board.stage(app, service) is :waiting(request) and request.ticks_left is some(left) {
      ticks <= left
    }
  }
}

// A completion meant for an app's earlier life is never delivered after its restart, warm or not.
// Whatever the apps and drivers do next, it has no callback until a job from a later life has
// ended, except that it can hear `canceled` once it has canceled, and `timed_out` once it has given
// a limit.
pub fn hears_nothing_after_restart(
  edit board: Board,
  app: AppId,
  is_warm: Bool,
  turns: [Turn],
) -> Bool {
  spec earlier_life = (old board).life(app)
  proved require u32(app) < 3
  proved require every turn in turns {
    if turn.step is :complete(job, _) and job.app == app { job.life <= earlier_life }
  }

  claim result

  life = board.life(app)
  if is_warm { board.warm_restart(app) } else { board.restart(app) }
  var has_canceled = false, has_given_limit = false
  for turn in turns {
    invariant board.life(app) > earlier_life
    invariant every service in 0..3 {
      match board.stage(u32(app), service) {
        :waiting(request) => request.ticks_left is none or has_given_limit
        :ended(:canceled) => has_canceled
        :ended(:timed_out) => has_given_limit
        :ended(_) => false
        :idle | :running => true
      }
    }

    if turn.app == app and turn.step is :cancel(_) { has_canceled = true }
    if turn.app == app and turn.step is :request(_, _, some(_)) { has_given_limit = true }
    spec before = board
    abandoned = take_step(edit board, turn.app, turn.step)
    if abandoned is some(job) and job.app == app and job.life > life { return true }

    // These steps make the proof quicker.
    prove every service in 0..3 { turn.explains(u32(app), service, board, before) }
    prove every service in 0..3 {
      if turn.step == :abandon_job(ServiceId(u32(service))) {
        not before.is_serving(u32(app), service)
      }
    }
  }

  callback = board.next_callback(app) else return true
  (callback.ending is :canceled and has_canceled)
    or (callback.ending is :timed_out and has_given_limit)
}

// After a warm restart, neither the app nor a driver can reach the data that it had before. Take
// any byte but zero that no service was keeping for it, and that nobody writes again. Whatever
// happens next, that byte is never in the app's data or a service's state, which are all that they
// can read.
pub fn forgets_its_data(edit board: Board, app: AppId, secret: u8, turns: [Turn]) {
  spec me = Int(u32(app))
  proved require me < 3 and secret != 0
  proved require every service in 0..3 { not board.state(me, service).has(secret) }
  proved require every turn in turns { not turn.step.writes(secret) }
  claim is_out_of_reach(board, me, secret)

  board.warm_restart(app)
  for turn in turns {
    invariant is_out_of_reach(board, me, secret)

    keeps_out_of_reach(edit board, app, secret, turn)
  }
}

fn keeps_out_of_reach(edit board: Board, app: AppId, secret: u8, turn: Turn) {
  spec me = Int(u32(app))
  proved require me < 3 and secret != 0 and not turn.step.writes(secret)
  proved require is_out_of_reach(board, me, secret)
  claim is_out_of_reach(board, me, secret)

  // This is what `take_step` would do, but the proof is quicker with the driver on its own.
  if turn.step is :enter(job, byte) and job.app == app {
    _ = board.enter(job, (edit state, edit buffer) => {
      state.fill(byte)
      buffer.fill(byte)
    })

    prove not board.data(me).has(secret)
    prove every service in 0..3 { not board.state(me, service).has(secret) }
    return
  }

  _ = take_step(edit board, turn.app, turn.step)
  prove if not board.lives_on(me, old board) { board.data(me).is_empty() } by { cases turn.step }
  prove every service in 0..3 {
    board.state(me, service) == (old board).state(me, service) or not board.has_record(me, service)
  } by {
    cases turn.step
  }

  prove not board.data(me).has(secret) by { cases turn.step }
}

spec fn is_out_of_reach(board: Board, app: Int, secret: u8) -> Bool {
  not board.data(app).has(secret)
    and every service in 0..3 { not board.state(app, service).has(secret) }
}

spec fn Step.writes(self, byte: u8) -> Bool {
  match self {
    :store(_, bytes) => bytes.has(byte)
    :enter(_, written) => written == byte
    else => false
  }
}

// One app running out of memory never makes another's request fail. If a request would be accepted
// now, it's accepted after the other apps have done anything at all, and been served.
pub fn is_accepted_after_others(
  edit board: Board,
  app: AppId,
  service: ServiceId,
  command: Command,
  limit: u16?,
  turns: [Turn],
) -> Bool {
  proved require u32(app) < 3 and board.request_refusal(u32(app), u32(service)) is none
  proved require every turn in turns { not turn.is_about(app) }
  claim result

  for turn in turns {
    invariant board.request_refusal(u32(app), u32(service)) is none

    _ = take_step(edit board, turn.app, turn.step)
  }

  board.request(app, service, command, limit) catch _ { return false }
  true
}

// The other calls at which an app can find that its memory is full.
pub type Call =
  | resize_data(u32)
  | lend(service: ServiceId, address: u32, size: u32)
  | subscribe(service: ServiceId, handler: u32?)

// Those get the same answer whether or not the other apps have first done anything at all. Time
// can pass too, short of withdrawing one of the app's own requests, which can end a `busy`.
pub fn is_answered_as_if_alone(edit board: Board, app: AppId, call: Call, turns: [Turn]) -> Bool {
  proved require u32(app) < 3
  proved require every turn in turns { not turn.is_about(app) }
  proved require outlasts(board, u32(app), turns.sum(turn => turn.step.ticks()))
  claim result

  var alone = copy board
  for at, turn in turns {
    invariant board.has_same_means(u32(app), alone)
    invariant outlasts(board, u32(app), turns[at..].sum(it => it.step.ticks()))

    // Like completing one of the app's own jobs, abandoning one can end a refusal as `busy`.
    if take_step(edit board, turn.app, turn.step)?.app == app { return true }
  }

  call.make(edit board, app) == call.make(edit alone, app)
}

fn Call.make(self, edit board: Board, app: AppId) -> Refusal? {
  claim result == @expected(old board, app)

  match self {
    :resize_data(size) => board.resize_data(app, size)
    :lend(service, address, size) => board.lend(app, service, address, size)
    :subscribe(service, handler) => board.subscribe(app, service, handler)
  } catch refusal {
    return refusal
  }

  none
}

spec fn Call.expected(self, board: Board, app: AppId) -> Refusal? {
  match self {
    :resize_data(size) => board.resize_refusal(u32(app), size)
    :lend(service, address, size) => board.lend_refusal(u32(app), u32(service), address, size)
    :subscribe(service, handler) => board.subscribe_refusal(u32(app), u32(service), handler)
  }
}

spec fn Turn.is_about(self, app: AppId) -> Bool {
  match @step {
    :start_job(_) | :abandon_job(_) | :pass_ticks(_) => false
    :enter(job, _) | :complete(job, _) => job.app == app
    else => @app == app
  }
}

// A waiting app is served, with the command that it asked for, before any other app is served
// twice. That holds whatever it and the others do meanwhile, unless it crashes, restarts or cancels
// the request, or more ticks pass than are left of its limit.
pub fn is_served_in_turn(
  edit board: Board,
  app: AppId,
  service: ServiceId,
  command: Command,
  limit: u16?,
  turns: [Turn],
) -> Bool {
  spec me = Int(u32(app))
  spec line = Int(u32(service))
  proved require me < 3 and line < 3
  proved require board.stage(me, line) == :waiting(Request { command, ticks_left: limit })
  claim result

  life = board.life(app)
  var was_served = [false; 3], ticks_left = limit
  for turn in turns {
    invariant board.stage(me, line) == :waiting(Request { command, ticks_left })
    invariant board.life(app) == life and not board.has_crashed(app)
    invariant every other in 0..3 {
      if was_served[other] {
        board.place_in_line(other, line) > board.place_in_line(me, line)
      }
    }

    if turn.app == app and turn.step == :cancel(service) { break }
    if ticks_left is some(left) {
      ticks_left = some(u16.of(Int(left) - turn.step.ticks()) else break)
    }

    if turn.step is :start_job(started) and started == service {
      job = board.start_job(service) else continue
      if job.app == app { return job.command == command }
      if replace(edit was_served[u32(job.app)], true) { return false }
    } else {
      _ = take_step(edit board, turn.app, turn.step)
      if board.life(app) != life or board.has_crashed(app) { break }
    }
  }

  true
}

// A job can't queue a second callback. Whatever happens after it's completed, it isn't abandoned,
// and completing it again does nothing.
pub fn is_completed_once(
  edit board: Board,
  job: Job,
  first: u32,
  second: u32,
  turns: [Turn],
) -> Bool {
  proved require board.is_current(job)
  claim result

  _ = board.complete(job, first)
  for turn in turns {
    invariant board.is_over(job)

    spec before = board
    abandoned = take_step(edit board, turn.app, turn.step)

    // These steps make the proof quicker.
    prove if abandoned is some(it) { before.is_current(it) } by { cases turn.step }
    prove board.is_over(job) by { cases turn.step }
    prove not before.is_current(job)
    prove abandoned != job
    if abandoned == job { return false }
  }

  prove not board.is_current(job)  // This makes the proof quicker too.
  board.complete(job, second) is :not_running
}

// Abandoning frees a service for any app that's waiting, whatever became of its driver or its app.
pub fn serves_after_abandoning(edit board: Board, service: ServiceId) -> Bool {
  proved require u32(service) < 3
  claim result == any app in 0..3 { (old board).stage(app, u32(service)) is :waiting(_) }

  _ = board.abandon_job(service)

  // These steps make the proof quicker.
  prove every app in 0..3 { board.lives_on(app, old board) }
  prove every app in 0..3 {
    (board.stage(app, u32(service)) is :waiting(_))
      == ((old board).stage(app, u32(service)) is :waiting(_))
  }

  board.start_job(service) is not none
}

// Whatever happens after a job is abandoned, it isn't abandoned again, and its driver can do
// nothing with it.
pub fn is_abandoned_for_good(
  edit board: Board,
  service: ServiceId,
  value: u32,
  turns: [Turn],
) -> Bool {
  claim result

  job = board.abandon_job(service) else return true
  for turn in turns {
    invariant board.is_over(job)

    if take_step(edit board, turn.app, turn.step) == job { return false }
  }

  ignores_a_late_driver(edit board, job, value)
}

fn ignores_a_late_driver(edit board: Board, job: Job, value: u32) -> Bool {
  proved require board.is_over(job)
  claim result and identical(board, old board)

  calls_its_driver_once(edit board, job) == 0 and board.complete(job, value) is :not_running
}

// A subscribed app hears of its job exactly once. While it lives, stays subscribed and doesn't ask
// again, the job is running, or has one callback queued, or has had one collected. This returns how
// many were collected.
pub fn hears_once(edit board: Board, job: Job, turns: [Turn]) -> Int {
  proved require board.is_current(job) and not board.is_from_an_ended_life(job)
  proved require board.header(u32(job.app), u32(job.service)).handler is not none
  proved require every turn in turns { not turn.moves_on_from(job) }
  claim board.is_from_an_ended_life(job) or result + untold(board, job) == 1

  var heard = 0
  for turn in turns {
    invariant heard + untold(board, job) == 1 and is_last_request(board, job)

    if hears_in(edit board, job, turn) { heard += 1 }
    if board.life(job.app) != job.life or board.has_crashed(job.app) { break }
  }

  heard
}

// Takes a turn, and returns whether the job's app collected a callback from the job's service.
fn hears_in(edit board: Board, job: Job, turn: Turn) -> Bool {
  proved require is_last_request(board, job) and not turn.moves_on_from(job)
  spec me = Int(u32(job.app))
  spec line = Int(u32(job.service))
  claim board.is_from_an_ended_life(job) or is_last_request(board, job)
  claim board.is_from_an_ended_life(job)
    or untold(board, job) == untold(old board, job) - if result { 1 } else { 0 }

  prove board.stage(me, line) is not :waiting(_)
  if turn.app == job.app and turn.step is :next_callback {
    return board.next_callback(job.app)?.service == job.service
  }

  _ = take_step(edit board, turn.app, turn.step)
  prove if board.is_current(job) { (old board).is_current(job) }
  prove if board.lives_on(me, old board) { board.header(me, line).handler is not none }
  prove if board.lives_on(me, old board) { board.stage(me, line) is not :waiting(_) }
  prove if board.lives_on(me, old board) and board.header(me, line).progress is :running {
    board.is_current(job)
  }

  prove if board.lives_on(me, old board) { untold(board, job) == untold(old board, job) } by {
    board.count_callbacks(me, job.service)
    (old board).count_callbacks(me, job.service)
  }

  false
}

// Whether the job's app is in the same life, is subscribed, and has asked that service for no more.
spec fn is_last_request(board: Board, job: Job) -> Bool {
  app = Int(u32(job.app))
  service = Int(u32(job.service))
  app < 3
    and service < 3
    and board.life(job.app) == job.life
    and not board.is_from_an_ended_life(job)
    and board.header(app, service).handler is not none
    and (board.is_current(job)
      or (board.is_over(job) and board.header(app, service).progress is :idle | :queued(_)))
}

// Whether the job's app unsubscribes from its service, or asks it for something else.
spec fn Turn.moves_on_from(self, job: Job) -> Bool {
  @unsubscribes(job.app, job.service) or @asks(job.app, job.service)
}

spec fn Turn.unsubscribes(self, app: AppId, service: ServiceId) -> Bool {
  @app == app and @step == :subscribe(service, none)
}

spec fn Turn.asks(self, app: AppId, service: ServiceId) -> Bool {
  @app == app and @step is :request(id, _, _) and id == service
}

// How many callbacks from the job's service its app has to come, counting the job's if it's
// running.
spec fn untold(board: Board, job: Job) -> Int {
  queued = board.callbacks(u32(job.app)).count(it => it.service == job.service)
  if board.is_current(job) { queued + 1 } else { queued }
}

// Each completed job's callback is collected by its app or reported to the host, exactly once,
// unless the app unsubscribes first. `owed` is the job that the service last completed for the app,
// until one of those happens. Through any run, each of them finds just what's owed.
pub fn loses_no_completed_job(
  edit board: Board,
  app: AppId,
  service: ServiceId,
  turns: [Turn],
) -> Bool {
  spec me = Int(u32(app))
  spec line = Int(u32(service))
  proved require me < 3 and line < 3 and owes(board, me, line, none)
  claim result

  var owed: Uncollected? = none
  for turn in turns {
    // The kernel keeps just what's owed, for the host and for the app.
    invariant owes(board, me, line, owed)

    if not keeps_account(edit board, app, service, turn, edit owed) { return false }
  }

  board.restart(app)[u32(service)] == owed
}

// Takes a turn, and returns whether what the app or the host heard in it was what was owed.
fn keeps_account(
  edit board: Board,
  app: AppId,
  service: ServiceId,
  turn: Turn,
  edit owed: Uncollected?,
) -> Bool {
  spec me = Int(u32(app))
  spec line = Int(u32(service))
  proved require me < 3 and line < 3 and owes(board, me, line, owed)
  claim result and owes(board, me, line, owed)

  is_own = turn.app == app
  match turn.step {
    :complete(job, value) if job.app == app and job.service == service => {
      if board.complete(job, value) is not :queued { return true }
      replace(edit owed, Uncollected { service, command: job.command, value }) is none
    }
    :next_callback if is_own => {
      callback = board.next_callback(app) else return owed is none or board.has_crashed(app)
      if callback.service != service { return true }
      :completed(value) = callback.ending else return owed is none
      owed.take()?.value == value
    }
    :subscribe(id, none) if is_own and id == service => {
      board.subscribe(app, service, none) catch _ { return true }
      owed = none
      true
    }
    :crash if is_own => board.crash(app)[u32(service)] == owed.take()
    :restart if is_own => board.restart(app)[u32(service)] == owed.take()
    :warm_restart if is_own => board.warm_restart(app)[u32(service)] == owed.take()
    else => {
      _ = take_step(edit board, turn.app, turn.step)
      prove turn.explains(me, line, board, old board)
      prove board.uncollected(me)[line] == owed by { cases turn.step }
      prove board.lives_on(me, old board) or board.has_crashed(app) by { cases turn.step }
      prove owes(board, me, line, owed) by { cases turn.step }
      true
    }
  }
}

// Whether this is the job that's kept for the host and, unless the app has crashed, queued for it.
spec fn owes(board: Board, app: Int, service: Int, owed: Uncollected?) -> Bool {
  board.uncollected(app)[service] == owed
    and if board.stage(app, service) is :ended(:completed(value)) {
      owed?.value == value
    } else {
      owed is none or board.has_crashed(AppId(u32(app)))
    }
}

// One request, and what its app and the drivers have seen of it so far.
pub data Story {
  app: AppId,
  service: ServiceId,
  limit: u16?,
  ticks: Int = 0,               // How many have passed since it was accepted.
  starts: Int = 0,              // How many times a driver got it.
  started_at: Int = 0,          // What `ticks` was then.
  has_canceled: Bool = false,   // Whether the app canceled it, whatever the answer.
  was_withdrawn: Bool = false,  // Whether the answer was `withdrawn`.
  callbacks: Int = 0,           // How many the app has collected from the service.
  ending: Ending? = none,       // What the last of those said.
}

// Follows a request through anything at all, short of the app's next request to that service. The
// turns can stop anywhere, so these claims hold at every point in a run.
pub fn follow(
  edit board: Board,
  app: AppId,
  service: ServiceId,
  command: Command,
  limit: u16?,
  turns: [Turn],
) -> Story {
  spec me = Int(u32(app))
  spec line = Int(u32(service))
  proved require me < 3 and board.request_refusal(me, line) is none
  spec is_subscribed = (old board).header(me, line).handler is not none
  proved require every turn in turns { not turn.asks(app, service) }
  claim (result.app, result.service, result.limit) == (app, service, limit)

  // If the app is told that it was withdrawn, no driver ever got it. Nor does one get it twice.
  claim result.starts <= 1
  claim if result.was_withdrawn or result.ending is some(:canceled | :timed_out) {
    result.starts == 0
  }

  // It doesn't start after its limit has run out, and doesn't time out sooner.
  claim if limit is some(ticks) { result.started_at <= ticks }
  claim if result.ending is some(:timed_out) { result.is_overdue() }
  claim if board.lives_on(me, old board) and result.starts == 0 and not result.has_canceled {
    (board.stage(me, line) is :waiting(_)) == not result.is_overdue()
  }

  // Its job is asked to stop exactly when it has been canceled or its limit has run out.
  claim if board.stage(me, line) is :running { result.is_watched(board) }

  // Once it has ended, however it ended, a subscribed app has one callback, queued or collected.
  claim result.callbacks + board.callbacks(me).count(it => it.service == service) <= 1
  claim if board.lives_on(me, old board)
      and is_subscribed
      and turns.all(turn => not turn.unsubscribes(app, service)) {
    result.callbacks + board.callbacks(me).count(it => it.service == service)
      == if board.stage(me, line) is :waiting(_) | :running { 0 } else { 1 }
  }

  board.request(app, service, command, limit) catch _ { panic("the app can make this request") }
  var story = Story { app, service, limit }
  for at, turn in turns {
    invariant story.fits(board)
    invariant board.life(app) >= (old board).life(app)
    invariant if board.lives_on(me, old board) {
      story.is_accounted_for(board)
        and if is_subscribed and turns[..at].all(it => not it.unsubscribes(app, service)) {
          story.is_sure_to_be_told(board)
        }
    }

    story.take_turn(edit board, turn)
  }

  proof board.count_callbacks(me, service)
  story
}

// Takes a turn, and notes what the app or a driver sees of the request in it.
fn Story.take_turn(edit self, edit board: Board, turn: Turn) {
  proved require @fits(board) and not turn.asks(@app, @service)
  claim @follows(old self, turn, board, old board)

  match turn.step {
    :start_job(service) if service == @service => if board.start_job(service)?.app == @app {
      @starts += 1
      @started_at = @ticks
    }
    :cancel(service) if service == @service and turn.app == @app => {
      answer = board.cancel(@app, service) catch _ { return }
      @has_canceled = true
      if answer is :withdrawn { @was_withdrawn = true }
    }
    :next_callback if turn.app == @app => {
      if board.next_callback(@app) is some(callback) and callback.service == @service {
        @callbacks += 1
        @ending = callback.ending
      }
    }
    :pass_ticks(ticks) => {
      board.pass_ticks(ticks)
      @ticks += ticks
    }
    else => @take_unseen_turn(edit board, turn)
  }
}

// Takes any other turn, in which there's nothing to note.
fn Story.take_unseen_turn(self, edit board: Board, turn: Turn) {
  proved require @fits(board) and not turn.asks(@app, @service)
  proved require turn.step is not :pass_ticks(_) and turn.step != :start_job(@service)
  proved require turn.app != @app
    or (turn.step is not :next_callback and turn.step != :cancel(@service))
  claim @follows(self, turn, board, old board)

  spec me = Int(u32(@app))
  spec line = Int(u32(@service))
  _ = take_step(edit board, turn.app, turn.step)
  prove turn.explains(me, line, board, old board)
  prove board.life(@app) >= (old board).life(@app)
  prove board.lives_on(me, old board)
      or board.life(@app) > (old board).life(@app)
      or board.has_crashed(@app) by {
    cases turn.step
  }

  prove if board.lives_on(me, old board)
      and not turn.unsubscribes(@app, @service)
      and (old board).header(me, line).handler is not none {
    board.header(me, line).handler is not none
  } by {
    cases turn.step
  }

  prove if board.stage(me, line) is :running {
    (old board).stage(me, line) is :running and board.lives_on(me, old board)
  }

  prove if board.stage(me, line) is :running { board.watch(line) == (old board).watch(line) } by {
    cases turn.step
  }

  prove if board.stage(me, line) is :running { board.is_serving(me, line) } by { cases turn.step }
  prove @fits(board)
}

spec fn Story.follows(self, earlier: Story, turn: Turn, board: Board, before: Board) -> Bool {
  (@app, @service, @limit) == (earlier.app, earlier.service, earlier.limit)
    and @fits(board)
    and if board.lives_on(u32(@app), before) {
      (if earlier.is_accounted_for(before) { @is_accounted_for(board) })
        and if earlier.is_sure_to_be_told(before) and not turn.unsubscribes(@app, @service) {
          @is_sure_to_be_told(board)
        }
    } else {
      board.life(@app) > before.life(@app)
        or (board.life(@app) == before.life(@app) and board.has_crashed(@app))
    }
}

// Whether what has been seen of the request agrees with the stage that the kernel has it at.
spec fn Story.fits(self, board: Board) -> Bool {
  (app, service) = (u32(@app), u32(@service))
  app < 3
    and service < 3
    and 0 <= @starts <= 1
    and 0 <= @callbacks <= 1
    and 0 <= @started_at <= @ticks
    and (if @limit is some(limit) { @started_at <= limit })
    and (if @was_withdrawn { @starts == 0 })
    and (if @ending is some(ending) { @callbacks == 1 and @can_end_as(ending) })
    and match board.stage(app, service) {
      :waiting(request) => @starts == 0
        and @callbacks == 0
        and not @has_canceled
        and not @was_withdrawn
        and @has_left(request.ticks_left)
      :running => @starts == 1
        and @callbacks == 0
        and @is_watched(board)
        and (@is_overdue() or @has_left(board.watch(service).ticks_left))
      :ended(ending) => @callbacks == 0 and @can_end_as(ending)
      :idle => true
    }
}

spec fn Story.is_overdue(self) -> Bool { @limit is some(limit) and @ticks > limit }

spec fn Story.has_left(self, ticks_left: u16?) -> Bool {
  if @limit is some(limit) {
    ticks_left is some(left) and left == limit - @ticks
  } else {
    ticks_left is none
  }
}

spec fn Story.can_end_as(self, ending: Ending) -> Bool {
  match ending {
    :completed(_) | :abandoned => @starts == 1
    :canceled => @starts == 0 and @was_withdrawn
    :timed_out => @starts == 0 and @is_overdue()
  }
}

// Whether the service's job is this request's, with the right age and a true reason to stop.
spec fn Story.is_watched(self, board: Board) -> Bool {
  service = u32(@service)
  board.is_serving(u32(@app), service)
    and board.watch(service).ticks == min(@ticks - @started_at, 4_294_967_295)
    and match board.reason_to_stop(service) {
      none => not @has_canceled and not @is_overdue()
      some(:canceled) => @has_canceled
      some(:timed_out) => @is_overdue()
      some(:app_gone) => false
    }
}

// Whether the request is still waiting, unless there's a reason why not.
spec fn Story.is_accounted_for(self, board: Board) -> Bool {
  board.stage(u32(@app), u32(@service)) is :waiting(_)
    or @starts == 1
    or @has_canceled
    or @is_overdue()
}

// Whether the app is subscribed, and has had its callback unless that's still to come.
spec fn Story.is_sure_to_be_told(self, board: Board) -> Bool {
  header = board.header(u32(@app), u32(@service))
  header.handler is not none and (header.progress is not :idle or @callbacks == 1)
}

// What a driver is passed, or what it leaves there.
pub data Opened { state: List<u8>, buffer: List<u8> }

// A driver is passed exactly its own state and the bytes that it was lent, and what it writes to
// them is what's kept.
pub fn opens_only_its_own(edit board: Board, job: Job, before: Opened, after: Opened) -> Bool {
  proved require board.is_current(job) and not board.is_from_an_ended_life(job)
  proved require before.is_for(job, board)
  proved require after.state.size == before.state.size and after.buffer.size == before.buffer.size
  claim result and after.is_for(job, board)

  board.enter(job, (edit state, edit buffer) => {
    if state != before.state or buffer != before.buffer { return false }
    state.copy_from(after.state)
    buffer.copy_from(after.buffer)
    true
  }) else false
}

spec fn Opened.is_for(self, job: Job, board: Board) -> Bool {
  loan = board.header(u32(job.app), u32(job.service)).loan
  @state == board.state(u32(job.app), u32(job.service))
    and @buffer == board.data(u32(job.app))[loan.start..loan.end]
}

// A driver runs once each time that its job is entered, and never for a job that's over or whose
// app has gone. A second run could pour or charge twice.
pub fn calls_its_driver_once(edit board: Board, job: Job) -> Int {
  claim result
    == if (old board).is_current(job) and not (old board).is_from_an_ended_life(job) {
      1
    } else {
      0
    }

  var calls = 0
  _ = board.enter(job, (edit _, edit _) => {
    calls += 1
    calls
  })

  calls
}

// Nothing that an app asks for can bring the kernel down, in any state. The host and the drivers
// only have to name apps and services that exist.
pub fn survives(edit board: Board, app: AppId, step: Step) {
  proved require u32(app) < 3
  proved require match step {
    :start_job(service) | :abandon_job(service) => u32(service) < 3
    :enter(job, _) | :complete(job, _) => u32(job.service) < 3
    else => true
  }

  claim never panics except [process.count_is_full]

  _ = take_step(edit board, app, step)
}

// Nor can a load of any size, or the host's reports. Like every step, they end and use no heap.
pub fn survives_reading(
  edit board: Board,
  app: AppId,
  service: ServiceId,
  address: u32,
  edit into: [u8],
) {
  proved require u32(app) < 3 and u32(service) < 3
  claim never panics
  claim never allocates
  claim terminates

  board.load(app, address, edit into) catch _ {}
  _ = (board.usage(app), board.life(app), board.has_crashed(app), board.status(service))
}
