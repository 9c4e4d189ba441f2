// The steps that a run of the kernel is made of. The laws about whole runs are in laws/, grouped as
// they are under README.md's "What's proved". They're only here for their proofs, and can't be
// imported by the package's users.

part laws/promises, laws/memory, laws/requests, laws/story, laws/jobs, laws/safety

import ./kernel { AppId, Command, Ending, Job, Kernel, Refusal, ServiceId, Uncollected }
import ./process
import ./record { Request }

// A proof is for one size of kernel at a time, so the laws use a kiosk's.
pub type Board = Kernel<32768, 3, 3>

// Everything that an app can do, or that can be done to it or for it.
pub type Step =
  | resize_data(u32)
  | load(u32)
  | store(address: u32, bytes: List<u8>)
  | lend(service: ServiceId, address: u32, size: u32)
  | subscribe(service: ServiceId, handler: u32?)
  | request(service: ServiceId, command: Command, limit: u16?)
  | cancel(ServiceId)
  | next_callback
  | crash
  | restart
  | warm_restart
  | start_job(ServiceId)
  | enter(job: Job, byte: u8)
  | complete(job: Job, value: u32)
  | abandon_job(ServiceId)
  | pass_ticks(u32)

fn Step.ticks(self) -> u32 {
  if self is :pass_ticks(ticks) { ticks } else { 0 }
}

spec fn Step.writes(self, byte: u8) -> Bool {
  match self {
    :store(_, bytes) => bytes.has(byte)
    :enter(_, written) => written == byte
    else => false
  }
}

// A step, and the app that takes it. A driver's steps name their own app or service instead.
pub data Turn { app: AppId, step: Step }

// Whether the app itself takes the turn, or a driver works on one of its jobs.
spec fn Turn.is_about(self, app: AppId) -> Bool {
  match @step {
    :start_job(_) | :abandon_job(_) | :pass_ticks(_) => false
    :enter(job, _) | :complete(job, _) => job.app == app
    else => @app == app
  }
}

spec fn Turn.asks(self, app: AppId, service: ServiceId) -> Bool {
  @app == app and @step is :request(id, _, _) and id == service
}

spec fn Turn.unsubscribes(self, app: AppId, service: ServiceId) -> Bool {
  @app == app and @step == :subscribe(service, none)
}

// Takes one step, and carries on if it's refused. If that abandons a job, it returns the job.
pub inline fn take_step(edit board: Board, app: AppId, step: Step) -> Job? {
  claim never allocates
  claim terminates
  claim every other in 0..3 {
    if not (Turn { app, step }).is_about(AppId(u32(other))) {
      (board.has_same_means(other, old board)
          or result?.app == AppId(u32(other))
          or not outlasts(old board, other, step.ticks()))
        and every service in 0..3 {
          if (old board).request_refusal(other, service) is none {
            board.request_refusal(other, service) is none
          }
        }
    }
  }

  claim every service in 0..3 {
    if step != :start_job(ServiceId(u32(service))) {
      every other in 0..3 {
        board.place_in_line(other, service) == (old board).place_in_line(other, service)
      }
    }
  }

  claim every other in 0..3 {
    every service in 0..3 {
      (Turn { app, step }).explains(other, service, board, old board)
    }
  } by {
    cases step
  }

  match step {
    :resize_data(size) => board.resize_data(app, size) catch _ {}
    :load(address) => {
      var word = [u8(0); 4]
      board.load(app, address, edit word) catch _ {}
    }
    :store(address, bytes) => board.store(app, address, bytes) catch _ {}
    :lend(service, address, size) => board.lend(app, service, address, size) catch _ {}
    :subscribe(service, handler) => board.subscribe(app, service, handler) catch _ {}
    :request(service, command, limit) => board.request(app, service, command, limit) catch _ {}
    :cancel(service) => _ = board.cancel(app, service) catch _ {}
    :next_callback => _ = board.next_callback(app)
    :crash => board.crash(app)
    :restart => board.restart(app)
    :warm_restart => board.warm_restart(app)
    :start_job(service) => _ = board.start_job(service)
    :enter(job, byte) => _ = board.enter(job, (edit state, edit buffer) => {
      state.fill(byte)
      buffer.fill(byte)
    })
    :complete(job, value) => _ = board.complete(job, value)
    :abandon_job(service) => return board.abandon_job(service)
    :pass_ticks(ticks) => board.pass_ticks(ticks)
  }

  none
}

// Whether the turn accounts for the stage that the app's request to the service has got to.
spec fn Turn.explains(self, app: Int, service: Int, board: Board, before: Board) -> Bool {
  header = before.header(app, service)
  (now, was) = (board.stage(app, service), header.stage())
  if not board.lives_on(app, before) { return now is :idle }
  is_own = u32(@app) == app
  match @step {
    :request(id, command, limit) if is_own and u32(id) == service and was is :idle =>
      now is :idle or now == :waiting(Request { command, ticks_left: limit })
    :cancel(id) if is_own and u32(id) == service and was is :waiting(_) =>
      now == header.stage_after(:canceled)
    :pass_ticks(ticks) => board.header(app, service).is_later(ticks, header)
    :start_job(id) if u32(id) == service and was is :waiting(_) => now == was or now is :running
    :complete(job, value)
      if u32(job.app) == app
        and u32(job.service) == service
        and before.is_current(job)
        and not before.is_from_an_ended_life(job) =>
          was is :running and now == header.stage_after(:completed(value))
    :abandon_job(id) if u32(id) == service and before.is_serving(app, service) =>
      was is :running and now == header.stage_after(:abandoned)
    :next_callback if is_own and was is :ended(_) => now == was or now is :idle
    :subscribe(id, none) if is_own and u32(id) == service and was is :ended(_) => now is :idle
    else => now == was
  }
}

// Whether none of the app's waiting requests would time out in that many ticks.
spec fn outlasts(board: Board, app: Int, ticks: Int) -> Bool {
  every service in 0..3 {
    if board.stage(app, service) is :waiting(request) and request.ticks_left is some(left) {
      ticks <= left
    }
  }
}
