// The calls by which a driver takes up a job, works on it and ends it.

part of kernel

// Takes up the request of the next app in turn. It returns none if nobody is waiting, or if the
// service's last job hasn't been completed or abandoned.
pub fn Kernel.start_job(edit self, service: ServiceId) -> Job? {
  claim if result is some(job) {
    @changed_only(job.app, old self)
  } else {
    identical(self, old self)
  }

  claim if result is some(job) {
    job.service == service and job.life == (old self).life(job.app) and @is_current(job)
  }

  claim every app in 0..app_count {
    every other in 0..service_count {
      if (old self).request_refusal(app, other) is none { @request_refusal(app, other) is none }
    }
  }

  // The request that it takes up is now running, and nothing else of that app's is different.
  claim if result is some(job) {
    app = u32(job.app)
    before = (old self).header(app, u32(service))
    before.progress is :waiting(request)
      and request.command == job.command
      and @services[u32(service)].watch == Watch { ticks_left: request.ticks_left }
      and @usage(job.app) == (old self).usage(job.app)
      and every other in 0..service_count {
        @has_record(app, other) == (old self).has_record(app, other)
          and @header(app, other)
            == if other == u32(service) {
              Header { ..before, progress: :running }
            } else {
              (old self).header(app, other)
            }
      }
  }

  // A free service starts a job if anyone is waiting. It picks the first in line, who then goes to
  // the back.
  claim (result is not none)
    == ((old @services)[u32(service)].job is none
      and any app in 0..app_count { (old self).stage(app, u32(service)) is :waiting(_) })
  claim if result is some(job) {
    (old self).stage(u32(job.app), u32(service)) is :waiting(_)
      and @place_in_line(u32(job.app), u32(service)) == app_count - 1
  }

  claim if result is some(job) {
    every app in 0..app_count {
      if app != u32(job.app) and (old self).stage(app, u32(service)) is :waiting(_) {
        @place_in_line(app, u32(service)) < (old self).place_in_line(app, u32(service))
      }
    }
  }

  claim every at, other in @services { at == u32(service) or other == (old @services)[at] }

  if @service(service).job is not none { return none }
  var turn = @service(service).next_turn
  for passed in 0..app_count {
    invariant identical(self, old self)
    invariant passed == app_count
      or (0 <= turn < app_count and @place_in_line(turn, u32(service)) == passed)
    invariant every other in 0..app_count {
      if (old self).place_in_line(other, u32(service)) < passed {
        (old self).stage(other, u32(service)) is not :waiting(_)
      }
    }

    app = AppId(u32(turn))
    turn = if turn + 1 < app_count { turn + 1 } else { 0 }
    request =
      @in_app(app, (edit process, edit memory) => process.begin(edit memory, service)) else continue

    // The proof shows that the apps are unaffected so far, and then by the change to the service.
    prove @changed_only(app, old self)
    prove @is_unaffected(u32(app), old self)
    prove every other in 0..app_count { @is_unaffected(other, old self) } by {
      if other != u32(app) { @left_alone_is_unaffected(other, old self) }
    }

    spec begun = self
    life = @life(app)
    edit serving = @service(service)
    job = Job { service, app, command: request.command, life, number: serving.jobs_started }
    watch = Watch { ticks_left: request.ticks_left }
    serving = Service { ..serving, job, watch, jobs_started: count_up(job.number), next_turn: turn }

    // Without these steps, the search is long and may not succeed.
    prove every other in 0..app_count { @is_unaffected(other, begun) } by {
      @left_alone_is_unaffected(other, begun)
    }

    prove @changed_only(app, old self)
    prove every other in 0..app_count { @is_unaffected(other, old self) }
    return job
  }

  none
}

// Passes `work` the service's state for the job's app, and then the buffer that the app has lent.
// If the job is over or the life that asked for it has ended, this returns none without calling
// `work`.
pub fn Kernel.enter<ram_size, app_count, service_count, R>(
  edit self,
  job: Job,
  work: fn(edit [u8], edit [u8]) -> R,
) -> R? {
  claim @changed_only(job.app, old self)
  claim if (old self).is_from_an_ended_life(job) { result is none and identical(self, old self) }
  claim (result is not none)
    == ((old self).is_current(job) and not (old self).is_from_an_ended_life(job))

  // Whatever `work` does, it changes no other service's state, and no data that wasn't lent.
  claim if result is not none {
    app = u32(job.app)
    loan = @header(app, u32(job.service)).loan
    (every other in 0..service_count {
      other == u32(job.service) or @state(app, other) == (old self).state(app, other)
    })
      and @data(app)[..loan.start] == (old self).data(app)[..loan.start]
      and @data(app)[loan.end..] == (old self).data(app)[loan.end..]
  } else {
    identical(self, old self)
  }

  if not @is_running(job) or @is_stale(job) { return none }
  shape = RecordShape { service: job.service, state_size: @service(job.service).state_size }
  some(
    @in_app(job.app, (edit process, edit memory) => process.layout.open(edit memory, shape, work))
  )
}

// Reports on the service's job, if it has one.
pub fn Kernel.status(self, service: ServiceId) -> Status? {
  claim u32(service) < service_count  // With any other id, the call doesn't return.
  claim result?.job == @services[u32(service)].job
  claim if result is some(status) {
    status.ticks == @services[u32(service)].watch.ticks
      and status.stop == @reason_to_stop(u32(service))
  }

  job = try @service(service).job
  watch = @service(service).watch
  stop = if watch.stop is none and @is_stale(job) { :app_gone } else { watch.stop }
  Status { job, ticks: watch.ticks, stop }
}

// Ends a job, so that the service can start another, and queues the app's callback with that value.
pub fn Kernel.complete(edit self, job: Job, value: u32) -> Outcome {
  claim @changed_only(job.app, old self)
  claim if (old self).is_from_an_ended_life(job) {
    result is :stale | :not_running and @left_alone(u32(job.app), old self)
  }

  claim if result is :not_subscribed { @request_refusal(u32(job.app), u32(job.service)) is none }

  // The callback joins the end of the queue. The job is then over, so it can't queue another.
  claim (result is :not_running) == not (old self).is_current(job)
  claim if result is not :not_running { @services[u32(job.service)].job is none and @is_over(job) }
  claim every at, other in @services { at == u32(job.service) or other == (old @services)[at] }
  claim if result is :not_running {
    identical(self, old self)
  } else {
    app = u32(job.app)
    (result is :stale) == (old self).is_from_an_ended_life(job)
      and (result is :queued)
        == (result is not :stale and (old self).header(app, u32(job.service)).handler is not none)
      and @callbacks(app)
        == (old self).callbacks(app)
          + if result is :queued {
            [Notice { service: job.service, ending: :completed(value) }]
          } else {
            []
          }
  }

  claim if result is :queued | :not_subscribed { @has_ended(job, :completed(value), old self) }

  // If the app has a callback to collect, the job is kept for the host too.
  claim if result is not :not_running {
    jobs = (old self).uncollected(u32(job.app))
    kept = Uncollected { service: job.service, command: job.command, value }
    @uncollected(u32(job.app))
      == if result is :queued { jobs.with_item_at(u32(job.service), kept) } else { jobs }
  }

  if not @is_running(job) { return :not_running }
  @end_job(job, :completed(value))
}

// Frees the service of the job that it's running, and tells the app if that life still goes on.
inline fn Kernel.end_job(edit self, job: Job, ending: Ending) -> Outcome {
  proved require @is_current(job)

  @service(job.service).job = none
  if @is_stale(job) { return :stale }
  is_queued = @in_app(
    job.app,
    (edit process, edit memory) => process.end_job(edit memory, job.service, job.command, ending),
  )

  // These steps make the proof quicker.
  prove @changed_only(job.app, old self)
  prove @has_same_contents(u32(job.app), old self)
  if is_queued { :queued } else { :not_subscribed }
}

fn Kernel.is_running(self, job: Job) -> Bool { @service(job.service).job == job }
