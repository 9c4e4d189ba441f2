// The terms that the claims are written in. They're never compiled, and are kept apart from the
// code that they check. An Int `app` or `service` is its number, and `before` is an earlier kernel.

part of kernel

// --- An app's memory ---

pub spec fn Kernel.memory(self, app: Int) -> [u8] { @ram[@slots[app].start..@slots[app].end] }

pub spec fn Kernel.data(self, app: Int) -> [u8] {
  @memory(app)[..@slots[app].process.layout.data_end]
}

// The state that the service keeps for the app. Before there's a record, that counts as all zeros.
pub spec fn Kernel.state(self, app: Int, service: Int) -> [u8] {
  if not @has_record(app, service) { return repeated_byte(0, @services[service].state_size) }
  @slots[app].process.layout.state(@memory(app), service)
}

internal spec fn Kernel.header(self, app: Int, service: Int) -> Header {
  @slots[app].process.layout.headers[service]
}

pub spec fn Kernel.has_record(self, app: Int, service: Int) -> Bool {
  @slots[app].process.layout.extents[service].size > 0
}

pub spec fn Kernel.record_size(self, service: Int) -> Int {
  record_header_size + @services[service].state_size
}

// Whether the app has its record for the service, or the free space for one.
pub spec fn Kernel.has_room(self, app: Int, service: Int) -> Bool {
  @has_record(app, service) or @slots[app].process.layout.usage().free >= @record_size(service)
}

pub spec fn Kernel.has_nothing(self, app: Int) -> Bool {
  @data(app).is_empty()
    and @callbacks(app).is_empty()
    and every service in 0..service_count { not @has_record(app, service) }
}

// Whether the app has the records that it had, and this service's too if the call used the service.
pub spec fn Kernel.carved_if(
  self,
  is_used: Bool,
  app: Int,
  service: Int,
  before: Kernel<ram_size, app_count, service_count>,
) -> Bool {
  every at in 0..service_count {
    @has_record(app, at) == (before.has_record(app, at) or (at == service and is_used))
  }
}

// --- Why a call would be refused, or none if it would be accepted. These read no other app. ---

pub spec fn Kernel.resize_refusal(self, app: Int, size: Int) -> Refusal? {
  process = try @slots.get(app)?.process
  if process.has_crashed { return :crashed }
  if any service in 0..service_count { @header(app, service).loan.end > size } {
    return :still_lent
  }

  usage = process.layout.usage()
  if size > usage.data + usage.free { :out_of_memory } else { none }
}

pub spec fn Kernel.lend_refusal(self, app: Int, service: Int, address: Int, size: Int) -> Refusal? {
  if service >= service_count { return :no_such_service }
  process = try @slots.get(app)?.process
  if process.has_crashed { return :crashed }
  if address + size > process.layout.usage().data { return :outside_data }
  if @header(app, service).progress is :waiting(_) | :running { return :busy }
  if size > 0 and not @has_room(app, service) { :out_of_memory } else { none }
}

pub spec fn Kernel.subscribe_refusal(self, app: Int, service: Int, handler: u32?) -> Refusal? {
  if service >= service_count { return :no_such_service }
  process = try @slots.get(app)?.process
  if process.has_crashed { return :crashed }
  if handler is not none and not @has_room(app, service) { :out_of_memory } else { none }
}

pub spec fn Kernel.request_refusal(self, app: Int, service: Int) -> Refusal? {
  if service >= service_count { return :no_such_service }
  process = try @slots.get(app)?.process
  if process.has_crashed { return :crashed }
  if @header(app, service).progress is not :idle { return :busy }
  if not @has_room(app, service) { :out_of_memory } else { none }
}

// Whether all that those refusals depend on is as it was.
pub spec fn Kernel.has_same_means(
  self,
  app: Int,
  before: Kernel<ram_size, app_count, service_count>,
) -> Bool {
  @lives_on(app, before)
    and @slots[app].process.layout.usage() == before.slots[app].process.layout.usage()
    and every service in 0..service_count {
      (now, was) = (@header(app, service), before.header(app, service))
      @has_room(app, service) == before.has_room(app, service)
        and now.loan == was.loan
        and (now.progress is :waiting(_) | :running) == (was.progress is :waiting(_) | :running)
    }
}

pub spec fn Kernel.may_access(self, app: Int, address: Int, size: Int) -> Bool {
  @slots.get(app) is some(slot)
    and not slot.process.has_crashed
    and address + size <= slot.process.layout.usage().data
}

// Whether a load or a store gave the right refusal. It doesn't start a new life, and if the app had
// already crashed, it changes nothing.
pub spec fn Kernel.refused_access(
  self,
  app: AppId,
  refusal: Refusal,
  before: Kernel<ram_size, app_count, service_count>,
) -> Bool {
  if before.slots[u32(app)].process.has_crashed {
    refusal is :crashed and identical(self, before)
  } else {
    refusal is :outside_data
      and @slots[u32(app)].process.life == before.slots[u32(app)].process.life
  }
}

// --- An app's requests, and their callbacks ---

// How far the app's request to the service has got.
internal spec fn Kernel.stage(self, app: Int, service: Int) -> Stage {
  @header(app, service).stage()
}

// Whether the app's request to this service is at that stage, and its others are as they were.
internal spec fn Kernel.moved_only(
  self,
  app: Int,
  service: Int,
  stage: Stage,
  before: Kernel<ram_size, app_count, service_count>,
) -> Bool {
  every at in 0..service_count {
    @stage(app, at) == if at == service { stage } else { before.stage(app, at) }
  }
}

// Whether the job's request has ended in this way, and its app's others are as they were.
pub spec fn Kernel.has_ended(
  self,
  job: Job,
  ending: Ending,
  before: Kernel<ram_size, app_count, service_count>,
) -> Bool {
  (app, service) = (u32(job.app), u32(job.service))
  @moved_only(app, service, before.header(app, service).stage_after(ending), before)
}

// The callbacks that the app has yet to collect, oldest first.
internal spec fn Kernel.callbacks(self, app: Int) -> [Notice] { @slots[app].process.queue }

// An app's queue has one callback for each of its requests that has ended, and no others.
internal proof fn Kernel.count_callbacks(self, app: Int, service: ServiceId) {
  require 0 <= app < app_count and u32(service) < service_count
  claim @callbacks(app).count(it => it.service == service)
    == if @stage(app, u32(service)) is :ended(_) { 1 } else { 0 }

  @slots[app].process.count_callbacks(@memory(app), service)
}

// For each service, the completed job that neither the app nor the host has heard of.
pub spec fn Kernel.uncollected(self, app: Int) -> [Uncollected?] { @slots[app].process.uncollected }

// Whether these were the app's uncollected jobs, and none of them is left to be reported again.
pub spec fn Kernel.has_reported(
  self,
  app: Int,
  jobs: [Uncollected?],
  before: Kernel<ram_size, app_count, service_count>,
) -> Bool {
  jobs == before.uncollected(app) and every job in @uncollected(app) { job is none }
}

// --- A service's line, and its job ---

// How many apps get their turn on the service before this one, if they're all waiting.
pub spec fn Kernel.place_in_line(self, app: Int, service: Int) -> Int {
  first = @services[service].next_turn
  if app >= first { app - first } else { app + app_count - first }
}

// Whether this is the job that its service has started, and that hasn't yet ended.
pub spec fn Kernel.is_current(self, job: Job) -> Bool {
  @services.get(u32(job.service))?.job == job
}

// Whether the service's job is for the app's present life.
pub spec fn Kernel.is_serving(self, app: Int, service: Int) -> Bool {
  @services[service].job is some(job) and u32(job.app) == app and not @is_from_an_ended_life(job)
}

pub spec fn Kernel.is_from_an_ended_life(self, job: Job) -> Bool {
  @slots.get(u32(job.app)) is some(slot)
    and (job.life < slot.process.life or slot.process.has_crashed)
}

pub spec fn Kernel.is_over(self, job: Job) -> Bool {
  @services.get(u32(job.service)) is some(service) and job.number < service.jobs_over()
}

spec fn Service.jobs_over(self) -> Int {
  if @job is none { @jobs_started } else { @jobs_started - 1 }
}

internal spec fn Kernel.watch(self, service: Int) -> Watch { @services[service].watch }

// Why the service's job should be stopped, if it has a job and there's a reason.
pub spec fn Kernel.reason_to_stop(self, service: Int) -> StopReason? {
  job = try @services[service].job
  if @services[service].watch.stop is some(why) { return why }
  if @is_from_an_ended_life(job) { :app_gone } else { none }
}

// --- What ticks do ---

// Whether the app is as that many ticks leave it. They only touch its requests and its callbacks.
pub spec fn Kernel.app_is_later(
  self,
  app: Int,
  ticks: Int,
  before: Kernel<ram_size, app_count, service_count>,
) -> Bool {
  (now, was) = (@slots[app], before.slots[app])
  now.start == was.start
    and now.end == was.end
    and @lives_on(app, before)
    and now.process.layout.is_divided_as(was.process.layout)
    and now.process.layout.keeps_contents(@memory(app), was.process.layout, before.memory(app))
    and now.process.has_queued_timeouts(ticks, was.process)
    and every service in 0..service_count {
      @header(app, service).is_later(ticks, before.header(app, service))
    }
}

// Likewise for a service. Its job ages, and is asked to stop if its limit runs out before any other
// reason has arisen.
pub spec fn Kernel.service_is_later(
  self,
  service: Int,
  ticks: Int,
  before: Kernel<ram_size, app_count, service_count>,
) -> Bool {
  (now, was) = (@services[service], before.services[service])
  if was.job is none { return now == was }
  now == Service { ..was, watch: now.watch }
    and now.watch.ticks == min(was.watch.ticks + ticks, 4_294_967_295)
    and if was.watch.ticks_left is some(left) {
      if ticks > left {
        now.watch.ticks_left is none
          and now.watch.stop
            == if before.reason_to_stop(service) is none { :timed_out } else { was.watch.stop }
      } else {
        now.watch.ticks_left is some(rest)
          and rest == left - ticks
          and now.watch.stop == was.watch.stop
      }
    } else {
      now.watch.ticks_left is none and now.watch.stop == was.watch.stop
    }
}

// --- What a call leaves as it was ---

// Whether the app has neither crashed nor been restarted since then.
pub spec fn Kernel.lives_on(
  self,
  app: Int,
  before: Kernel<ram_size, app_count, service_count>,
) -> Bool {
  @slots[app].process.life == before.slots[app].process.life
    and @slots[app].process.has_crashed == before.slots[app].process.has_crashed
}

spec fn Kernel.has_same_contents(
  self,
  app: Int,
  before: Kernel<ram_size, app_count, service_count>,
) -> Bool {
  @data(app) == before.data(app)
    and every service in 0..service_count { @state(app, service) == before.state(app, service) }
}

// Whether the app, and every byte of its memory, is as it was.
pub spec fn Kernel.left_alone(
  self,
  app: Int,
  before: Kernel<ram_size, app_count, service_count>,
) -> Bool {
  identical(@slots[app], before.slots[app]) and @memory(app) == before.memory(app)
}

pub spec fn Kernel.changed_only(
  self,
  app: AppId,
  before: Kernel<ram_size, app_count, service_count>,
) -> Bool {
  (every other in 0..app_count { other == u32(app) or @left_alone(other, before) })
    and every at, service in @services { service.state_size == before.services[at].state_size }
}

// Whether the app has all that it had, and its requests would get the same answers. One of them may
// have gone from waiting to running.
spec fn Kernel.is_unaffected(
  self,
  app: Int,
  before: Kernel<ram_size, app_count, service_count>,
) -> Bool {
  @has_same_contents(app, before)
    and @lives_on(app, before)
    and @callbacks(app) == before.callbacks(app)
    and @uncollected(app) == before.uncollected(app)
    and every service in 0..service_count {
      (now, was) = (@header(app, service), before.header(app, service))
      @request_refusal(app, service) == before.request_refusal(app, service)
        and @has_record(app, service) == before.has_record(app, service)
        and now.handler == was.handler
        and now.loan == was.loan
    }
}

proof fn Kernel.left_alone_is_unaffected(
  self,
  app: Int,
  before: Kernel<ram_size, app_count, service_count>,
) {
  require 0 <= app < app_count and @left_alone(app, before)
  require every at, service in @services { service.state_size == before.services[at].state_size }
  claim @is_unaffected(app, before)
}
