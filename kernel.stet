// A small kernel that keeps each app's service state inside that app's own memory, so a greedy or
// crashed app can exhaust only itself.

pub module

part kernel/older_terms

import ./layout { Extent, Layout, RecordShape }
import ./process { Notice, Process, count_up }
import ./record { Header, Loan, Request, Stage }

pub type Callback = process.Callback
pub type Command = record.Command
pub type Ending = record.Ending
pub type Refusal = process.Refusal
pub type ServiceId = record.ServiceId
pub type Uncollected = process.Uncollected
pub type Usage = layout.Usage

// What an app pays for each service that exists, whether or not it uses it.
pub const directory_entry_size = layout.entry_size

// What an app pays for each service that it uses, on top of that service's state size.
pub const record_header_size = record.header_size

// An app's position in the allotments that the kernel was made with. The host knows which app is
// calling, so an id that's out of range is the host's bug, and panics.
pub type AppId = distinct u32

// Why a kernel couldn't be made.
pub type BootError = not_enough_ram | allotment_too_small(AppId)

BootError is Shown {
  fn text(self) -> LogLine {
    match self {
      :not_enough_ram => "the allotments add up to more than the RAM"
      :allotment_too_small(app) => "app {u32(app)} has no room for its directory of records"
    }
  }
}

// A request that a service has taken up. Its driver keeps this until the device is done, and then
// completes it. It's only for the kernel that started it, since another could take it for its own.
pub type Job {
  pub readonly service: ServiceId,
  pub readonly app: AppId,
  pub readonly command: Command,
  pub readonly life: Int,  // Which of the app's lives made the request.
  number: Int,             // This tells a job from an earlier one that asked for the same thing.
}

// What became of a completion.
pub type Outcome =
  | queued          // The app has a callback to collect. If its life ends first, the host is told.
  | not_subscribed  // The app didn't want a callback.
  | stale           // The app has crashed or restarted since it asked, so it isn't told.
  | not_running     // The job had already been completed or abandoned, so nothing changed.

// What became of a request that its app canceled.
pub type Cancellation =
  | withdrawn   // It was waiting, and now never starts.
  | stopping    // Its job is running, and is asked to stop.
  | no_request  // This life has nothing waiting or running there, so nothing changed.

// Why a job should be stopped. Only its driver can stop it, so the kernel does no more than ask.
pub type StopReason = canceled | timed_out | app_gone

// A service's job, the ticks since that started, and the first reason that arose to stop it.
pub data Status { job: Job, ticks: u32, stop: StopReason? }

// What the kernel keeps track of while a job runs. `stop` is only set while the life that asked
// goes on, so a reason that's there arose before that life ended.
internal data Watch { ticks: u32 = 0, ticks_left: u16? = none, stop: StopReason? = none }

fn Watch.pass_ticks(edit self, ticks: u32, has_app_gone: Bool) {
  @ticks = @ticks.saturating_add(ticks)
  left = @ticks_left else return
  @ticks_left = u16.of(Int(left) - ticks)
  if @ticks_left is none and not has_app_gone { @stop = @stop else :timed_out }
}

// The kernel's side of a service. The waiting requests are in their apps' records, and not here.
data Service {
  state_size: u32,
  job: Job? = none,
  watch: Watch = Watch {},  // Each job starts a new one.
  jobs_started: Int = 0,
  next_turn: Size = 0,
}

// An app, and the part of the RAM that's its memory.
data Slot<service_count> { start: Size, end: Size, process: Process<service_count> }

// All of a kernel's state is in this value, whose size is fixed when the program is built.
pub type Kernel<ram_size, app_count, service_count> {
  ram: [u8; ram_size],
  slots: [Slot<service_count>; app_count],
  services: [Service; service_count],
}
  // Each app's memory is the size of its allotment, and no two overlap.
  claim every slot in @slots {
    slot.start + slot.process.layout.allotment == slot.end <= ram_size
  }
  claim every i in 0..app_count {
    every j in 0..i { @slots[j].end <= @slots[i].start }
  }

  // Each app's records are where its directory says, and each is the size that its service needs.
  // Their headers are intact, and link up its queue of callbacks.
  claim every slot in @slots { slot.process.is_valid(@ram[slot.start..slot.end]) }
  claim every slot in @slots {
    every at, extent in slot.process.layout.extents {
      extent.size == 0 or extent.size == record_header_size + @services[at].state_size
    }
  }

  // A service's job is for a request that its app still has, unless that life has ended.
  claim every at, service in @services {
    if service.job is some(job) {
      u32(job.service) == at
        and job.number == service.jobs_over()
        and u32(job.app) < app_count
        and job.life <= @slots[u32(job.app)].process.life
        and (@is_from_an_ended_life(job) or @header(u32(job.app), at).progress is :running)
    }
  }

  // No allotment ever moves or changes size.
  claim every pub method {
    every at, slot in @slots {
      slot.start == (old @slots)[at].start and slot.end == (old @slots)[at].end
    }
  }

  // A life that has ended never comes back, and only the end of a request can queue a callback.
  claim every pub method {
    every at, slot in @slots { slot.process.life >= (old @slots)[at].process.life }
  }
  claim every pub method except [complete, abandon_job, cancel, pass_ticks] {
    every app in 0..@slots.size {
      if (old self).callbacks(app).is_empty() { @callbacks(app).is_empty() }
    }
  }

  // Only a crash or a restart ends a life, and reaching outside its data is all that crashes an
  // app.
  claim every pub method except [crash, restart, warm_restart, load, store] {
    every app in 0..@slots.size { @lives_on(app, old self) }
  }

  // While an app lives, only the calls that are named here change its callbacks or its handlers.
  claim every pub method except [
    complete,
    abandon_job,
    cancel,
    pass_ticks,
    next_callback,
    subscribe,
  ] {
    every app in 0..@slots.size {
      if @lives_on(app, old self) { @callbacks(app) == (old self).callbacks(app) }
    }
  }
  claim every pub method except [subscribe] {
    every app in 0..@slots.size {
      every service in 0..@services.size {
        if @lives_on(app, old self) {
          @header(app, service).handler == (old self).header(app, service).handler
        }
      }
    }
  }

  // Likewise for its data, its loans, and the state that each service keeps for it.
  claim every pub method except [resize_data, store, enter] {
    every app in 0..@slots.size {
      if @lives_on(app, old self) { @data(app) == (old self).data(app) }
    }
  }
  claim every pub method except [lend] {
    every app in 0..@slots.size {
      every service in 0..@services.size {
        if @lives_on(app, old self) {
          @header(app, service).loan == (old self).header(app, service).loan
        }
      }
    }
  }
  claim every pub method except [enter] {
    every app in 0..@slots.size {
      every service in 0..@services.size {
        if @lives_on(app, old self) { @state(app, service) == (old self).state(app, service) }
      }
    }
  }

  // Only the calls that are named here change an app's uncollected jobs, so those outlast a stray
  // load or store.
  claim every pub method except [complete, next_callback, subscribe, crash, restart, warm_restart] {
    every app in 0..@slots.size { @uncollected(app) == (old self).uncollected(app) }
  }

  // A record lasts for the app's life. These three calls say when they carve one.
  claim every pub method except [lend, subscribe, request] {
    every app in 0..@slots.size {
      every service in 0..@services.size {
        if @lives_on(app, old self) {
          @has_record(app, service) == (old self).has_record(app, service)
        }
      }
    }
  }

  // A request waits, with its command, until it's started or withdrawn. Those calls say what they
  // change.
  claim every pub method except [request, start_job, cancel, pass_ticks] {
    every app in 0..@slots.size {
      every service in 0..@services.size {
        (now, was) = (@stage(app, service), (old self).stage(app, service))
        if @lives_on(app, old self) and (now is :waiting(_) or was is :waiting(_)) { now == was }
      }
    }
  }

  // Only the calls that are named here move a request on. Each says which one, and how.
  claim every pub method except [
    request,
    cancel,
    pass_ticks,
    start_job,
    complete,
    abandon_job,
    next_callback,
    subscribe,
  ] {
    every app in 0..@slots.size {
      every service in 0..@services.size {
        if @lives_on(app, old self) { @stage(app, service) == (old self).stage(app, service) }
      }
    }
  }

  // Only starting a job sets a request running, so no app is left busy with no job to complete.
  claim every pub method except [start_job] {
    every app in 0..@slots.size {
      every service in 0..@services.size {
        if @header(app, service).progress is :running {
          (old self).header(app, service).progress is :running
        }
      }
    }
  }

  // A service keeps its job until that's completed or abandoned.
  claim every pub method except [start_job, complete, abandon_job] {
    every at, service in @services {
      service == Service { ..(old @services)[at], watch: service.watch }
    }
  }
  claim every pub method except [start_job, cancel, pass_ticks] {
    every at, service in @services { service.watch == (old @services)[at].watch }
  }

  // The first reason to stop a job stays until the job ends.
  claim every pub method except [start_job, complete, abandon_job] {
    every service in 0..@services.size {
      if (old self).reason_to_stop(service) is some(why) { @reason_to_stop(service) == why }
    }
  }

  // A job that has ended is over for good, even if the same app asks for the same thing again.
  claim every pub method {
    every at, service in @services { service.jobs_over() >= (old @services)[at].jobs_over() }
  }

  // Only starting a job moves a service's line, so an app can't get ahead by restarting.
  claim every service in @services { service.next_turn < max(app_count, 1) }
  claim every pub method except [start_job] {
    every at, service in @services { service.next_turn == (old @services)[at].next_turn }
  }

// Gives each app its allotment of the RAM, and says how much state each service keeps for an app
// that uses it. Both are in bytes. The apps start with no data.
pub fn Kernel.new(
  allotments: [u32; app_count],
  state_sizes: [u32; service_count],
) -> Kernel<ram_size, app_count, service_count> fails BootError {
  claim never allocates
  spec directory_size = directory_entry_size * service_count
  claim succeeds == (allotments.sum() <= ram_size and allotments.all(it => it >= directory_size))
  claim if fails :not_enough_ram { allotments.sum() > ram_size }
  claim if fails :allotment_too_small(app) { allotments[u32(app)] < directory_size }
  claim if succeeds {
    (every at, slot in result.slots {
      slot.process.layout.allotment == allotments[at]
        and result.has_nothing(at)
        and slot.process.uncollected == [none; service_count]
        and not slot.process.has_crashed
    })
      and every at, service in result.services {
        service == Service { state_size: state_sizes[at] }
      }
  }

  no_memory = Layout.new(0, 0) else panic("an empty directory always fits")
  no_app = Slot<service_count> { start: 0, end: 0, process: Process.new(no_memory) }
  var slots = [no_app; app_count], end = 0
  for app, allotment in allotments {
    invariant end == allotments[..app].sum() <= ram_size
    invariant every at in 0..app {
      slot = slots[at]
      slot.process.layout.allotment == allotments[at]
        and slot.start + allotments[at] == slot.end <= end
        and slot.process.layout.extents == List.filled(service_count, Extent {})
        and slot.process.newest_callback is none
        and slot.process.queue.is_empty()
        and slot.process.layout.data_end == 0
        and slot.process.uncollected == [none; service_count]
        and not slot.process.has_crashed
    }

    // Each app's memory starts after the last one's, so none overlap.
    invariant every i in 0..app {
      every j in 0..i { slots[j].end <= slots[i].start }
    }

    layout =
      Layout.new(allotment, service_count) else fail BootError.allotment_too_small(AppId(u32(app)))
    if allotment > ram_size - end { fail BootError.not_enough_ram }
    slots[app] = Slot { start: end, end: end + allotment, process: Process.new(layout) }
    end += allotment
  }

  var services = [Service { state_size: 0 }; service_count]
  for at, state_size in state_sizes { services[at].state_size = state_size }
  Kernel { ram: [0; ram_size], slots, services }
}

// Says how many bytes of the app's allotment are its data, are free, and hold the kernel's records.
pub fn Kernel.usage(self, app: AppId) -> Usage {
  claim never allocates
  claim terminates
  claim result.data >= 0 and result.free >= 0
  claim result.data + result.free + result.records == @memory(u32(app)).size
  claim result.records
    == directory_entry_size * service_count + range_list(0, service_count).sum(service => {
      if @has_record(u32(app), service) { @record_size(service) } else { 0 }
    })

  @process(app).layout.usage()
}

pub fn Kernel.has_crashed(self, app: AppId) -> Bool { @process(app).has_crashed }

// Says which life the app is in. That's 0 at first, and goes up by one with each restart.
pub fn Kernel.life(self, app: AppId) -> Int { @process(app).life }

// Stops the app, and frees its data and records. Its calls are refused until it's restarted. A job
// that a service has already started for it still has to be completed or abandoned.
//
// For each service, it returns the completed job whose callback the app hadn't collected, if there
// is one. Each is returned once. After a stray load or store, call this to get that crash's jobs.
pub fn Kernel.crash(edit self, app: AppId) -> ignorable [Uncollected?; service_count] {
  claim @changed_only(app, old self)
  claim @has_crashed(app) and @life(app) == (old self).life(app) and @has_nothing(u32(app))
  claim @has_reported(u32(app), result, old self)

  @in_app(app, (edit process, edit memory) => process.crash(edit memory))
}

// Starts the app again with nothing, whether or not it had crashed. It returns what `crash` would.
pub fn Kernel.restart(edit self, app: AppId) -> ignorable [Uncollected?; service_count] {
  claim @changed_only(app, old self)
  claim @life(app) == (old self).life(app) + 1 and not @has_crashed(app)
  claim @has_nothing(u32(app))
  claim @has_reported(u32(app), result, old self)

  @in_app(app, (edit process, edit memory) => process.restart(edit memory))
}

// Starts the app again with its records, so each service's state and each subscription stays. Its
// data, loans, requests and callbacks go, as in `restart`. An app that has crashed has no records.
// It returns what `crash` would.
pub fn Kernel.warm_restart(edit self, app: AppId) -> ignorable [Uncollected?; service_count] {
  claim @changed_only(app, old self)
  claim @life(app) == (old self).life(app) + 1 and not @has_crashed(app)
  claim @usage(app).data == 0 and @callbacks(u32(app)).is_empty()
  claim @usage(app).records == (old self).usage(app).records
  claim every service in 0..service_count {
    @has_record(u32(app), service) == (old self).has_record(u32(app), service)
      and @state(u32(app), service) == (old self).state(u32(app), service)
      and @header(u32(app), service)
        == Header { handler: (old self).header(u32(app), service).handler }
  }

  claim if (old self).has_crashed(app) { @has_nothing(u32(app)) }
  claim @has_reported(u32(app), result, old self)

  @in_app(app, (edit process, edit memory) => process.warm_restart(edit memory))
}

// Sets how many bytes of data the app has, from address 0. New bytes are zero.
pub fn Kernel.resize_data(edit self, app: AppId, size: u32) fails Refusal {
  claim @changed_only(app, old self)
  claim if succeeds { @usage(app).data == size } else { identical(self, old self) }
  claim @usage(app).records == (old self).usage(app).records
  claim every at, byte in @data(u32(app)) { byte == ((old self).data(u32(app)).get(at) else 0) }
  claim if (old self).resize_refusal(u32(app), size) is some(why) {
    fails refusal and refusal == why
  } else {
    succeeds
  }

  @as_app(app, (edit process, edit memory) => process.resize_data(edit memory, size))
}

// Reads the app's data, as the app would. Reaching outside it crashes the app.
pub fn Kernel.load(edit self, app: AppId, address: u32, edit into: [u8]) fails Refusal {
  claim @changed_only(app, old self)
  claim succeeds == (old self).may_access(u32(app), address, into.size)
  claim if succeeds {
    into == @memory(u32(app))[address..address + into.size] and @left_alone(u32(app), old self)
  } else {
    @has_crashed(app) and into == old into
  }

  claim if fails refusal { @refused_access(app, refusal, old self) }

  @as_app(app, (edit process, edit memory) => process.load(edit memory, address, edit into))
}

// Writes the app's data, as the app would. Reaching outside it crashes the app.
pub fn Kernel.store(edit self, app: AppId, address: u32, bytes: [u8]) fails Refusal {
  claim @changed_only(app, old self)
  claim succeeds == (old self).may_access(u32(app), address, bytes.size)
  claim if succeeds {
    before = (old self).memory(u32(app))
    @memory(u32(app)) == before[..address] + bytes + before[address + bytes.size..]
      and @lives_on(u32(app), old self)
  } else {
    @has_crashed(app)
  }

  claim if fails refusal { @refused_access(app, refusal, old self) }

  @as_app(app, (edit process, edit memory) => process.store(edit memory, address, bytes))
}

// Lets the service read and write part of the app's data while it runs one of the app's jobs. This
// replaces any earlier loan to that service, so a size of 0 takes the buffer back.
pub fn Kernel.lend(edit self, app: AppId, service: ServiceId, address: u32, size: u32)
    fails Refusal {
  claim @changed_only(app, old self)
  claim if (old self).lend_refusal(u32(app), u32(service), address, size) is some(why) {
    fails refusal and refusal == why
  } else {
    succeeds
  }

  claim if succeeds { @carved_if(size > 0, u32(app), u32(service), old self) }
  claim if succeeds {
    loan = if size == 0 { Loan {} } else { Loan { start: address, end: address + size } }
    every at in 0..service_count {
      @header(u32(app), at).loan
        == if at == u32(service) { loan } else { (old self).header(u32(app), at).loan }
    }
  } else {
    identical(self, old self)
  }

  shape = @record_shape(service)
  @as_app(app, (edit process, edit memory) => process.lend(edit memory, shape, address, size))
}

// Asks for a callback when one of the app's requests to the service ends. The handler is any number
// that tells the app what to run, and none unsubscribes, which drops a callback that's queued.
pub fn Kernel.subscribe(edit self, app: AppId, service: ServiceId, handler: u32?) fails Refusal {
  claim @changed_only(app, old self)
  claim if (old self).subscribe_refusal(u32(app), u32(service), handler) is some(why) {
    fails refusal and refusal == why
  } else {
    succeeds
  }

  claim if succeeds {
    @carved_if(handler is not none, u32(app), u32(service), old self)
  }

  claim if succeeds {
    queued = (old self).callbacks(u32(app))
    @callbacks(u32(app))
      == if handler is none { queued.filter(it => it.service != service) } else { queued }
  } else {
    identical(self, old self)
  }

  claim if succeeds {
    every at in 0..service_count {
      @header(u32(app), at).handler
        == if at == u32(service) { handler } else { (old self).header(u32(app), at).handler }
    }
  }

  claim if succeeds {
    was = (old self).stage(u32(app), u32(service))
    now = if handler is none and was is :ended(_) { :idle } else { was }
    @moved_only(u32(app), u32(service), now, old self)
  }

  claim if succeeds {
    jobs = (old self).uncollected(u32(app))
    @uncollected(u32(app))
      == if handler is none { jobs.with_item_at(u32(service), none) } else { jobs }
  }

  shape = @record_shape(service)
  @as_app(app, (edit process, edit memory) => process.subscribe(edit memory, shape, handler))
}

// Joins the apps that are waiting for the service. Once more than `limit` ticks have passed, the
// request is withdrawn if it's still waiting, and its job is asked to stop if that's running.
pub fn Kernel.request(
  edit self,
  app: AppId,
  service: ServiceId,
  command: Command,
  limit: u16? = none,
) fails Refusal {
  claim @changed_only(app, old self)
  claim if (old self).request_refusal(u32(app), u32(service)) is some(why) {
    fails refusal and refusal == why
  } else {
    succeeds
  }

  claim if succeeds { @carved_if(true, u32(app), u32(service), old self) }
  claim if succeeds {
    @moved_only(u32(app), u32(service), :waiting(Request { command, ticks_left: limit }), old self)
  } else {
    identical(self, old self)
  }

  shape = @record_shape(service)
  request = Request { command, ticks_left: limit }
  @as_app(app, (edit process, edit memory) => process.request(edit memory, shape, request))
}

// Withdraws the app's request if it's still waiting, or asks its job to stop if that's running.
pub fn Kernel.cancel(edit self, app: AppId, service: ServiceId) -> Cancellation fails Refusal {
  claim @changed_only(app, old self)
  claim if u32(service) >= service_count {
    fails :no_such_service
  } else if (old self).has_crashed(app) {
    fails :crashed
  } else {
    succeeds
      and (result is :withdrawn) == ((old self).stage(u32(app), u32(service)) is :waiting(_))
      and (result is :stopping) == (old self).is_serving(u32(app), u32(service))
  }

  claim if fails or result is :no_request { identical(self, old self) }
  claim if succeeds and result is :withdrawn {
    before = (old self).header(u32(app), u32(service))
    told = if before.handler is none { [] } else { [Notice { service, ending: :canceled }] }
    @moved_only(u32(app), u32(service), before.stage_after(:canceled), old self)
      and @callbacks(u32(app)) == (old self).callbacks(u32(app)) + told
      and @usage(app) == (old self).usage(app)
      and @services == old @services
  }

  claim if succeeds and result is :stopping {
    was = (old @services)[u32(service)].watch
    @left_alone(u32(app), old self)
      and @services[u32(service)].watch == Watch { ..was, stop: was.stop else :canceled }
      and every at, other in @services { at == u32(service) or other == (old @services)[at] }
  }

  shape = @record_shape(service)
  if @has_crashed(app) { fail Refusal.crashed }
  if @in_app(app, (edit process, edit memory) => process.withdraw(edit memory, shape.service)) {
    return :withdrawn
  }

  job = @service(service).job else return :no_request
  if job.app != app or @is_stale(job) { return :no_request }
  edit watch = @service(service).watch
  watch.stop = watch.stop else :canceled
  :stopping
}

// Removes the app's oldest callback from its queue, and returns it for the host to run.
pub fn Kernel.next_callback(edit self, app: AppId) -> Callback? {
  claim @changed_only(app, old self)
  claim (result is none) == (old self).callbacks(u32(app)).is_empty()
  claim if result is some(Callback { service, handler, ending }) {
    (old self).callbacks(u32(app)) == [Notice { service, ending }] + @callbacks(u32(app))
      and @header(u32(app), u32(service)).handler == handler
      and (old self).stage(u32(app), u32(service)) == :ended(ending)
      and @moved_only(u32(app), u32(service), :idle, old self)
      and @uncollected(u32(app))
        == (old self).uncollected(u32(app)).with_item_at(u32(service), none)
  } else {
    identical(self, old self)
  }

  @in_app(app, (edit process, edit memory) => process.next_callback(edit memory))
}

// Takes up the request of the next app in turn. It returns none if nobody is waiting, or if the
// service's last job hasn't been completed or abandoned.
pub fn Kernel.start_job(edit self, service: ServiceId) -> Job? {
  claim if result is some(job) {
    @changed_only(job.app, old self)
  } else {
    identical(self, old self)
  }

  claim if result is some(job) {
    job.service == service and job.life == (old self).life(job.app) and @is_current(job)
  }

  claim every app in 0..app_count {
    every other in 0..service_count {
      if (old self).request_refusal(app, other) is none { @request_refusal(app, other) is none }
    }
  }

  // The request that it takes up is now running, and nothing else of that app's is different.
  claim if result is some(job) {
    app = u32(job.app)
    before = (old self).header(app, u32(service))
    before.progress is :waiting(request)
      and request.command == job.command
      and @services[u32(service)].watch == Watch { ticks_left: request.ticks_left }
      and @usage(job.app) == (old self).usage(job.app)
      and every other in 0..service_count {
        @has_record(app, other) == (old self).has_record(app, other)
          and @header(app, other)
            == if other == u32(service) {
              Header { ..before, progress: :running }
            } else {
              (old self).header(app, other)
            }
      }
  }

  // A free service starts a job if anyone is waiting. It picks the first in line, who then goes to
  // the back.
  claim (result is not none)
    == ((old @services)[u32(service)].job is none
      and any app in 0..app_count { (old self).stage(app, u32(service)) is :waiting(_) })
  claim if result is some(job) {
    (old self).stage(u32(job.app), u32(service)) is :waiting(_)
      and @place_in_line(u32(job.app), u32(service)) == app_count - 1
  }

  claim if result is some(job) {
    every app in 0..app_count {
      if app != u32(job.app) and (old self).stage(app, u32(service)) is :waiting(_) {
        @place_in_line(app, u32(service)) < (old self).place_in_line(app, u32(service))
      }
    }
  }

  claim every at, other in @services { at == u32(service) or other == (old @services)[at] }

  if @service(service).job is not none { return none }
  var turn = @service(service).next_turn
  for passed in 0..app_count {
    invariant identical(self, old self)
    invariant passed == app_count
      or (0 <= turn < app_count and @place_in_line(turn, u32(service)) == passed)
    invariant every other in 0..app_count {
      if (old self).place_in_line(other, u32(service)) < passed {
        (old self).stage(other, u32(service)) is not :waiting(_)
      }
    }

    app = AppId(u32(turn))
    turn = if turn + 1 < app_count { turn + 1 } else { 0 }
    request =
      @in_app(app, (edit process, edit memory) => process.begin(edit memory, service)) else continue

    // These steps make the proof quicker.
    prove @changed_only(app, old self)
    prove @has_same_contents(u32(app), old self)
    life = @life(app)
    edit serving = @service(service)
    job = Job { service, app, command: request.command, life, number: serving.jobs_started }
    watch = Watch { ticks_left: request.ticks_left }
    serving = Service { ..serving, job, watch, jobs_started: count_up(job.number), next_turn: turn }
    prove @changed_only(app, old self)
    prove every other in 0..app_count { @has_same_contents(other, old self) }
    return job
  }

  none
}

// Passes `work` the service's state for the job's app, and then the buffer that the app has lent.
// If the job is over or the life that asked for it has ended, this returns none without calling
// `work`.
pub fn Kernel.enter<ram_size, app_count, service_count, R>(
  edit self,
  job: Job,
  work: fn(edit [u8], edit [u8]) -> R,
) -> R? {
  claim @changed_only(job.app, old self)
  claim if (old self).is_from_an_ended_life(job) { result is none and identical(self, old self) }
  claim (result is not none)
    == ((old self).is_current(job) and not (old self).is_from_an_ended_life(job))

  // Whatever `work` does, it changes no other service's state, and no data that wasn't lent.
  claim if result is not none {
    app = u32(job.app)
    loan = @header(app, u32(job.service)).loan
    (every other in 0..service_count {
      other == u32(job.service) or @state(app, other) == (old self).state(app, other)
    })
      and @data(app)[..loan.start] == (old self).data(app)[..loan.start]
      and @data(app)[loan.end..] == (old self).data(app)[loan.end..]
  } else {
    identical(self, old self)
  }

  if not @is_running(job) or @is_stale(job) { return none }
  shape = RecordShape { service: job.service, state_size: @service(job.service).state_size }
  some(
    @in_app(job.app, (edit process, edit memory) => process.layout.open(edit memory, shape, work))
  )
}

// Ends a job, so that the service can start another, and queues the app's callback with that value.
pub fn Kernel.complete(edit self, job: Job, value: u32) -> Outcome {
  claim @changed_only(job.app, old self)
  claim if (old self).is_from_an_ended_life(job) {
    result is :stale | :not_running and @left_alone(u32(job.app), old self)
  }

  claim if result is :not_subscribed { @request_refusal(u32(job.app), u32(job.service)) is none }

  // The callback joins the end of the queue. The job is then over, so it can't queue another.
  claim (result is :not_running) == not (old self).is_current(job)
  claim if result is not :not_running { @services[u32(job.service)].job is none and @is_over(job) }
  claim every at, other in @services { at == u32(job.service) or other == (old @services)[at] }
  claim if result is :not_running {
    identical(self, old self)
  } else {
    app = u32(job.app)
    (result is :stale) == (old self).is_from_an_ended_life(job)
      and (result is :queued)
        == (result is not :stale and (old self).header(app, u32(job.service)).handler is not none)
      and @callbacks(app)
        == (old self).callbacks(app)
          + if result is :queued {
            [Notice { service: job.service, ending: :completed(value) }]
          } else {
            []
          }
  }

  claim if result is :queued | :not_subscribed { @has_ended(job, :completed(value), old self) }

  // If the app has a callback to collect, the job is kept for the host too.
  claim if result is not :not_running {
    jobs = (old self).uncollected(u32(job.app))
    kept = Uncollected { service: job.service, command: job.command, value }
    @uncollected(u32(job.app))
      == if result is :queued { jobs.with_item_at(u32(job.service), kept) } else { jobs }
  }

  if not @is_running(job) { return :not_running }
  @end_job(job, :completed(value))
}

// Takes the service back from its driver, and returns the job that it was running, if it had one.
// That job is over for good, and its app's callback says that it was abandoned. Stop or reset the
// device first, or it could be given a second job while it's still at work on this one.
pub fn Kernel.abandon_job(edit self, service: ServiceId) -> Job? {
  claim u32(service) < service_count  // With any other id, the call doesn't return.
  claim result == (old @services)[u32(service)].job and @services[u32(service)].job is none
  claim every at, other in @services { at == u32(service) or other == (old @services)[at] }
  claim if result is some(job) {
    job.service == service
      and @is_over(job)
      and @changed_only(job.app, old self)
      and @usage(job.app) == (old self).usage(job.app)
  } else {
    identical(self, old self)
  }

  // Only the life that asked is told, if it's subscribed. It's then busy until it collects that.
  claim if result is some(job) {
    app = u32(job.app)
    if (old self).is_from_an_ended_life(job) {
      @left_alone(app, old self)
    } else if (old self).header(app, u32(service)).handler is none {
      @callbacks(app) == (old self).callbacks(app) and @request_refusal(app, u32(service)) is none
    } else {
      @callbacks(app) == (old self).callbacks(app) + [Notice { service, ending: :abandoned }]
    }
  }

  claim if result is some(job) and not (old self).is_from_an_ended_life(job) {
    @has_ended(job, :abandoned, old self)
  }

  job = try @service(service).job
  _ = @end_job(job, :abandoned)
  job
}

// Reports on the service's job, if it has one.
pub fn Kernel.status(self, service: ServiceId) -> Status? {
  claim u32(service) < service_count  // With any other id, the call doesn't return.
  claim result?.job == @services[u32(service)].job
  claim if result is some(status) {
    status.ticks == @services[u32(service)].watch.ticks
      and status.stop == @reason_to_stop(u32(service))
  }

  job = try @service(service).job
  watch = @service(service).watch
  stop = if watch.stop is none and @is_stale(job) { :app_gone } else { watch.stop }
  Status { job, ticks: watch.ticks, stop }
}

// Tells the kernel that this many ticks have passed, which does the same as passing them singly. It
// has no clock that could overflow, so the host can go on calling this forever.
pub fn Kernel.pass_ticks(edit self, ticks: u32) {
  claim every app in 0..app_count { @app_is_later(app, ticks, old self) }
  claim every service in 0..service_count { @service_is_later(service, ticks, old self) }

  @pass_ticks_for_apps(ticks)
  @pass_ticks_for_jobs(ticks)
}

fn Kernel.pass_ticks_for_apps(edit self, ticks: u32) {
  claim every app in 0..app_count { @app_is_later(app, ticks, old self) }
  claim @services == old @services

  for app in 0..app_count {
    invariant @services == old @services
    invariant every other in 0..app { @app_is_later(other, ticks, old self) }
    invariant every other in app..app_count { @left_alone(other, old self) }

    @in_app(AppId(u32(app)), (edit process, edit memory) => process.pass_ticks(edit memory, ticks))
  }
}

fn Kernel.pass_ticks_for_jobs(edit self, ticks: u32) {
  claim identical(@slots, old @slots) and @ram == old @ram
  claim every service in 0..service_count { @service_is_later(service, ticks, old self) }

  for service in 0..service_count {
    invariant every other in 0..service { @service_is_later(other, ticks, old self) }

    job = @services[service].job else continue
    has_app_gone = @is_stale(job)
    @services[service].watch.pass_ticks(ticks, has_app_gone)
  }
}

// Frees the service of the job that it's running, and tells the app if that life still goes on.
inline fn Kernel.end_job(edit self, job: Job, ending: Ending) -> Outcome {
  proved require @is_current(job)

  @service(job.service).job = none
  if @is_stale(job) { return :stale }
  is_queued = @in_app(
    job.app,
    (edit process, edit memory) => process.end_job(edit memory, job.service, job.command, ending),
  )

  // These steps make the proof quicker.
  prove @changed_only(job.app, old self)
  prove @has_same_contents(u32(job.app), old self)
  if is_queued { :queued } else { :not_subscribed }
}

fn Kernel.is_running(self, job: Job) -> Bool { @service(job.service).job == job }

fn Kernel.is_stale(self, job: Job) -> Bool { job.life != @life(job.app) or @has_crashed(job.app) }

// A service's id comes from the app, so it can be anything.
fn Kernel.record_shape(self, id: ServiceId) -> RecordShape {
  service = @services.get(u32(id)) else fail Refusal.no_such_service
  RecordShape { service: id, state_size: service.state_size }
}

fn Kernel.service(self, id: ServiceId) -> edit Service {
  @services.get(u32(id)) else panic("the host or a driver named a service that doesn't exist")
}

fn Kernel.process(self, app: AppId) -> read Process<service_count> {
  (@slots.get(u32(app)) else unknown_app()).process
}

fn unknown_app() -> never { panic("the host named an app that the kernel doesn't have") }

// Does something that the app asked for, unless it has crashed.
inline fn Kernel.as_app(
  edit self,
  app: AppId,
  call: fn(edit Process<service_count>, edit [u8]) fails Refusal,
) {
  if @has_crashed(app) { fail Refusal.crashed }
  @in_app(app, call)
}

// Every change to an app goes through here, and is given that app and its memory alone.
inline fn Kernel.in_app<ram_size, app_count, service_count, R, E>(
  edit self,
  app: AppId,
  action: fn(edit Process<service_count>, edit [u8]) -> R fails E,
) -> R fails E {
  edit slot = @slots.get(u32(app)) else unknown_app()
  action(edit slot.process, edit @ram[slot.start..slot.end])
}

// The claims above are written in terms of these definitions, which are never compiled.

pub spec fn Kernel.memory(self, app: Int) -> [u8] { @ram[@slots[app].start..@slots[app].end] }

pub spec fn Kernel.data(self, app: Int) -> [u8] {
  @memory(app)[..@slots[app].process.layout.data_end]
}

// The state that the service keeps for the app. Before there's a record, that counts as all zeros.
pub spec fn Kernel.state(self, app: Int, service: Int) -> [u8] {
  if not @has_record(app, service) { return repeated_byte(0, @services[service].state_size) }
  @slots[app].process.layout.state(@memory(app), service)
}

pub spec fn Kernel.may_access(self, app: Int, address: Int, size: Int) -> Bool {
  @slots.get(app) is some(slot)
    and not slot.process.has_crashed
    and address + size <= slot.process.layout.usage().data
}

pub spec fn Kernel.has_record(self, app: Int, service: Int) -> Bool {
  @slots[app].process.layout.extents[service].size > 0
}

// Whether the app has the records that it had, and this service's too if the call used the service.
pub spec fn Kernel.carved_if(
  self,
  is_used: Bool,
  app: Int,
  service: Int,
  before: Kernel<ram_size, app_count, service_count>,
) -> Bool {
  every at in 0..service_count {
    @has_record(app, at) == (before.has_record(app, at) or (at == service and is_used))
  }
}

internal spec fn Kernel.header(self, app: Int, service: Int) -> Header {
  @slots[app].process.layout.headers[service]
}

// The callbacks that the app has yet to collect, oldest first.
internal spec fn Kernel.callbacks(self, app: Int) -> [Notice] { @slots[app].process.queue }

// For each service, the completed job that neither the app nor the host has heard of.
pub spec fn Kernel.uncollected(self, app: Int) -> [Uncollected?] { @slots[app].process.uncollected }

// Whether these were the app's uncollected jobs, and none of them is left to be reported again.
pub spec fn Kernel.has_reported(
  self,
  app: Int,
  jobs: [Uncollected?],
  before: Kernel<ram_size, app_count, service_count>,
) -> Bool {
  jobs == before.uncollected(app) and every job in @uncollected(app) { job is none }
}

pub spec fn Kernel.has_nothing(self, app: Int) -> Bool {
  @data(app).is_empty()
    and @callbacks(app).is_empty()
    and every service in 0..service_count { not @has_record(app, service) }
}

pub spec fn Kernel.record_size(self, service: Int) -> Int {
  record_header_size + @services[service].state_size
}

// Why a call would be refused, or none if it would be accepted. These read nothing of any other
// app's.

pub spec fn Kernel.resize_refusal(self, app: Int, size: Int) -> Refusal? {
  process = try @slots.get(app)?.process
  if process.has_crashed { return :crashed }
  if any service in 0..service_count { @header(app, service).loan.end > size } {
    return :still_lent
  }

  usage = process.layout.usage()
  if size > usage.data + usage.free { :out_of_memory } else { none }
}

pub spec fn Kernel.lend_refusal(self, app: Int, service: Int, address: Int, size: Int) -> Refusal? {
  if service >= service_count { return :no_such_service }
  process = try @slots.get(app)?.process
  if process.has_crashed { return :crashed }
  if address + size > process.layout.usage().data { return :outside_data }
  if @header(app, service).progress is :waiting(_) | :running { return :busy }
  if size > 0 and not @has_room(app, service) { :out_of_memory } else { none }
}

pub spec fn Kernel.subscribe_refusal(self, app: Int, service: Int, handler: u32?) -> Refusal? {
  if service >= service_count { return :no_such_service }
  process = try @slots.get(app)?.process
  if process.has_crashed { return :crashed }
  if handler is not none and not @has_room(app, service) { :out_of_memory } else { none }
}

pub spec fn Kernel.request_refusal(self, app: Int, service: Int) -> Refusal? {
  if service >= service_count { return :no_such_service }
  process = try @slots.get(app)?.process
  if process.has_crashed { return :crashed }
  if @header(app, service).progress is not :idle { return :busy }
  if not @has_room(app, service) { :out_of_memory } else { none }
}

// Whether all that those refusals depend on is as it was.
pub spec fn Kernel.has_same_means(
  self,
  app: Int,
  before: Kernel<ram_size, app_count, service_count>,
) -> Bool {
  @lives_on(app, before)
    and @slots[app].process.layout.usage() == before.slots[app].process.layout.usage()
    and every service in 0..service_count {
      (now, was) = (@header(app, service), before.header(app, service))
      @has_room(app, service) == before.has_room(app, service)
        and now.loan == was.loan
        and (now.progress is :waiting(_) | :running) == (was.progress is :waiting(_) | :running)
    }
}

// Whether a load or a store gave the right refusal. It doesn't start a new life, and if the app had
// already crashed, it changes nothing.
pub spec fn Kernel.refused_access(
  self,
  app: AppId,
  refusal: Refusal,
  before: Kernel<ram_size, app_count, service_count>,
) -> Bool {
  if before.slots[u32(app)].process.has_crashed {
    refusal is :crashed and identical(self, before)
  } else {
    refusal is :outside_data
      and @slots[u32(app)].process.life == before.slots[u32(app)].process.life
  }
}

// Whether the app has its record for the service, or the free space for one.
pub spec fn Kernel.has_room(self, app: Int, service: Int) -> Bool {
  @has_record(app, service) or @slots[app].process.layout.usage().free >= @record_size(service)
}

internal spec fn Kernel.stage(self, app: Int, service: Int) -> Stage {
  @header(app, service).stage()
}

// An app's queue has one callback for each of its requests that has ended, and no others.
internal proof fn Kernel.count_callbacks(self, app: Int, service: ServiceId) {
  require 0 <= app < app_count and u32(service) < service_count
  claim @callbacks(app).count(it => it.service == service)
    == if @stage(app, u32(service)) is :ended(_) { 1 } else { 0 }

  @slots[app].process.count_callbacks(@memory(app), service)
}

// Whether the app's request to this service is at that stage, and its others are as they were.
internal spec fn Kernel.moved_only(
  self,
  app: Int,
  service: Int,
  stage: Stage,
  before: Kernel<ram_size, app_count, service_count>,
) -> Bool {
  every at in 0..service_count {
    @stage(app, at) == if at == service { stage } else { before.stage(app, at) }
  }
}

// Whether the job's request has ended in this way, and its app's others are as they were.
pub spec fn Kernel.has_ended(
  self,
  job: Job,
  ending: Ending,
  before: Kernel<ram_size, app_count, service_count>,
) -> Bool {
  (app, service) = (u32(job.app), u32(job.service))
  @moved_only(app, service, before.header(app, service).stage_after(ending), before)
}

internal spec fn Kernel.watch(self, service: Int) -> Watch { @services[service].watch }

// Why the service's job should be stopped, if it has a job and there's a reason.
pub spec fn Kernel.reason_to_stop(self, service: Int) -> StopReason? {
  job = try @services[service].job
  if @services[service].watch.stop is some(why) { return why }
  if @is_from_an_ended_life(job) { :app_gone } else { none }
}

// Whether the app is as that many ticks leave it. They only touch its requests and its callbacks.
pub spec fn Kernel.app_is_later(
  self,
  app: Int,
  ticks: Int,
  before: Kernel<ram_size, app_count, service_count>,
) -> Bool {
  (now, was) = (@slots[app], before.slots[app])
  now.start == was.start
    and now.end == was.end
    and @lives_on(app, before)
    and now.process.layout.is_divided_as(was.process.layout)
    and now.process.layout.keeps_contents(@memory(app), was.process.layout, before.memory(app))
    and now.process.has_queued_timeouts(ticks, was.process)
    and every service in 0..service_count {
      @header(app, service).is_later(ticks, before.header(app, service))
    }
}

// Likewise for a service. Its job ages, and is asked to stop if its limit runs out before any other
// reason has arisen.
pub spec fn Kernel.service_is_later(
  self,
  service: Int,
  ticks: Int,
  before: Kernel<ram_size, app_count, service_count>,
) -> Bool {
  (now, was) = (@services[service], before.services[service])
  if was.job is none { return now == was }
  now == Service { ..was, watch: now.watch }
    and now.watch.ticks == min(was.watch.ticks + ticks, 4_294_967_295)
    and if was.watch.ticks_left is some(left) {
      if ticks > left {
        now.watch.ticks_left is none
          and now.watch.stop
            == if before.reason_to_stop(service) is none { :timed_out } else { was.watch.stop }
      } else {
        now.watch.ticks_left is some(rest)
          and rest == left - ticks
          and now.watch.stop == was.watch.stop
      }
    } else {
      now.watch.ticks_left is none and now.watch.stop == was.watch.stop
    }
}

// How many apps get their turn on the service before this one, if they're all waiting.
pub spec fn Kernel.place_in_line(self, app: Int, service: Int) -> Int {
  first = @services[service].next_turn
  if app >= first { app - first } else { app + app_count - first }
}

// Whether this is the job that its service has started, and that hasn't yet ended.
pub spec fn Kernel.is_current(self, job: Job) -> Bool {
  @services.get(u32(job.service))?.job == job
}

// Whether the service's job is for the app's present life.
pub spec fn Kernel.is_serving(self, app: Int, service: Int) -> Bool {
  @services[service].job is some(job) and u32(job.app) == app and not @is_from_an_ended_life(job)
}

pub spec fn Kernel.is_over(self, job: Job) -> Bool {
  @services.get(u32(job.service)) is some(service) and job.number < service.jobs_over()
}

spec fn Service.jobs_over(self) -> Int {
  if @job is none { @jobs_started } else { @jobs_started - 1 }
}

pub spec fn Kernel.is_from_an_ended_life(self, job: Job) -> Bool {
  @slots.get(u32(job.app)) is some(slot)
    and (job.life < slot.process.life or slot.process.has_crashed)
}

// Whether the app has neither crashed nor been restarted since then.
pub spec fn Kernel.lives_on(
  self,
  app: Int,
  before: Kernel<ram_size, app_count, service_count>,
) -> Bool {
  @slots[app].process.life == before.slots[app].process.life
    and @slots[app].process.has_crashed == before.slots[app].process.has_crashed
}

spec fn Kernel.has_same_contents(
  self,
  app: Int,
  before: Kernel<ram_size, app_count, service_count>,
) -> Bool {
  @data(app) == before.data(app)
    and every service in 0..service_count { @state(app, service) == before.state(app, service) }
}

// Whether the app, and every byte of its memory, is as it was.
pub spec fn Kernel.left_alone(
  self,
  app: Int,
  before: Kernel<ram_size, app_count, service_count>,
) -> Bool {
  identical(@slots[app], before.slots[app]) and @memory(app) == before.memory(app)
}

pub spec fn Kernel.changed_only(
  self,
  app: AppId,
  before: Kernel<ram_size, app_count, service_count>,
) -> Bool {
  (every other in 0..app_count { other == u32(app) or @left_alone(other, before) })
    and every at, service in @services { service.state_size == before.services[at].state_size }
}
