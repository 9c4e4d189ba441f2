// The host's calls, which make the kernel, look after its apps, take a service back and pass time.

part of kernel

// Gives each app its allotment of the RAM, and says how much state each service keeps for an app
// that uses it. Both are in bytes. The apps start with no data.
pub fn Kernel.new(
  allotments: [u32; app_count],
  state_sizes: [u32; service_count],
) -> Kernel<ram_size, app_count, service_count> fails BootError {
  claim never allocates
  spec directory_size = directory_entry_size * service_count
  claim succeeds == (allotments.sum() <= ram_size and allotments.all(it => it >= directory_size))
  claim if fails :not_enough_ram { allotments.sum() > ram_size }
  claim if fails :allotment_too_small(app) { allotments[u32(app)] < directory_size }
  claim if succeeds {
    (every at, slot in result.slots {
      slot.process.layout.allotment == allotments[at]
        and result.has_nothing(at)
        and slot.process.uncollected == [none; service_count]
        and not slot.process.has_crashed
    })
      and every at, service in result.services {
        service == Service { state_size: state_sizes[at] }
      }
  }

  no_memory = Layout.new(0, 0) else panic("an empty directory always fits")
  no_app = Slot<service_count> { start: 0, end: 0, process: Process.new(no_memory) }
  var slots = [no_app; app_count], end = 0
  for app, allotment in allotments {
    invariant end == allotments[..app].sum() <= ram_size
    invariant every at in 0..app {
      slot = slots[at]
      slot.process.layout.allotment == allotments[at]
        and slot.start + allotments[at] == slot.end <= end
        and slot.process.layout.extents == List.filled(service_count, Extent {})
        and slot.process.newest_callback is none
        and slot.process.queue.is_empty()
        and slot.process.layout.data_end == 0
        and slot.process.uncollected == [none; service_count]
        and not slot.process.has_crashed
    }

    // Each app's memory starts after the last one's, so none overlap.
    invariant every i in 0..app {
      every j in 0..i { slots[j].end <= slots[i].start }
    }

    layout =
      Layout.new(allotment, service_count) else fail BootError.allotment_too_small(AppId(u32(app)))
    if allotment > ram_size - end { fail BootError.not_enough_ram }
    slots[app] = Slot { start: end, end: end + allotment, process: Process.new(layout) }
    end += allotment
  }

  var services = [Service { state_size: 0 }; service_count]
  for at, state_size in state_sizes { services[at].state_size = state_size }
  Kernel { ram: [0; ram_size], slots, services }
}

// Says how many bytes of the app's allotment are its data, are free, and hold the kernel's records.
pub fn Kernel.usage(self, app: AppId) -> Usage {
  claim never allocates
  claim terminates
  claim result.data >= 0 and result.free >= 0
  claim result.data + result.free + result.records == @memory(u32(app)).size
  claim result.records
    == directory_entry_size * service_count + range_list(0, service_count).sum(service => {
      if @has_record(u32(app), service) { @record_size(service) } else { 0 }
    })

  @process(app).layout.usage()
}

pub fn Kernel.has_crashed(self, app: AppId) -> Bool { @process(app).has_crashed }

// Says which life the app is in. That's 0 at first, and goes up by one with each restart.
pub fn Kernel.life(self, app: AppId) -> Int { @process(app).life }

// Stops the app, and frees its data and records. Its calls are refused until it's restarted. A job
// that a service has already started for it still has to be completed or abandoned.
//
// For each service, it returns the completed job whose callback the app hadn't collected, if there
// is one. Each is returned once. After a stray load or store, call this to get that crash's jobs.
pub fn Kernel.crash(edit self, app: AppId) -> ignorable [Uncollected?; service_count] {
  claim @changed_only(app, old self)
  claim @has_crashed(app) and @life(app) == (old self).life(app) and @has_nothing(u32(app))
  claim @has_reported(u32(app), result, old self)

  @in_app(app, (edit process, edit memory) => process.crash(edit memory))
}

// Starts the app again with nothing, whether or not it had crashed. It returns what `crash` would.
pub fn Kernel.restart(edit self, app: AppId) -> ignorable [Uncollected?; service_count] {
  claim @changed_only(app, old self)
  claim @life(app) == (old self).life(app) + 1 and not @has_crashed(app)
  claim @has_nothing(u32(app))
  claim @has_reported(u32(app), result, old self)

  @in_app(app, (edit process, edit memory) => process.restart(edit memory))
}

// Starts the app again with its records, so each service's state and each subscription stays. Its
// data, loans, requests and callbacks go, as in `restart`. An app that has crashed has no records.
// It returns what `crash` would.
pub fn Kernel.warm_restart(edit self, app: AppId) -> ignorable [Uncollected?; service_count] {
  claim @changed_only(app, old self)
  claim @life(app) == (old self).life(app) + 1 and not @has_crashed(app)
  claim @usage(app).data == 0 and @callbacks(u32(app)).is_empty()
  claim @usage(app).records == (old self).usage(app).records
  claim every service in 0..service_count {
    @has_record(u32(app), service) == (old self).has_record(u32(app), service)
      and @state(u32(app), service) == (old self).state(u32(app), service)
      and @header(u32(app), service)
        == Header { handler: (old self).header(u32(app), service).handler }
  }

  claim if (old self).has_crashed(app) { @has_nothing(u32(app)) }
  claim @has_reported(u32(app), result, old self)

  @in_app(app, (edit process, edit memory) => process.warm_restart(edit memory))
}

// Takes the service back from its driver, and returns the job that it was running, if it had one.
// That job is over for good, and its app's callback says that it was abandoned. Stop or reset the
// device first, or it could be given a second job while it's still at work on this one.
pub fn Kernel.abandon_job(edit self, service: ServiceId) -> Job? {
  claim u32(service) < service_count  // With any other id, the call doesn't return.
  claim result == (old @services)[u32(service)].job and @services[u32(service)].job is none
  claim every at, other in @services { at == u32(service) or other == (old @services)[at] }
  claim if result is some(job) {
    job.service == service
      and @is_over(job)
      and @changed_only(job.app, old self)
      and @usage(job.app) == (old self).usage(job.app)
  } else {
    identical(self, old self)
  }

  // Only the life that asked is told, if it's subscribed. It's then busy until it collects that.
  claim if result is some(job) {
    app = u32(job.app)
    if (old self).is_from_an_ended_life(job) {
      @left_alone(app, old self)
    } else if (old self).header(app, u32(service)).handler is none {
      @callbacks(app) == (old self).callbacks(app) and @request_refusal(app, u32(service)) is none
    } else {
      @callbacks(app) == (old self).callbacks(app) + [Notice { service, ending: :abandoned }]
    }
  }

  claim if result is some(job) and not (old self).is_from_an_ended_life(job) {
    @has_ended(job, :abandoned, old self)
  }

  job = try @service(service).job
  _ = @end_job(job, :abandoned)
  job
}

// Tells the kernel that this many ticks have passed, which does the same as passing them singly. It
// has no clock that could overflow, so the host can go on calling this forever.
pub fn Kernel.pass_ticks(edit self, ticks: u32) {
  claim every app in 0..app_count { @app_is_later(app, ticks, old self) }
  claim every service in 0..service_count { @service_is_later(service, ticks, old self) }

  @pass_ticks_for_apps(ticks)
  @pass_ticks_for_jobs(ticks)
}

fn Kernel.pass_ticks_for_apps(edit self, ticks: u32) {
  claim every app in 0..app_count { @app_is_later(app, ticks, old self) }
  claim @services == old @services

  for app in 0..app_count {
    invariant @services == old @services
    invariant every other in 0..app { @app_is_later(other, ticks, old self) }
    invariant every other in app..app_count { @left_alone(other, old self) }

    @in_app(AppId(u32(app)), (edit process, edit memory) => process.pass_ticks(edit memory, ticks))
  }
}

fn Kernel.pass_ticks_for_jobs(edit self, ticks: u32) {
  claim identical(@slots, old @slots) and @ram == old @ram
  claim every service in 0..service_count { @service_is_later(service, ticks, old self) }

  for service in 0..service_count {
    invariant every other in 0..service { @service_is_later(other, ticks, old self) }

    job = @services[service].job else continue
    has_app_gone = @is_stale(job)
    @services[service].watch.pass_ticks(ticks, has_app_gone)
  }
}
