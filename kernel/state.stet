// The kernel's value, what's always true of it, and which calls may change each thing in it.

part of kernel

// All of a kernel's state is in this value, whose size is fixed when the program is built.
pub type Kernel<ram_size, app_count, service_count> {
  ram: [u8; ram_size],
  slots: [Slot<service_count>; app_count],
  services: [Service; service_count],
}
  // --- What's always true ---
  // Each app's memory is the size of its allotment, and no two overlap.
  claim every slot in @slots {
    slot.start + slot.process.layout.allotment == slot.end <= ram_size
  }
  claim every i in 0..app_count {
    every j in 0..i { @slots[j].end <= @slots[i].start }
  }

  // Each app's records are where its directory says, and each is the size that its service needs.
  // Their headers are intact, and link up its queue of callbacks.
  claim every slot in @slots { slot.process.is_valid(@ram[slot.start..slot.end]) }
  claim every slot in @slots {
    every at, extent in slot.process.layout.extents {
      extent.size == 0 or extent.size == record_header_size + @services[at].state_size
    }
  }

  // A service's job is for a request that its app still has, unless that life has ended.
  claim every at, service in @services {
    if service.job is some(job) {
      u32(job.service) == at
        and job.number == service.jobs_over()
        and u32(job.app) < app_count
        and job.life <= @slots[u32(job.app)].process.life
        and (@is_from_an_ended_life(job) or @header(u32(job.app), at).progress is :running)
    }
  }

  // The next turn on each service is some app's.
  claim every service in @services { service.next_turn < max(app_count, 1) }

  // --- Which calls may change an app's life or its memory ---

  // No allotment ever moves or changes size.
  claim every pub method {
    every at, slot in @slots {
      slot.start == (old @slots)[at].start and slot.end == (old @slots)[at].end
    }
  }

  // A life that has ended never comes back.
  claim every pub method {
    every at, slot in @slots { slot.process.life >= (old @slots)[at].process.life }
  }

  // Only a crash or a restart ends a life, and reaching outside its data is all that crashes an
  // app.
  claim every pub method except [crash, restart, warm_restart, load, store] {
    every app in 0..@slots.size { @lives_on(app, old self) }
  }

  // A record lasts for the app's life. These three calls say when they carve one.
  claim every pub method except [lend, subscribe, request] {
    every app in 0..@slots.size {
      every service in 0..@services.size {
        if @lives_on(app, old self) {
          @has_record(app, service) == (old self).has_record(app, service)
        }
      }
    }
  }

  // While an app lives, only the calls that are named here change its data, its loans, and the
  // state that each service keeps for it.
  claim every pub method except [resize_data, store, enter] {
    every app in 0..@slots.size {
      if @lives_on(app, old self) { @data(app) == (old self).data(app) }
    }
  }
  claim every pub method except [lend] {
    every app in 0..@slots.size {
      every service in 0..@services.size {
        if @lives_on(app, old self) {
          @header(app, service).loan == (old self).header(app, service).loan
        }
      }
    }
  }
  claim every pub method except [enter] {
    every app in 0..@slots.size {
      every service in 0..@services.size {
        if @lives_on(app, old self) { @state(app, service) == (old self).state(app, service) }
      }
    }
  }

  // --- Which calls may change its requests and its callbacks ---

  // Only the calls that are named here move a request on. Each says which one, and how.
  claim every pub method except [
    request,
    cancel,
    pass_ticks,
    start_job,
    complete,
    abandon_job,
    next_callback,
    subscribe,
  ] {
    every app in 0..@slots.size {
      every service in 0..@services.size {
        if @lives_on(app, old self) { @stage(app, service) == (old self).stage(app, service) }
      }
    }
  }

  // A request waits, with its command, until it's started or withdrawn. Those calls say what they
  // change.
  claim every pub method except [request, start_job, cancel, pass_ticks] {
    every app in 0..@slots.size {
      every service in 0..@services.size {
        (now, was) = (@stage(app, service), (old self).stage(app, service))
        if @lives_on(app, old self) and (now is :waiting(_) or was is :waiting(_)) { now == was }
      }
    }
  }

  // Only starting a job sets a request running, so no app is left busy with no job to complete.
  claim every pub method except [start_job] {
    every app in 0..@slots.size {
      every service in 0..@services.size {
        if @header(app, service).progress is :running {
          (old self).header(app, service).progress is :running
        }
      }
    }
  }

  // Only the end of a request can queue a callback.
  claim every pub method except [complete, abandon_job, cancel, pass_ticks] {
    every app in 0..@slots.size {
      if (old self).callbacks(app).is_empty() { @callbacks(app).is_empty() }
    }
  }

  // While an app lives, only the calls that are named here change its callbacks or its handlers.
  claim every pub method except [
    complete,
    abandon_job,
    cancel,
    pass_ticks,
    next_callback,
    subscribe,
  ] {
    every app in 0..@slots.size {
      if @lives_on(app, old self) { @callbacks(app) == (old self).callbacks(app) }
    }
  }
  claim every pub method except [subscribe] {
    every app in 0..@slots.size {
      every service in 0..@services.size {
        if @lives_on(app, old self) {
          @header(app, service).handler == (old self).header(app, service).handler
        }
      }
    }
  }

  // Only the calls that are named here change an app's uncollected jobs, so those outlast a stray
  // load or store.
  claim every pub method except [complete, next_callback, subscribe, crash, restart, warm_restart] {
    every app in 0..@slots.size { @uncollected(app) == (old self).uncollected(app) }
  }

  // --- Which calls may change a service ---

  // Only starting a job moves a service's line, so an app can't get ahead by restarting.
  claim every pub method except [start_job] {
    every at, service in @services { service.next_turn == (old @services)[at].next_turn }
  }

  // A service keeps its job until that's completed or abandoned.
  claim every pub method except [start_job, complete, abandon_job] {
    every at, service in @services {
      service == Service { ..(old @services)[at], watch: service.watch }
    }
  }
  claim every pub method except [start_job, cancel, pass_ticks] {
    every at, service in @services { service.watch == (old @services)[at].watch }
  }

  // The first reason to stop a job stays until the job ends.
  claim every pub method except [start_job, complete, abandon_job] {
    every service in 0..@services.size {
      if (old self).reason_to_stop(service) is some(why) { @reason_to_stop(service) == why }
    }
  }

  // A job that has ended is over for good, even if the same app asks for the same thing again.
  claim every pub method {
    every at, service in @services { service.jobs_over() >= (old @services)[at].jobs_over() }
  }

// An app, and the part of the RAM that's its memory.
data Slot<service_count> { start: Size, end: Size, process: Process<service_count> }

// The kernel's side of a service. The waiting requests are in their apps' records, and not here.
data Service {
  state_size: u32,
  job: Job? = none,
  watch: Watch = Watch {},  // Each job starts a new one.
  jobs_started: Int = 0,
  next_turn: Size = 0,
}

// What the kernel keeps track of while a job runs. `stop` is only set while the life that asked
// goes on, so a reason that's there arose before that life ended.
internal data Watch { ticks: u32 = 0, ticks_left: u16? = none, stop: StopReason? = none }

fn Watch.pass_ticks(edit self, ticks: u32, has_app_gone: Bool) {
  @ticks = @ticks.saturating_add(ticks)
  left = @ticks_left else return
  @ticks_left = u16.of(Int(left) - ticks)
  if @ticks_left is none and not has_app_gone { @stop = @stop else :timed_out }
}

// Every change to an app goes through here, and is given that app and its memory alone.
inline fn Kernel.in_app<ram_size, app_count, service_count, R, E>(
  edit self,
  app: AppId,
  action: fn(edit Process<service_count>, edit [u8]) -> R fails E,
) -> R fails E {
  edit slot = @slots.get(u32(app)) else unknown_app()
  action(edit slot.process, edit @ram[slot.start..slot.end])
}

fn Kernel.process(self, app: AppId) -> read Process<service_count> {
  (@slots.get(u32(app)) else unknown_app()).process
}

fn unknown_app() -> never { panic("the host named an app that the kernel doesn't have") }

fn Kernel.service(self, id: ServiceId) -> edit Service {
  @services.get(u32(id)) else panic("the host or a driver named a service that doesn't exist")
}

fn Kernel.is_stale(self, job: Job) -> Bool { job.life != @life(job.app) or @has_crashed(job.app) }
