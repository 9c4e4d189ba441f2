// The calls that an app makes, and that the host passes on.

part of kernel

// Sets how many bytes of data the app has, from address 0. New bytes are zero.
pub fn Kernel.resize_data(edit self, app: AppId, size: u32) fails Refusal {
  claim @changed_only(app, old self)
  claim if succeeds { @usage(app).data == size } else { identical(self, old self) }
  claim @usage(app).records == (old self).usage(app).records
  claim every at, byte in @data(u32(app)) { byte == ((old self).data(u32(app)).get(at) else 0) }
  claim if (old self).resize_refusal(u32(app), size) is some(why) {
    fails refusal and refusal == why
  } else {
    succeeds
  }

  @as_app(app, (edit process, edit memory) => process.resize_data(edit memory, size))
}

// Reads the app's data, as the app would. Reaching outside it crashes the app.
pub fn Kernel.load(edit self, app: AppId, address: u32, edit into: [u8]) fails Refusal {
  claim @changed_only(app, old self)
  claim succeeds == (old self).may_access(u32(app), address, into.size)
  claim if succeeds {
    into == @memory(u32(app))[address..address + into.size] and @left_alone(u32(app), old self)
  } else {
    @has_crashed(app) and into == old into
  }

  claim if fails refusal { @refused_access(app, refusal, old self) }

  @as_app(app, (edit process, edit memory) => process.load(edit memory, address, edit into))
}

// Writes the app's data, as the app would. Reaching outside it crashes the app.
pub fn Kernel.store(edit self, app: AppId, address: u32, bytes: [u8]) fails Refusal {
  claim @changed_only(app, old self)
  claim succeeds == (old self).may_access(u32(app), address, bytes.size)
  claim if succeeds {
    before = (old self).memory(u32(app))
    @memory(u32(app)) == before[..address] + bytes + before[address + bytes.size..]
      and @lives_on(u32(app), old self)
  } else {
    @has_crashed(app)
  }

  claim if fails refusal { @refused_access(app, refusal, old self) }

  @as_app(app, (edit process, edit memory) => process.store(edit memory, address, bytes))
}

// Lets the service read and write part of the app's data while it runs one of the app's jobs. This
// replaces any earlier loan to that service, so a size of 0 takes the buffer back.
pub fn Kernel.lend(edit self, app: AppId, service: ServiceId, address: u32, size: u32)
    fails Refusal {
  claim @changed_only(app, old self)
  claim if (old self).lend_refusal(u32(app), u32(service), address, size) is some(why) {
    fails refusal and refusal == why
  } else {
    succeeds
  }

  claim if succeeds { @carved_if(size > 0, u32(app), u32(service), old self) }
  claim if succeeds {
    loan = if size == 0 { Loan {} } else { Loan { start: address, end: address + size } }
    every at in 0..service_count {
      @header(u32(app), at).loan
        == if at == u32(service) { loan } else { (old self).header(u32(app), at).loan }
    }
  } else {
    identical(self, old self)
  }

  shape = @record_shape(service)
  @as_app(app, (edit process, edit memory) => process.lend(edit memory, shape, address, size))
}

// Asks for a callback when one of the app's requests to the service ends. The handler is any number
// that tells the app what to run, and none unsubscribes, which drops a callback that's queued.
pub fn Kernel.subscribe(edit self, app: AppId, service: ServiceId, handler: u32?) fails Refusal {
  claim @changed_only(app, old self)
  claim if (old self).subscribe_refusal(u32(app), u32(service), handler) is some(why) {
    fails refusal and refusal == why
  } else {
    succeeds
  }

  claim if succeeds {
    @carved_if(handler is not none, u32(app), u32(service), old self)
  }

  claim if succeeds {
    queued = (old self).callbacks(u32(app))
    @callbacks(u32(app))
      == if handler is none { queued.filter(it => it.service != service) } else { queued }
  } else {
    identical(self, old self)
  }

  claim if succeeds {
    every at in 0..service_count {
      @header(u32(app), at).handler
        == if at == u32(service) { handler } else { (old self).header(u32(app), at).handler }
    }
  }

  claim if succeeds {
    was = (old self).stage(u32(app), u32(service))
    now = if handler is none and was is :ended(_) { :idle } else { was }
    @moved_only(u32(app), u32(service), now, old self)
  }

  claim if succeeds {
    jobs = (old self).uncollected(u32(app))
    @uncollected(u32(app))
      == if handler is none { jobs.with_item_at(u32(service), none) } else { jobs }
  }

  shape = @record_shape(service)
  @as_app(app, (edit process, edit memory) => process.subscribe(edit memory, shape, handler))
}

// Joins the apps that are waiting for the service. Once more than `limit` ticks have passed, the
// request is withdrawn if it's still waiting, and its job is asked to stop if that's running.
pub fn Kernel.request(
  edit self,
  app: AppId,
  service: ServiceId,
  command: Command,
  limit: u16? = none,
) fails Refusal {
  claim @changed_only(app, old self)
  claim if (old self).request_refusal(u32(app), u32(service)) is some(why) {
    fails refusal and refusal == why
  } else {
    succeeds
  }

  claim if succeeds { @carved_if(true, u32(app), u32(service), old self) }
  claim if succeeds {
    @moved_only(u32(app), u32(service), :waiting(Request { command, ticks_left: limit }), old self)
  } else {
    identical(self, old self)
  }

  shape = @record_shape(service)
  request = Request { command, ticks_left: limit }
  @as_app(app, (edit process, edit memory) => process.request(edit memory, shape, request))
}

// Withdraws the app's request if it's still waiting, or asks its job to stop if that's running.
pub fn Kernel.cancel(edit self, app: AppId, service: ServiceId) -> Cancellation fails Refusal {
  claim @changed_only(app, old self)
  claim if u32(service) >= service_count {
    fails :no_such_service
  } else if (old self).has_crashed(app) {
    fails :crashed
  } else {
    succeeds
      and (result is :withdrawn) == ((old self).stage(u32(app), u32(service)) is :waiting(_))
      and (result is :stopping) == (old self).is_serving(u32(app), u32(service))
  }

  claim if fails or result is :no_request { identical(self, old self) }
  claim if succeeds and result is :withdrawn {
    before = (old self).header(u32(app), u32(service))
    told = if before.handler is none { [] } else { [Notice { service, ending: :canceled }] }
    @moved_only(u32(app), u32(service), before.stage_after(:canceled), old self)
      and @callbacks(u32(app)) == (old self).callbacks(u32(app)) + told
      and @usage(app) == (old self).usage(app)
      and @services == old @services
  }

  claim if succeeds and result is :stopping {
    was = (old @services)[u32(service)].watch
    @left_alone(u32(app), old self)
      and @services[u32(service)].watch == Watch { ..was, stop: was.stop else :canceled }
      and every at, other in @services { at == u32(service) or other == (old @services)[at] }
  }

  shape = @record_shape(service)
  if @has_crashed(app) { fail Refusal.crashed }
  if @in_app(app, (edit process, edit memory) => process.withdraw(edit memory, shape.service)) {
    return :withdrawn
  }

  job = @service(service).job else return :no_request
  if job.app != app or @is_stale(job) { return :no_request }
  edit watch = @service(service).watch
  watch.stop = watch.stop else :canceled
  :stopping
}

// Removes the app's oldest callback from its queue, and returns it for the host to run.
pub fn Kernel.next_callback(edit self, app: AppId) -> Callback? {
  claim @changed_only(app, old self)
  claim (result is none) == (old self).callbacks(u32(app)).is_empty()
  claim if result is some(Callback { service, handler, ending }) {
    (old self).callbacks(u32(app)) == [Notice { service, ending }] + @callbacks(u32(app))
      and @header(u32(app), u32(service)).handler == handler
      and (old self).stage(u32(app), u32(service)) == :ended(ending)
      and @moved_only(u32(app), u32(service), :idle, old self)
      and @uncollected(u32(app))
        == (old self).uncollected(u32(app)).with_item_at(u32(service), none)
  } else {
    identical(self, old self)
  }

  @in_app(app, (edit process, edit memory) => process.next_callback(edit memory))
}

// Does something that the app asked for, unless it has crashed.
inline fn Kernel.as_app(
  edit self,
  app: AppId,
  call: fn(edit Process<service_count>, edit [u8]) fails Refusal,
) {
  if @has_crashed(app) { fail Refusal.crashed }
  @in_app(app, call)
}

// A service's id comes from the app, so it can be anything.
fn Kernel.record_shape(self, id: ServiceId) -> RecordShape {
  service = @services.get(u32(id)) else fail Refusal.no_such_service
  RecordShape { service: id, state_size: service.state_size }
}
