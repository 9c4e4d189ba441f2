// A plain kernel that keeps everything in lists and maps on the heap, and only counts the bytes
// that the real one would use. It shares the real one's types, and none of its code.

import kernel { AppId, Callback, Cancellation, Command, Ending, Outcome, Refusal }
import kernel { ServiceId, StopReason, Uncollected, Usage }

data Record {
  state: List<u8>,
  handler: u32? = none,
  loan_start: Int = 0,
  loan_size: Int = 0,
  waiting: Command? = none,
  runs_out_at: Int? = none,  // This is for the latest request, whether it's waiting or running.
  running_ticket: Int? = none,
  last_started: Command? = none,
}

data App {
  allotment: Int,
  has_crashed: Bool = false,
  bytes: List<u8> = [],
  records: Map<ServiceId, Record> = Map(),
  callbacks: List<(ServiceId, Ending)> = [],
  unreported: List<Uncollected> = [],  // What it left when it crashed itself.
}

// `line` has every app, in the order of their turns.
data Service {
  state_size: Size,
  line: List<AppId>,
  job: Job? = none,
  started_at: Int = 0,
  reasons_to_stop: List<StopReason> = [],
}

pub data Job { ticket: Int, service: ServiceId, app: AppId, command: Command }

pub type Model {
  apps: Map<AppId, App>,
  services: Map<ServiceId, Service>,
  tickets: Int,
  now: Int = 0,
}

pub fn Model.new(allotments: [u32], state_sizes: [u32]) -> Model {
  var model = Model { apps: Map(), services: Map(), tickets: 0 }
  for at, allotment in allotments { model.apps[AppId(u32(at))] = App { allotment } }
  for at, state_size in state_sizes {
    model.services[ServiceId(u32(at))] = Service { state_size, line: model.apps.keys() }
  }

  model
}

pub fn Model.usage(self, app: AppId) -> Usage {
  records = 4 * @services.size + @apps[app].records.values().sum(record => 24 + record.state.size)
  size = @apps[app].bytes.size
  Usage { data: size, free: @apps[app].allotment - size - records, records }
}

pub fn Model.has_crashed(self, app: AppId) -> Bool { @apps[app].has_crashed }

pub fn Model.bytes(self, app: AppId) -> [u8] { @apps[app].bytes }

// Returns the completed jobs whose callbacks weren't collected, in the order of their services.
pub fn Model.restart(edit self, app: AppId) -> List<Uncollected> {
  var uncollected = @apps[app].unreported
  for (service, ending) in @apps[app].callbacks {
    :completed(value) = ending else continue
    command = @apps[app].records[service].last_started else panic("a completed job was started")
    uncollected.push(Uncollected { service, command, value })
  }

  for service in @services.keys() {
    if @services[service].job?.app == app { @services[service].reasons_to_stop.push(:app_gone) }
  }

  @apps[app] = App { allotment: @apps[app].allotment }
  uncollected.sorted_by(job => u32(job.service))
}

pub fn Model.warm_restart(edit self, app: AppId) -> List<Uncollected> {
  records = copy @apps[app].records
  uncollected = @restart(app)
  for service, record in records {
    @apps[app].records[service] = Record { state: record.state, handler: record.handler }
  }

  uncollected
}

pub fn Model.crash(edit self, app: AppId) -> List<Uncollected> {
  uncollected = @restart(app)
  @apps[app].has_crashed = true
  uncollected
}

pub fn Model.resize_data(edit self, app: AppId, size: u32) {
  if @has_crashed(app) { fail Refusal.crashed }
  if @apps[app].records.any((_, it) => it.loan_size > 0 and it.loan_start + it.loan_size > size) {
    fail Refusal.still_lent
  }

  if size - @bytes(app).size > @usage(app).free { fail Refusal.out_of_memory }
  @apps[app].bytes.truncate(size)
  @apps[app].bytes.grow_to(size, 0)
}

pub fn Model.store(edit self, app: AppId, address: Int, bytes: [u8]) {
  if @has_crashed(app) { fail Refusal.crashed }
  if address + bytes.size > @bytes(app).size {
    uncollected = @crash(app)
    @apps[app].unreported = uncollected
    fail Refusal.outside_data
  }

  for at, byte in bytes { @apps[app].bytes[address + at] = byte }
}

fn Model.admit(self, app: AppId, service: ServiceId) {
  if not @services.has(service) { fail Refusal.no_such_service }
  if @has_crashed(app) { fail Refusal.crashed }
}

fn Model.is_in_progress(self, app: AppId, service: ServiceId) -> Bool {
  record = @apps[app].records.get(service) else return false
  record.waiting is not none or record.running_ticket is not none
}

fn Model.use(edit self, app: AppId, service: ServiceId) {
  if @apps[app].records.has(service) { return }
  state_size = @services[service].state_size
  if 24 + state_size > @usage(app).free { fail Refusal.out_of_memory }
  @apps[app].records[service] = Record { state: List.filled(state_size, u8(0)) }
}

pub fn Model.lend(edit self, app: AppId, service: ServiceId, address: Int, size: Int) {
  @admit(app, service)
  if address + size > @bytes(app).size { fail Refusal.outside_data }
  if @is_in_progress(app, service) { fail Refusal.busy }
  if size > 0 { @use(app, service) }
  edit record = @apps[app].records.get(service) else return
  record.loan_start = address
  record.loan_size = size
}

pub fn Model.subscribe(edit self, app: AppId, service: ServiceId, handler: u32?) {
  @admit(app, service)
  if handler is none {
    @apps[app].callbacks.retain(callback => callback.0 != service)
  } else {
    @use(app, service)
  }

  if edit @apps[app].records.get(service) is some(record) { record.handler = handler }
}

pub fn Model.request(edit self, app: AppId, service: ServiceId, command: Command, limit: u16?) {
  @admit(app, service)
  if @is_in_progress(app, service) or @apps[app].callbacks.any(callback => callback.0 == service) {
    fail Refusal.busy
  }

  @use(app, service)
  @apps[app].records[service].waiting = command
  @apps[app].records[service].runs_out_at = limit.map(ticks => @now + ticks + 1)
}

pub fn Model.cancel(edit self, app: AppId, service: ServiceId) -> Cancellation {
  @admit(app, service)
  @call_off(app, service, :canceled, :canceled)
}

fn Model.call_off(
  edit self,
  app: AppId,
  service: ServiceId,
  ending: Ending,
  reason: StopReason,
) -> Cancellation {
  if not @is_in_progress(app, service) { return :no_request }
  if @apps[app].records[service].waiting.take() is none {
    @services[service].reasons_to_stop.push(reason)
    return :stopping
  }

  if @apps[app].records[service].handler is not none {
    @apps[app].callbacks.push((service, ending))
  }

  :withdrawn
}

pub fn Model.pass_ticks(edit self, ticks: Int) {
  var due = List<(Int, u32, u32)>()
  for id, app in @apps {
    for service, record in app.records {
      if record.runs_out_at is some(time) and @now < time <= @now + ticks {
        due.push((time, u32(service), u32(id)))
      }
    }
  }

  for (_, service, app) in due.sorted() {
    _ = @call_off(AppId(app), ServiceId(service), :timed_out, :timed_out)
  }

  @now += ticks
}

pub fn Model.status(self, id: ServiceId) -> (Job, Int, StopReason?)? {
  service = @services[id]
  ticks = min(@now - service.started_at, 4_294_967_295)
  (try service.job, ticks, service.reasons_to_stop.first())
}

pub fn Model.next_callback(edit self, app: AppId) -> Callback? {
  if @apps[app].callbacks.is_empty() { return none }
  (service, ending) = @apps[app].callbacks.remove(0)
  Callback { service, handler: try @apps[app].records[service].handler, ending }
}

pub fn Model.start_job(edit self, service: ServiceId) -> Job? {
  if @services[service].job is not none { return none }
  line = @services[service].line
  place = try line.find_where(app => @apps[app].records.get(service)?.waiting is not none)
  app = line[place]
  @services[service].line.rotate_left(place + 1)
  @tickets += 1
  edit record = @apps[app].records[service]
  record.running_ticket = @tickets
  record.last_started = record.waiting
  job = Job { ticket: @tickets, service, app, command: try record.waiting.take() }
  @services[service].job = job
  @services[service].started_at = @now
  @services[service].reasons_to_stop.clear()
  job
}

// The model doesn't count lives. A job is wanted for as long as its app's record remembers it.
fn Model.is_wanted(self, job: Job) -> Bool {
  @apps[job.app].records.get(job.service)?.running_ticket == job.ticket
}

// Fills the job's state and buffer with a byte, and returns what they held.
pub fn Model.scribble(edit self, job: Job, byte: u8) -> (List<u8>, List<u8>)? {
  if not @is_wanted(job) { return none }
  edit app = @apps[job.app]
  edit record = app.records[job.service]
  var buffer = List<u8>()
  for at in 0..record.loan_size {
    buffer.push(replace(edit app.bytes[record.loan_start + at], byte))
  }

  state = record.state
  record.state.fill(byte)
  (state, buffer)
}

pub fn Model.complete(edit self, job: Job, value: u32) -> Outcome {
  if @services[job.service].job?.ticket != job.ticket { return :not_running }
  @services[job.service].job = none
  if not @is_wanted(job) { return :stale }
  edit app = @apps[job.app]
  app.records[job.service].running_ticket = none
  if app.records[job.service].handler is none { return :not_subscribed }
  app.callbacks.push((job.service, :completed(value)))
  :queued
}

pub fn Model.abandon_job(edit self, service: ServiceId) -> Job? {
  job = try @services[service].job.take()
  if @is_wanted(job) {
    edit app = @apps[job.app]
    app.records[service].running_ticket = none
    if app.records[service].handler is not none { app.callbacks.push((service, :abandoned)) }
  }

  job
}
