// One app, as the kernel sees it. Its methods are the system calls, and they're passed only that
// app's memory, so no answer can depend on what another app has done.

import ./layout { Layout, Service }
import ./record { Command, Header, Loan, Progress, Queued, ServiceId, is_waiting }

// Why a system call was refused.
pub type Refusal = out_of_memory | outside_data | no_such_service | still_lent | busy | crashed

Refusal is Shown {
  fn text(self) -> LogLine {
    match self {
      :out_of_memory => "the app's own memory is full"
      :outside_data => "that isn't inside the app's data"
      :no_such_service => "there's no such service"
      :still_lent => "a service still has a buffer there"
      :busy => "the app's last request to that service isn't over"
      :crashed => "the app has crashed"
    }
  }
}

// Tells an app that its job on a service has finished, with the value that the driver gave.
pub data Callback { service: ServiceId, handler: u32, value: u32 }

pub type Process {
  pub readonly layout: Layout,
  pub readonly life: Int = 0,  // How many times the app has been restarted.
  pub readonly has_crashed: Bool = false,

  // The queue of callbacks is a ring through the app's records, so it can't overflow. The newest
  // one links to the oldest.
  pub readonly newest_callback: ServiceId? = none,
}

pub fn Process.new(layout: Layout) -> Process { Process { layout } }

// Ends the app's life. Its loans, subscriptions, requests and callbacks are all in its records, so
// they go when those do, and there's nothing to find or to free elsewhere.
pub fn Process.crash(edit self, edit memory: [u8]) {
  @layout.clear(edit memory)
  @newest_callback = none
  @has_crashed = true
}

pub fn Process.restart(edit self, edit memory: [u8]) {
  @crash(edit memory)
  @has_crashed = false
  @life += 1
}

pub fn Process.resize_data(edit self, edit memory: [u8], size: u32) {
  if size < @layout.data_end and @has_lent_beyond(memory, size) { fail Refusal.still_lent }
  if not @layout.resize_data(edit memory, size) { fail Refusal.out_of_memory }
}

fn Process.has_lent_beyond(self, memory: [u8], address: u32) -> Bool {
  for service in 0..@layout.service_count() {
    if @layout.header(memory, ServiceId(u32(service))).loan.end > address { return true }
  }

  false
}

pub fn Process.load(edit self, edit memory: [u8], address: u32, edit into: [u8]) {
  @guard_access(edit memory, address, into.size)
  into.copy_from(memory[address..Int(address) + into.size])
}

pub fn Process.store(edit self, edit memory: [u8], address: u32, bytes: [u8]) {
  @guard_access(edit memory, address, bytes.size)
  memory[address..Int(address) + bytes.size].copy_from(bytes)
}

// Crashes an app that reaches outside its data, as a memory protection unit would.
fn Process.guard_access(edit self, edit memory: [u8], address: u32, size: Size) {
  if @layout.is_data(address, size) { return }
  @crash(edit memory)
  fail Refusal.outside_data
}

pub fn Process.lend(edit self, edit memory: [u8], service: Service, address: u32, size: u32) {
  proved require @layout.describes(memory)

  if not @layout.is_data(address, size) { fail Refusal.outside_data }
  header = @layout.header(memory, service.id)
  if header.progress is :waiting(_) | :running { fail Refusal.busy }
  loan = if size == 0 { Loan {} } else { Loan { start: address, end: address + size } }
  @save(edit memory, service, Header { ..header, loan })
}

pub fn Process.subscribe(edit self, edit memory: [u8], service: Service, handler: u32?) {
  proved require @layout.describes(memory)

  header = @layout.header(memory, service.id)
  @save(edit memory, service, Header { ..header, handler })
  if handler is none and header.progress is :queued(_) { @unqueue(edit memory, service.id) }
}

pub fn Process.request(edit self, edit memory: [u8], service: Service, command: Command) {
  proved require @layout.describes(memory)

  header = @layout.header(memory, service.id)
  if header.progress is not :idle { fail Refusal.busy }
  @save(edit memory, service, Header { ..header, progress: :waiting(command) })
}

// Stores a header, and first carves the record if this is the app's first use of the service. A
// call does this after its other checks, so that a refusal costs the app nothing.
fn Process.save(edit self, edit memory: [u8], service: Service, header: Header) {
  proved require @layout.describes(memory)

  if @layout.find(memory, service.id) is none {
    if header == Header {} { return }  // Giving up what the app never had doesn't need a record.
    if not @layout.carve(edit memory, service) { fail Refusal.out_of_memory }
  }

  @layout.set_header(edit memory, service.id, header)
}

// Marks the app's waiting request as running, and returns it.
pub fn Process.begin(self, edit memory: [u8], service: ServiceId) -> Command? {
  claim if @layout.describes(old memory) {
    (result is not none) == is_waiting(@layout.record(old memory, u32(service)))
  }

  claim if result is none { memory == old memory }

  :waiting(command) = @layout.header(memory, service).progress else return none
  @set_progress(edit memory, service, :running)
  command
}

// Ends the app's running request, and queues its callback. It returns false if the app isn't
// subscribed.
pub fn Process.finish(edit self, edit memory: [u8], service: ServiceId, value: u32) -> Bool {
  if @layout.header(memory, service).handler is none {
    @set_progress(edit memory, service, :idle)
    return false
  }

  var oldest = service
  if @newest_callback is some(newest) {
    oldest = @queued(memory, newest).next
    @link(edit memory, newest, service)
  }

  @set_progress(edit memory, service, :queued(Queued { value, next: oldest }))
  @newest_callback = service
  true
}

pub fn Process.next_callback(edit self, edit memory: [u8]) -> Callback? {
  service = @queued(memory, try @newest_callback).next
  value = @queued(memory, service).value
  handler = @layout.header(memory, service).handler else panic("unsubscribing drops the callback")
  @unqueue(edit memory, service)
  Callback { service, handler, value }
}

// Takes a callback out of the queue, which lets the app ask that service again.
fn Process.unqueue(edit self, edit memory: [u8], service: ServiceId) {
  previous = @queued_before(memory, service)
  @link(edit memory, previous, @queued(memory, service).next)
  @set_progress(edit memory, service, :idle)
  if @newest_callback == service {
    @newest_callback = if previous == service { none } else { previous }
  }
}

// The search starts at the newest callback, so it takes one step for the oldest.
fn Process.queued_before(self, memory: [u8], service: ServiceId) -> ServiceId {
  var previous = @newest_callback else panic("a queue that has a callback has a newest one")
  for _ in 0..@layout.service_count() {
    next = @queued(memory, previous).next
    if next == service { return previous }
    previous = next
  }

  panic("every queued callback is in the ring")
}

fn Process.queued(self, memory: [u8], service: ServiceId) -> Queued {
  :queued(queued) =
    @layout.header(memory, service).progress else panic("the ring has only queued callbacks")
  queued
}

fn Process.link(self, edit memory: [u8], service: ServiceId, next: ServiceId) {
  @set_progress(edit memory, service, :queued(Queued { ..@queued(memory, service), next }))
}

fn Process.set_progress(self, edit memory: [u8], service: ServiceId, progress: Progress) {
  @layout.set_header(edit memory, service, Header { ..@layout.header(memory, service), progress })
}
