// A water kiosk's controller: its apps, its devices and their drivers.

import kernel { AppId, Command, Job, Kernel, Outcome, ServiceId }

pub table App | allotment: u32 {
  metering    | 8192
  display     | 16384
  payment     | 8192
}

// What each device's driver keeps for an app that uses it.
pub table Device | state_size: u32 {
  valve          | 8     // The milliliters poured so far
  screen         | 1024  // The app's last message
  reader         | 512   // A card session, of which this driver only uses a count of charges
}

pub fn App.id(self) -> AppId { AppId(u32(Int(self))) }
pub fn Device.id(self) -> ServiceId { ServiceId(u32(Int(self))) }

pub type Kiosk { pub kernel: Kernel<32768, 3, 3>, jobs: [Job?; 3] }

pub fn Kiosk.new() -> Kiosk {
  allotments = [App.metering.allotment, App.display.allotment, App.payment.allotment]
  state_sizes = [Device.valve.state_size, Device.screen.state_size, Device.reader.state_size]
  Kiosk { kernel: Kernel.new(allotments, state_sizes), jobs: [none; 3] }
}

pub fn Kiosk.is_busy(self, device: Device) -> Bool { @jobs[Int(device)] is not none }

// Sets the device to work, and returns the app whose turn it was.
pub fn Kiosk.start(edit self, device: Device) -> App? {
  job = try @kernel.start_job(device.id())
  @jobs[Int(device)] = job
  App.all[u32(job.app)]
}

// What a driver did when its device finished. `report` is none if the app was no longer there.
pub data Finished { app: App, report: Text?, outcome: Outcome }

// Handles the device's interrupt. It returns none if the device had no job.
pub fn Kiosk.finish(edit self, device: Device) -> Finished? {
  @finish_as(device, try @jobs[Int(device)]?.command)
}

// Ends the valve's pour at this many milliliters, or at what was asked for if that's less.
pub fn Kiosk.shut_valve(edit self, milliliters: u32) -> Finished? {
  asked = try @jobs[Int(Device.valve)]?.command
  @finish_as(:valve, Command { ..asked, argument: min(asked.argument, milliliters) })
}

// `command` is what the device really did.
fn Kiosk.finish_as(edit self, device: Device, command: Command) -> Finished? {
  job = try @jobs[Int(device)].take()
  done =
    @kernel.enter(job, (edit state, edit buffer) => device.drive(edit state, edit buffer, command))

  // A job has to be completed even if its app has gone, or the device would stay busy.
  outcome = @kernel.complete(job, done?.value else 0)
  Finished { app: App.all[u32(job.app)], report: done?.report, outcome }
}

// Stops the device and abandons its job. It returns the app that the job was for, if there was one.
pub fn Kiosk.reset(edit self, device: Device) -> App? {
  @jobs[Int(device)] = none
  job = try @kernel.abandon_job(device.id())
  App.all[u32(job.app)]
}

// `value` is for the app's callback.
data Done { value: u32, report: Text }

// A driver's panic would stop every app, so none may panic, whatever an app asks for or has lent.
fn Device.drive(self, edit state: [u8], edit buffer: [u8], command: Command) -> Done {
  require state.size == @state_size
  claim never panics except [count_is_full]

  match self {
    :valve => pour(edit state, command.argument)
    :screen => show(edit state, buffer)
    :reader => charge(edit state, edit buffer, command.argument)
  }
}

// The callback's value is how much was poured. Water that can't be counted isn't poured.
fn pour(edit state: [u8], milliliters: u32) -> Done {
  total = state.load_le64(0).checked_add(milliliters)
    else return Done { value: 0, report: "poured nothing, since the total is full" }

  state.store_le64(0, total)
  Done { value: milliliters, report: "poured {milliliters} ml, {total} ml in all" }
}

// The callback's value is how many bytes were shown.
fn show(edit state: [u8], buffer: [u8]) -> Done {
  claim result.value == min(buffer.size, state.size)
  claim state[..result.value] == buffer[..result.value] and is_blank(state[result.value..])

  message = buffer.first_items(state.size)
  overwrite(edit state, message)
  Done { value: u32(message.size), report: "showed {quoted(message)}" }
}

// The callback's value is the receipt's size. If that doesn't fit the buffer, nothing is charged
// and the value is 0, since part of a receipt could pass for a smaller charge's.
fn charge(edit state: [u8], edit buffer: [u8], cents: u32) -> Done {
  // The buffer shows this charge's whole receipt or nothing, whatever was there before.
  claim result.value <= buffer.size and is_blank(buffer[result.value..])
  claim result.value == 0 or buffer[..result.value] == "#{state.load_le64(0)} paid {cents}"

  // An app that's answered 0 can ask again, since nothing was charged or counted.
  claim (result.value == 0) == ("#{(old state).load_le64(0) + 1} paid {cents}".size > buffer.size)
  claim if result.value == 0 {
    state == old state and result.report.starts_with("charged nothing")
  } else {
    state.load_le64(0) == (old state).load_le64(0) + 1 and result.report == "charged {cents} cents"
  }

  earlier = state.load_le64(0)
  count = earlier.checked_add(1) else count_is_full(earlier)
  receipt = "#{count} paid {cents}"
  if receipt.size > buffer.size {
    buffer.fill(0)
    return Done { value: 0, report: "charged nothing, since the receipt doesn't fit" }
  }

  state.store_le64(0, count)
  overwrite(edit buffer, receipt)
  Done { value: u32(receipt.size), report: "charged {cents} cents" }
}

// Writes the text and then zeros, or the end of a longer, earlier text would read as part of it.
fn overwrite(edit bytes: [u8], text: [u8]) {
  bytes[..text.size].copy_from(text)
  bytes[text.size..].fill(0)
}

spec fn is_blank(bytes: [u8]) -> Bool { bytes.all(byte => byte == 0) }

// At one charge a nanosecond, this would take 584 years.
fn count_is_full(_count: u64) -> never {
  proved require _count == u64.max_value()

  panic("an app has made 2^64 charges")
}

// Shows bytes as text, with a dot for each one that isn't printable.
pub fn quoted(bytes: [u8]) -> Text {
  "\"{bytes.map(byte => if byte is ' '..='~' { byte } else { '.' }).utf8_lossy()}\""
}
