// Plays the lines of a script on a kiosk. README.md lists the commands.

import kernel { Callback, Cancellation, Command, Refusal, ServiceId, StopReason, Uncollected }
import ./kiosk { App, Device, Finished, Kiosk, quoted }

pub type BadLine = unknown_command | unknown_device(Text) | bad_number(Text)

BadLine is Shown {
  fn text(self) -> LogLine {
    match self {
      :unknown_command => "that isn't a command"
      :unknown_device(word) => "there's no device called {word}"
      :bad_number(word) => "{word} isn't a number in range"
    }
  }
}

// Each line is printed padded to this width, and then its answer.
const line_width = 36

// Returns what to print for a line. A refusal is part of the story, so only a bad line fails.
pub fn play(edit kiosk: Kiosk, line: Str) -> Text {
  if line.is_blank() or line.starts_with("#") { return line }
  words = line.words().list()
  if words is ["memory"] { return App.all.map(app => memory_row(kiosk, app)).join("\n") }
  answer = if words is ["tick", ticks] {
    kiosk.kernel.pass_ticks(number(ticks))
    "ok"
  } else if App.from_name(words[0]) is some(app) {
    play_app(edit kiosk, app, Action.parse(words[1..]))
  } else {
    device = Device.from_name(words[0]) else fail BadLine.unknown_command
    play_device(edit kiosk, device, words[1..])
  }

  padding = " ".repeat(max(line_width - line.char_count(), 0))  // This is quicker than `pad_end`.
  "{line}{padding} {answer}"
}

// What a line that begins with an app's name asks for.
type Action =
  | resize(u32)
  | write(address: u32, text: Text)
  | read(size: u16, address: u32)
  | lend(service: ServiceId, address: u32, size: u32)
  | subscribe(service: ServiceId, handler: u32?)
  | request(service: ServiceId, command: Command, limit: u16?)
  | cancel(ServiceId)
  | collect
  | crash
  | restart
  | warm_restart

// If several words are bad, this fails with the first that it reads.
fn Action.parse(words: [Str]) -> Action {
  match words {
    ["resize", size] => :resize(number(size))
    ["write", address, ..] => :write(number(address), words[2..].join(" "))
    ["read", address, size] => :read(short_number(size), number(address))
    ["lend", name, address, size] => :lend(service(name), number(address), number(size))
    ["subscribe", name, handler] => :subscribe(service(name), number(handler))
    ["unsubscribe", name] => :subscribe(service(name), none)
    ["request", name, argument] => :request(service(name), command(argument), none)
    ["request", name, argument, "within", limit] =>
      :request(service(name), command(argument), short_number(limit))
    ["cancel", name] => :cancel(service(name))
    ["collect"] => :collect
    ["crash"] => :crash
    ["restart"] => :restart
    ["restart", "warm"] => :warm_restart
    else => fail BadLine.unknown_command
  }
}

fn play_app(edit kiosk: Kiosk, app: App, action: Action) -> Text {
  records_before = kiosk.kernel.usage(app.id()).records
  reply = perform(edit kiosk, app, action) catch refusal {
    settle_refusal(edit kiosk, app, refusal)
  }

  carved = kiosk.kernel.usage(app.id()).records - records_before
  answer = describe_reply(reply)
  if carved > 0 { "{answer}, and a record of {carved} bytes is carved" } else { answer }
}

// What the kernel made of an action.
type Reply =
  | done
  | read(List<u8>)
  | canceled(Cancellation)
  | collected(Callback?)
  | life_ended([Uncollected?; 3])
  | refused(Refusal)
  | crashed(refusal: Refusal, jobs: [Uncollected?; 3])

fn perform(edit kiosk: Kiosk, app: App, action: Action) -> Reply {
  edit kernel = kiosk.kernel
  id = app.id()
  match action {
    :resize(size) => {
      kernel.resize_data(id, size)
      :done
    }
    :write(address, text) => {
      kernel.store(id, address, text)
      :done
    }
    :read(size, address) => {
      var bytes = List.filled(size, u8(0))
      kernel.load(id, address, edit bytes)
      :read(bytes)
    }
    :lend(service, address, size) => {
      kernel.lend(id, service, address, size)
      :done
    }
    :subscribe(service, handler) => {
      kernel.subscribe(id, service, handler)
      :done
    }
    :request(service, command, limit) => {
      kernel.request(id, service, command, limit)
      :done
    }
    :cancel(service) => :canceled(kernel.cancel(id, service))
    :collect => :collected(kernel.next_callback(id))
    :crash => :life_ended(kernel.crash(id))
    :restart => :life_ended(kernel.restart(id))
    :warm_restart => :life_ended(kernel.warm_restart(id))
  }
}

// A stray read or write has crashed the app, so calling `crash` only fetches its uncollected jobs.
fn settle_refusal(edit kiosk: Kiosk, app: App, refusal: Refusal) -> Reply {
  was_stray = refusal is :outside_data and kiosk.kernel.has_crashed(app.id())
  if not was_stray { return :refused(refusal) }
  jobs = kiosk.kernel.crash(app.id())
  :crashed(refusal, jobs)
}

fn describe_reply(reply: Reply) -> Text {
  match reply {
    :done => "ok"
    :read(bytes) => quoted(bytes)
    :canceled(:withdrawn) => "withdrawn"
    :canceled(:stopping) => "stopping"
    :canceled(:no_request) => "it has no request"
    :collected(none) => "no callback"
    :collected(some(callback)) => describe_callback(callback)
    :life_ended(jobs) => "ok{list_uncollected(jobs)}"
    :refused(refusal) => "REFUSED: {refusal}"
    :crashed(refusal, jobs) => "CRASHED: {refusal}{list_uncollected(jobs)}"
  }
}

fn describe_callback(callback: Callback) -> Text {
  device = Device.all[u32(callback.service)]
  news = match callback.ending {
    :completed(value) => "gets {value} from the {device.name}"
    :abandoned => "is told that the {device.name}'s job was abandoned"
    :canceled => "is told that its request to the {device.name} was canceled"
    :timed_out => "is told that its request to the {device.name} timed out"
  }

  "handler {callback.handler} {news}"
}

fn play_device(edit kiosk: Kiosk, device: Device, words: [Str]) -> Text {
  match words {
    ["start"] => {
      if kiosk.is_busy(device) { return "still busy" }
      app = kiosk.start(device) else return "nobody is waiting"
      "serves {app.name}"
    }
    ["finish"] => describe_finished(kiosk.finish(device) else return "it has no job")
    ["shut", milliliters] if device is :valve => {
      describe_finished(kiosk.shut_valve(number(milliliters)) else return "it has no job")
    }
    ["status"] => {
      status = kiosk.kernel.status(device.id()) else return "it has no job"
      serving = "serving {App.all[u32(status.job.app)].name} for {status.ticks} ticks"
      if status.stop is some(reason) { "{serving}; STOP: {explain(reason)}" } else { serving }
    }
    ["reset"] => {
      app = kiosk.reset(device) else return "it has no job"
      "ABANDONED: the job was for {app.name}"
    }
    else => fail BadLine.unknown_command
  }
}

fn describe_finished(finished: Finished) -> Text {
  name = finished.app.name
  fate = match finished.outcome {
    :queued => "a callback is queued for {name}"
    :not_subscribed => "{name} isn't subscribed"
    :stale => "DROPPED: it was for an earlier life of {name}"
    :not_running => panic("the kiosk completes each job once")
  }

  if finished.report is some(report) { "{report}; {fate}" } else { fate }
}

fn list_uncollected(jobs: [Uncollected?]) -> Text {
  var list = ""
  for found in jobs {
    job = found else continue
    device = Device.all[u32(job.service)]
    list.add("; UNCOLLECTED: {device.name}, asked {job.command.argument}, answered {job.value}")
  }

  list
}

table explain(reason: StopReason) -> Str {
  :canceled  => "canceled"
  :timed_out => "timed out"
  :app_gone  => "the app has gone"
}

fn command(argument: Str) -> Command { Command { operation: 0, argument: number(argument) } }

fn short_number(word: Str) -> u16 { u16.of(number(word)) else fail BadLine.bad_number(word) }

fn number(word: Str) -> u32 {
  wide = word.to_u64() else fail BadLine.bad_number(word)
  u32.of(wide) else fail BadLine.bad_number(word)
}

fn service(name: Str) -> ServiceId {
  device = Device.from_name(name) else fail BadLine.unknown_device(name)
  device.id()
}

const bar_width = 32

// Draws data as #, free space as dots and records as K. Records are rounded up, and data down.
fn memory_row(kiosk: Kiosk, app: App) -> Text {
  usage = kiosk.kernel.usage(app.id())
  data_cells = usage.data * bar_width / app.allotment
  record_cells = (usage.records * bar_width).ceil_div(app.allotment)
  free_cells = bar_width - data_cells - record_cells
  bar = "#".repeat(data_cells) + ".".repeat(free_cells) + "K".repeat(record_cells)
  parts = "{column(usage.data)} data + {column(usage.free)} free + {column(usage.records)} records"
  state = if kiosk.kernel.has_crashed(app.id()) { ", crashed" } else { "" }
  "  {app.name.pad_end(8)} [{bar}] {parts} = {app.allotment}{state}"
}

fn column(bytes: Int) -> Text { "{bytes}".pad_start(5) }
