// Plays the lines of a script on a kiosk. README.md lists the commands.

import kernel { Command, Refusal, StopReason, Uncollected }
import ./kiosk { App, Device, Finished, Kiosk, quoted }

pub type BadLine = unknown_command | unknown_device(Text) | bad_number(Text)

BadLine is Shown {
  fn text(self) -> LogLine {
    match self {
      :unknown_command => "that isn't a command"
      :unknown_device(word) => "there's no device called {word}"
      :bad_number(word) => "{word} isn't a number in range"
    }
  }
}

// Returns what to print for a line. A refusal is part of the story, so only a bad line fails.
pub fn play(edit kiosk: Kiosk, line: Str) -> Text {
  if line.is_blank() or line.starts_with("#") { return line }
  words = line.words().list()
  if words is ["memory"] { return App.all.map(app => memory_row(kiosk, app)).join("\n") }
  answer = if words is ["tick", ticks] {
    kiosk.kernel.pass_ticks(number(ticks))
    "ok"
  } else if App.from_name(words[0]) is some(app) {
    play_app(edit kiosk, app, words[1..]) catch Refusal(refusal) {
      if refusal is :outside_data and kiosk.kernel.has_crashed(app.id()) {
        "CRASHED: {refusal}{list_uncollected(kiosk.kernel.crash(app.id()))}"
      } else {
        "REFUSED: {refusal}"
      }
    }
  } else {
    device = Device.from_name(words[0]) else fail BadLine.unknown_command
    play_device(edit kiosk, device, words[1..])
  }

  "{line.pad_end(36)} {answer}"
}

fn play_app(edit kiosk: Kiosk, app: App, words: [Str]) -> Text {
  edit kernel = kiosk.kernel
  id = app.id()
  records_before = kernel.usage(id).records
  match words {
    ["resize", size] => kernel.resize_data(id, number(size))
    ["write", address, ..] => kernel.store(id, number(address), words[2..].join(" "))
    ["read", address, size] => {
      var bytes = List.filled(short_number(size), u8(0))
      kernel.load(id, number(address), edit bytes)
      return quoted(bytes)
    }
    ["lend", name, address, size] => kernel.lend(id, service(name), number(address), number(size))
    ["subscribe", name, handler] => kernel.subscribe(id, service(name), number(handler))
    ["unsubscribe", name] => kernel.subscribe(id, service(name), none)
    ["request", name, argument] => kernel.request(id, service(name), command(argument))
    ["request", name, argument, "within", limit] => {
      kernel.request(id, service(name), command(argument), short_number(limit))
    }
    ["cancel", name] => return match kernel.cancel(id, service(name)) {
      :withdrawn => "withdrawn"
      :stopping => "stopping"
      :no_request => "it has no request"
    }
    ["collect"] => {
      callback = kernel.next_callback(id) else return "no callback"
      device = Device.all[u32(callback.service)]
      news = match callback.ending {
        :completed(value) => "gets {value} from the {device.name}"
        :abandoned => "is told that the {device.name}'s job was abandoned"
        :canceled => "is told that its request to the {device.name} was canceled"
        :timed_out => "is told that its request to the {device.name} timed out"
      }

      return "handler {callback.handler} {news}"
    }
    ["crash"] => return "ok{list_uncollected(kernel.crash(id))}"
    ["restart"] => return "ok{list_uncollected(kernel.restart(id))}"
    ["restart", "warm"] => return "ok{list_uncollected(kernel.warm_restart(id))}"
    else => fail BadLine.unknown_command
  }

  carved = kernel.usage(id).records - records_before
  if carved > 0 { "ok, and a record of {carved} bytes is carved" } else { "ok" }
}

fn play_device(edit kiosk: Kiosk, device: Device, words: [Str]) -> Text {
  match words {
    ["start"] => {
      if kiosk.is_busy(device) { return "still busy" }
      app = kiosk.start(device) else return "nobody is waiting"
      "serves {app.name}"
    }
    ["finish"] => describe(kiosk.finish(device) else return "it has no job")
    ["shut", milliliters] if device is :valve => {
      describe(kiosk.shut_valve(number(milliliters)) else return "it has no job")
    }
    ["status"] => {
      status = kiosk.kernel.status(device.id()) else return "it has no job"
      serving = "serving {App.all[u32(status.job.app)].name} for {status.ticks} ticks"
      if status.stop is some(reason) { "{serving}; STOP: {explain(reason)}" } else { serving }
    }
    ["reset"] => {
      app = kiosk.reset(device) else return "it has no job"
      "ABANDONED: the job was for {app.name}"
    }
    else => fail BadLine.unknown_command
  }
}

fn describe(finished: Finished) -> Text {
  name = finished.app.name
  fate = match finished.outcome {
    :queued => "a callback is queued for {name}"
    :not_subscribed => "{name} isn't subscribed"
    :stale => "DROPPED: it was for an earlier life of {name}"
    :not_running => panic("the kiosk completes each job once")
  }

  if finished.report is some(report) { "{report}; {fate}" } else { fate }
}

fn list_uncollected(jobs: [Uncollected?]) -> Text {
  var list = ""
  for found in jobs {
    job = found else continue
    device = Device.all[u32(job.service)]
    list.add("; UNCOLLECTED: {device.name}, asked {job.command.argument}, answered {job.value}")
  }

  list
}

table explain(reason: StopReason) -> Str {
  :canceled  => "canceled"
  :timed_out => "timed out"
  :app_gone  => "the app has gone"
}

fn command(argument: Str) -> Command { Command { operation: 0, argument: number(argument) } }

fn short_number(word: Str) -> u16 { u16.of(number(word)) else fail BadLine.bad_number(word) }

fn number(word: Str) -> u32 {
  wide = word.to_u64() else fail BadLine.bad_number(word)
  u32.of(wide) else fail BadLine.bad_number(word)
}

fn service(name: Str) -> kernel.ServiceId {
  device = Device.from_name(name) else fail BadLine.unknown_device(name)
  device.id()
}

const bar_width = 32

// Draws data as #, free space as dots and records as K. Records are rounded up, and data down.
fn memory_row(kiosk: Kiosk, app: App) -> Text {
  usage = kiosk.kernel.usage(app.id())
  data_cells = usage.data * bar_width / app.allotment
  record_cells = (usage.records * bar_width).ceil_div(app.allotment)
  free_cells = bar_width - data_cells - record_cells
  bar = "#".repeat(data_cells) + ".".repeat(free_cells) + "K".repeat(record_cells)
  parts = "{column(usage.data)} data + {column(usage.free)} free + {column(usage.records)} records"
  state = if kiosk.kernel.has_crashed(app.id()) { ", crashed" } else { "" }
  "  {app.name.pad_end(8)} [{bar}] {parts} = {app.allotment}{state}"
}

fn column(bytes: Int) -> Text { "{bytes}".pad_start(5) }
