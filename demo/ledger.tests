// No job that was done is lost. This plays drawn scripts on the demo, and keeps a ledger of the
// completions that were queued. Each has to be collected or reported once, however a life ends.

import random
import ./helpers { answer_to }
import ./kiosk { App, Device, Kiosk }

type Ledger {
  kiosk: Kiosk,
  asked: Map<(App, Device), Int> = Map(),  // Each app's latest request to each device.
  owed: Map<(App, Device), u32> = Map(),   // The value of each completion that nobody has heard of.
  collected: Int = 0,
  reported: Int = 0,
}

// Plays a line, and checks that it reports just what's owed to an app whose life it ends.
fn Ledger.play(edit self, line: Str) -> Text {
  before = @lives()
  answer = answer_to(edit @kiosk, line)
  var reports = List<Text>()
  for at, app in App.all {
    if @lives()[at] == before[at] { continue }
    for device in Device.all {
      value = @owed.swap_remove((app, device)) else continue
      reports.push("{device.name}, asked {@asked[(app, device)]}, answered {value}")
    }
  }

  expect answer.split_text("; UNCOLLECTED: ").map(part => "{part}")[1..] == reports
  @reported += reports.size
  answer
}

fn Ledger.lives(self) -> List<(Int, Bool)> {
  App.all.map(app => (@kiosk.kernel.life(app.id()), @kiosk.kernel.has_crashed(app.id())))
}

fn Ledger.request(edit self, app: App, device: Device, amount: Int, limit: Str) {
  answer = @play("{app.name} request {device.name} {amount}{limit}")
  if answer.starts_with("ok") { @asked[(app, device)] = amount }
}

fn Ledger.end_job(edit self, device: Device, how: Str) {
  answer = @play("{device.name} {how}")
  app = App.all.first_where(it => answer.ends_with("is queued for {it.name}")) else return
  expect not @owed.has((app, device))

  // A copy of the kernel shows what the app would hear.
  var kernel = copy @kiosk.kernel
  while kernel.next_callback(app.id()) is some(callback) {
    if callback.service == device.id() and callback.ending is :completed(value) {
      @owed[(app, device)] = value
    }
  }

  expect @owed.has((app, device))
}

fn Ledger.collect(edit self, app: App) {
  words = @play("{app.name} collect").words().map(word => "{word}")
  if words is ["handler", _, "gets", value, "from", "the", name] {
    device = Device.from_name(name) else panic("the demo names a device")
    expect @owed.swap_remove((app, device)).map(it => "{it}") == value
    @collected += 1
  }
}

fn Ledger.take_step(edit self, edit rng: random.Rng) {
  (app, device) = (App.all[rng.below(3)], Device.all[rng.below(3)])
  amount = rng.below(2000)
  match rng.below(100) {
    0..=17 => @request(app, device, amount, if amount % 4 == 0 { " within 0" } else { "" })
    18..=35 => _ = @play("{device.name} start")
    36..=49 => @end_job(device, "finish")
    50..=52 => @end_job(:valve, "shut {amount}")
    53..=58 => @collect(app)
    59..=60 => if @play("{app.name} unsubscribe {device.name}") == "ok" {
      _ = @owed.swap_remove((app, device))
    }
    61..=76 => _ = @play("{app.name} subscribe {device.name} {amount}")
    77..=80 => _ = @play("{app.name} resize 64")
    81..=86 => _ = @play("{app.name} lend {device.name} {amount % 60} 12")
    87..=88 => _ = @play("{app.name} cancel {device.name}")
    89..=90 => _ = @play("{device.name} reset")
    91..=92 => _ = @play("tick 1")
    93..=94 => _ = @play("{app.name} restart")
    95..=96 => _ = @play("{app.name} restart warm")
    97 => _ = @play("{app.name} crash")
    98 => _ = @play("{app.name} read {amount % 128} 1")
    else => _ = @play("{app.name} write {amount % 128} x")
  }
}

test "each completion is collected or reported exactly once, unless its app unsubscribes" {
  var ledger = Ledger { kiosk: Kiosk.new() }, rng = random.new(each(0..6))
  for _ in 0..8000 { ledger.take_step(edit rng) }
  expect ledger.collected > 20 and ledger.reported > 20
  for app in App.all {
    for _ in Device.all { ledger.collect(app) }
  }

  expect ledger.owed.is_empty()
}
