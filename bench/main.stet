// Times the kernel with a kiosk's memory, and then with many more apps and services.

import kernel { AppId, Command, Kernel, ServiceId }

const rounds = 200_000
const limit: u16 = 65_535

// Every app asks every service, each service works through its line, and every app collects.
fn busy_round<ram, apps, services>(edit kernel: Kernel<ram, apps, services>) -> Int {
  for app in 0..apps {
    for service in 0..services {
      kernel.request(AppId(u32(app)), ServiceId(u32(service)), Command { operation: 1 })
    }
  }

  for service in 0..services {
    while kernel.start_job(ServiceId(u32(service))) is some(job) {
      size =
        kernel.enter(job, (edit _, edit buffer) => u32(buffer.size)) else panic("nobody restarts")
      _ = kernel.complete(job, size)
    }
  }

  var callbacks = 0
  for app in 0..apps {
    while kernel.next_callback(AppId(u32(app))) is not none { callbacks += 1 }
  }

  callbacks
}

// Restarts the app, has it use every service, and gives it the rest of its memory as data.
fn refill<ram, apps, services>(edit kernel: Kernel<ram, apps, services>, app: AppId) {
  kernel.restart(app)
  for service in 0..services { kernel.subscribe(app, ServiceId(u32(service)), 1) }
  kernel.resize_data(app, u32(kernel.usage(app).free))
  for service in 0..services { kernel.lend(app, ServiceId(u32(service)), 0, 16) }
}

// Times a tick while every app has a request with a limit waiting for every service.
fn tick_ns<ram, apps, services>(edit kernel: Kernel<ram, apps, services>) -> Int {
  for app in 0..apps {
    for service in 0..services {
      kernel.request(AppId(u32(app)), ServiceId(u32(service)), Command { operation: 1 }, limit)
    }
  }

  start = Clock.monotonic()
  for _ in 0..limit { kernel.pass_ticks(1) }
  (Clock.monotonic() - start).micros() * 1000 / limit
}

fn measure<ram, apps, services>(edit kernel: Kernel<ram, apps, services>) {
  var start = Clock.monotonic()
  for round in 0..rounds { refill(edit kernel, AppId(u32(round % apps))) }
  refill_ns = (Clock.monotonic() - start).micros() * 1000 / rounds

  start = Clock.monotonic()
  var callbacks = 0
  for _ in 0..rounds { callbacks += busy_round(edit kernel) }
  request_ns = (Clock.monotonic() - start).micros() * 1000 / callbacks

  Console.print("{ram / 1024} KB, {apps} apps, {services} services:")
  Console.print("  {request_ns} ns from a request to its callback, over {callbacks} requests")
  Console.print("  {refill_ns} ns to restart an app and fill its memory")
  Console.print("  {tick_ns(edit kernel)} ns to pass a tick, with every limit counting down")
}

fn main() {
  var kiosk = Kernel<32768, 3, 3>.new([8192, 16384, 8192], [8, 1024, 512])
  measure(edit kiosk)

  var crowded = Kernel<65536, 16, 16>.new([4096; 16], [64; 16])
  measure(edit crowded)
}
