// The basic calls, mostly on a kernel that's small enough to fill. tests/ has the other topics.

import ./tests/helpers { collect_all, completed, display, metering, payment, reader, screen, valve }

const state_sizes: [u32; 3] = [4, 0, 100]
const valve_record = record_header_size + 4
const reader_record = record_header_size + 100

const ping = Command { operation: 1 }

type SmallBoard = Kernel<1024, 3, 3>

// Each app's directory takes 12 of its bytes.
fn small_kernel() -> SmallBoard { SmallBoard.new([256, 512, 256], state_sizes) }

fn Kernel.bytes_at(edit self, app: AppId, address: u32, size: Size) -> List<u8> {
  var bytes = List.filled(size, u8(0xff))
  @load(app, address, edit bytes)
  bytes
}

// Subscribes with a handler of 7, and has the service do one job at once.
fn Kernel.serve(edit self, app: AppId, service: ServiceId, value: u32) {
  @subscribe(app, service, 7)
  @request(app, service, ping)
  job = @start_job(service) else panic("the service is idle")
  expect @complete(job, value) == :queued
}

test "the allotments have to fit the RAM, and hold a directory" {
  expect SmallBoard.new([256, 512, 257], state_sizes) fails :not_enough_ram
  expect SmallBoard.new([0xffff_ffff, 0xffff_ffff, 14], state_sizes) fails :not_enough_ram
  expect SmallBoard.new([12, 11, 12], state_sizes) fails :allotment_too_small(AppId(1))
  expect SmallBoard.new([12, 12, 12], state_sizes).usage(payment)
    == Usage { data: 0, free: 0, records: 12 }
}

test "an app can take all of its own free space, and no more" {
  var kernel = small_kernel()
  kernel.resize_data(metering, 244)
  expect kernel.resize_data(metering, each(245, 0xffff_ffff)) fails :out_of_memory
  expect kernel.usage(metering) == Usage { data: 244, free: 0, records: 12 }
  expect kernel.usage(display) == Usage { data: 0, free: 500, records: 12 }
}

test "each app has its own address 0" {
  var kernel = small_kernel()
  for app in [metering, display] { kernel.resize_data(app, 4) }
  kernel.store(metering, 0, [1, 2, 3, 4])
  kernel.store(display, 1, [9])
  expect kernel.bytes_at(metering, 0, 4) == [1, 2, 3, 4]
  expect kernel.bytes_at(display, 0, 4) == [0, 9, 0, 0]
}

test "data that's given up comes back as zeros" {
  var kernel = small_kernel()
  kernel.resize_data(metering, 4)
  kernel.store(metering, 0, [1, 2, 3, 4])
  kernel.resize_data(metering, 2)
  kernel.resize_data(metering, 4)
  expect kernel.bytes_at(metering, 0, 4) == [1, 2, 0, 0]
}

test "an app that reaches past its data crashes" {
  var kernel = small_kernel()
  kernel.resize_data(metering, 4)
  address: u32 = each(3, 244, 256, 0xffff_ffff)
  if each(true, false) {
    expect kernel.store(metering, address, [1, 2]) fails :outside_data
  } else {
    expect kernel.bytes_at(metering, address, 2) fails :outside_data
  }

  expect kernel.has_crashed(metering) and not kernel.has_crashed(display)
}

test "a record is carved on an app's first use of a service, from that app alone" {
  var kernel = small_kernel()
  kernel.resize_data(payment, 20)
  kernel.subscribe(payment, reader, 1)
  used = Usage { data: 20, free: 224 - reader_record, records: 12 + reader_record }
  expect kernel.usage(payment) == used

  kernel.lend(payment, reader, 0, 20)
  expect kernel.usage(payment) == used
  expect kernel.usage(metering).records == 12
}

test "a record can take the last free byte, but not a byte of data" {
  var kernel = small_kernel()
  kernel.resize_data(metering, 245 - valve_record)
  expect kernel.subscribe(metering, valve, 1) fails :out_of_memory
  kernel.resize_data(metering, 244 - valve_record)
  kernel.subscribe(metering, valve, 1)
  expect kernel.usage(metering).free == 0
  expect kernel.resize_data(metering, 245 - valve_record) fails :out_of_memory
}

test "old data doesn't show through a new record" {
  var kernel = small_kernel()
  kernel.resize_data(metering, 244)
  kernel.store(metering, 0, [0xff; 244])
  kernel.resize_data(metering, 1)
  kernel.subscribe(metering, valve, 1)
  kernel.resize_data(metering, 0)  // A forged loan would refuse this.
}

test "a refused call carves nothing, and nor does giving up what the app never had" {
  var kernel = small_kernel()
  kernel.resize_data(display, 8)
  expect kernel.lend(display, screen, each(5, 0xffff_ffff), 4) fails :outside_data
  expect kernel.lend(display, ServiceId(each(3, 0xffff_ffff)), 0, 4) fails :no_such_service
  kernel.lend(display, screen, 8, 0)
  kernel.subscribe(display, screen, none)
  expect kernel.usage(display).records == 12
}

test "data can't be given up while it's lent" {
  var kernel = small_kernel()
  kernel.resize_data(display, 100)
  kernel.lend(display, reader, 10, 20)
  kernel.resize_data(display, 30)
  expect kernel.resize_data(display, 29) fails :still_lent
  kernel.lend(display, reader, 30, 0)
  kernel.resize_data(display, 0)
}

test "an app that's out of memory doesn't keep another from the same service" {
  var kernel = small_kernel()
  kernel.resize_data(display, 500)
  expect kernel.request(display, reader, ping) fails :out_of_memory
  kernel.request(payment, reader, Command { operation: 2, argument: 150 })
  job = try kernel.start_job(reader)
  expect job.app == payment and job.command == Command { operation: 2, argument: 150 }
}

test "a service takes turns, however quickly an app asks again" {
  var kernel = small_kernel(), served = List<AppId>()
  for app in [payment, display, metering] { kernel.request(app, screen, ping) }
  for _ in 0..5 {
    job = try kernel.start_job(screen)
    expect kernel.start_job(screen) is none
    expect kernel.complete(job, 0) == :not_subscribed
    served.push(job.app)
    if job.app != display { kernel.request(job.app, screen, ping) }
  }

  expect served == [metering, display, payment, metering, payment]
}

test "an app can't ask again or change its loan until its request is over" {
  var kernel = small_kernel()
  kernel.request(display, screen, ping)
  if each(true, false) { _ = try kernel.start_job(screen) }
  expect kernel.request(display, screen, ping) fails :busy
  expect kernel.lend(display, screen, 0, 0) fails :busy
  kernel.request(display, valve, ping)
}

test "a driver gets the lent buffer, and state that lasts from one job to the next" {
  var kernel = small_kernel()
  kernel.resize_data(metering, 4)
  kernel.lend(metering, valve, 1, 2)
  for app in [metering, display, metering] {
    kernel.request(app, valve, ping)
    job = try kernel.start_job(valve)
    sizes = kernel.enter(job, (edit state, edit buffer) => {
      state.store_le32(0, state.load_le32(0) + 1)
      buffer.fill(state[0])
      (state.size, buffer.size)
    })

    expect sizes == (4, if app == metering { 2 } else { 0 })
    _ = kernel.complete(job, 0)
  }

  expect kernel.bytes_at(metering, 0, 4) == [0, 2, 2, 0]
}

test "a job that's completed twice doesn't end the next one" {
  var kernel = small_kernel()
  kernel.request(metering, valve, ping)
  first = try kernel.start_job(valve)
  _ = kernel.complete(first, 0)
  kernel.request(metering, valve, ping)
  second = try kernel.start_job(valve)
  expect kernel.enter(first, (edit _, edit _) => true) is none
  expect kernel.complete(first, 0) == :not_running
  expect kernel.complete(second, 0) == :not_subscribed
}

test "callbacks come once each, in the order that the jobs finished, to their own app" {
  var kernel = small_kernel()
  kernel.serve(display, reader, 10)
  kernel.serve(payment, reader, 99)
  kernel.serve(display, valve, 20)
  expect kernel.next_callback(display) == completed(reader, 10)
  kernel.serve(display, reader, 30)
  kernel.serve(display, screen, 40)
  expect collect_all(edit kernel, display)
    == [completed(valve, 20), completed(reader, 30), completed(screen, 40)]
  expect collect_all(edit kernel, payment) == [completed(reader, 99)]
}

test "an app that doesn't collect its callback holds up only itself" {
  var kernel = small_kernel()
  kernel.serve(display, reader, 10)
  expect kernel.request(display, reader, ping) fails :busy
  kernel.serve(payment, reader, 20)
}

test "unsubscribing drops that callback, wherever it is in the queue" {
  var kernel = small_kernel(), values: List<u32> = [0, 1, 2]
  for value in values { kernel.serve(display, ServiceId(value), value) }
  dropped = values.remove(each(0..3))
  kernel.subscribe(display, ServiceId(dropped), none)
  kernel.serve(display, ServiceId(dropped), 9)
  expect collect_all(edit kernel, display)
    == values.map(value => completed(ServiceId(value), value)) + [completed(ServiceId(dropped), 9)]
}

test "a queued callback goes to the app's latest handler" {
  var kernel = small_kernel()
  kernel.serve(display, screen, 10)
  kernel.subscribe(display, screen, 0)
  expect kernel.next_callback(display)
    == Callback { service: screen, handler: 0, ending: :completed(10) }
}

test "a crashed app loses its memory and its place in line, and is refused until it restarts" {
  var kernel = small_kernel()
  kernel.resize_data(payment, 8)
  kernel.store(payment, 0, "4242")
  kernel.serve(payment, screen, 10)
  kernel.request(payment, reader, ping)
  kernel.crash(payment)
  expect kernel.usage(payment) == small_kernel().usage(payment)
  expect kernel.start_job(reader) is none and kernel.next_callback(payment) is none
  expect kernel.request(payment, reader, ping) fails :crashed
  expect kernel.resize_data(payment, 8) fails :crashed

  kernel.restart(payment)
  kernel.resize_data(payment, 244)
  expect kernel.life(payment) == 1 and kernel.bytes_at(payment, 0, 244) == [0; 244]
}

test "a job from before a restart doesn't answer the same request in the new life" {
  var kernel = small_kernel()
  kernel.subscribe(payment, reader, 7)
  kernel.request(payment, reader, ping)
  earlier = try kernel.start_job(reader)
  kernel.restart(payment)

  // The new record is at the same address as the old one.
  kernel.subscribe(payment, reader, 7)
  kernel.request(payment, reader, ping)
  expect kernel.start_job(reader) is none
  expect kernel.enter(earlier, (edit _, edit _) => true) is none
  expect kernel.complete(earlier, 111) == :stale
  expect kernel.next_callback(payment) is none

  later = try kernel.start_job(reader)
  expect kernel.complete(earlier, 111) == :not_running
  expect kernel.complete(later, 222) == :queued
  expect collect_all(edit kernel, payment) == [completed(reader, 222)]
}

test "a restart drops queued callbacks and the service's state" {
  var kernel = small_kernel()
  kernel.serve(metering, screen, 10)
  for _ in 0..2 {
    kernel.request(metering, valve, ping)
    job = try kernel.start_job(valve)
    expect kernel.enter(job, (edit state, edit _) => replace(edit state[3], 5)) == 0
    _ = kernel.complete(job, 0)
    kernel.restart(metering)
  }

  expect kernel.next_callback(metering) is none
}

test "restarting doesn't get an app an extra turn" {
  var kernel = small_kernel()
  for app in [metering, payment] { kernel.request(app, screen, ping) }
  job = try kernel.start_job(screen)
  kernel.restart(metering)
  kernel.request(metering, screen, ping)
  _ = kernel.complete(job, 0)
  expect kernel.start_job(screen)?.app == payment
}

test "a service whose state could never fit is refused, and leaves the others usable" {
  var kernel = SmallBoard.new([256, 512, 256], [0xffff_ffff, 0, 0])
  expect kernel.request(display, valve, ping) fails :out_of_memory
  kernel.serve(display, screen, 1)
}

test "a kernel can have no apps, or no services" {
  var without_apps = Kernel<0, 0, 1>.new([], [8])
  expect without_apps.start_job(valve) is none

  var without_services = Kernel<8, 1, 0>.new([8], [])
  without_services.resize_data(metering, 8)
  expect without_services.request(metering, valve, ping) fails :no_such_service
}

test "an app can have a callback queued from each of a thousand services" {
  var kernel = Kernel<28_000, 1, 1000>.new([28_000], [0; 1000])
  values = List.filled_by(1000, at => u32(at * 7 % 1000))
  for value in values { kernel.serve(metering, ServiceId(value), value) }
  expect kernel.usage(metering).free == 0
  expect collect_all(edit kernel, metering)
    == values.map(value => completed(ServiceId(value), value))
}

test "apps that are full don't keep another from lending, subscribing or growing" {
  var kernel = Kernel<32768, 3, 3>.new([8192, 16384, 8192], state_sizes)
  for app in [metering, display] { kernel.resize_data(app, u32(kernel.usage(app).free)) }
  expect kernel.subscribe(display, reader, 7) fails :out_of_memory
  kernel.resize_data(payment, 2000)
  kernel.lend(payment, valve, 1000, 1000)
  kernel.subscribe(payment, reader, 7)
  kernel.request(payment, screen, ping)
  kernel.resize_data(payment, u32(2000 + kernel.usage(payment).free))
  expect kernel.usage(payment).free == 0
}

test "a driver gets the buffer that was lent, however far into the data it is" {
  var kernel = Kernel<200_000, 2, 1>.new([1000, 199_000], [0])
  address: u32 = each(255, 256, 65_535, 65_536, 149_996)
  kernel.resize_data(display, 150_000)
  kernel.store(display, address, "lent")
  kernel.lend(display, valve, address, 4)
  kernel.request(display, valve, ping)
  job = try kernel.start_job(valve)
  seen = try kernel.enter(job, (edit _, edit buffer) => {
    before = buffer.list()
    buffer.fill('!')
    before
  })

  expect seen == "lent"
  expect kernel.bytes_at(display, address, 4) == "!!!!"
  expect kernel.bytes_at(display, 0, 150_000).count(byte => byte != 0) == 4
}

test "a large record's state is all zeros, whatever the app left there" {
  state_size: u32 = each(41, 1024, 70_000)
  var kernel = Kernel<80_000, 1, 1>.new([80_000], [state_size])
  kernel.resize_data(metering, 79_996)
  kernel.store(metering, 0, List.filled(79_996, u8(0xff)))
  if each(true, false) { kernel.restart(metering) } else { kernel.resize_data(metering, 0) }
  kernel.request(metering, valve, ping)
  job = try kernel.start_job(valve)
  expect kernel.enter(job, (edit state, edit _) => state.count(byte => byte == 0)) == state_size
}

test "a driver isn't called for a job that's over, or whose app has gone" {
  var kernel = small_kernel(), was_called = false
  kernel.request(metering, valve, ping)
  job = try kernel.start_job(valve)
  match each(0..3) {
    0 => _ = kernel.complete(job, 0)
    1 => kernel.crash(metering)
    else => kernel.restart(metering)
  }

  expect kernel.enter(job, (edit _, edit _) => replace(edit was_called, true)) is none
  expect not was_called
}
