// The host restarts an app, and the app keeps its records.

import kernel { AppId, Kernel, ServiceId, Status, Usage }
import ./helpers { Board, amount, bill, boot, collect_all, completed, start_charge }
import ./helpers { all_records, boot_with_payment_full, largest_data }
import ./helpers { display, metering, payment, reader, screen, valve }

// Has the service do one job for the app, which fills its state. It returns what was there before.
fn swap_state(edit board: Board, app: AppId, service: ServiceId, byte: u8) -> List<u8>? {
  board.request(app, service, amount(1))
  job = try board.start_job(service)
  before = board.enter(job, (edit state, edit _) => {
    found = state.list()
    state.fill(byte)
    found
  })

  _ = board.complete(job, 1)
  before
}

test "each service finds its state as it left it, and each subscription stays as it was" {
  var board = boot()
  for service in [reader, valve, screen] {
    _ = swap_state(edit board, payment, service, u8(u32(service)) + 1)
  }

  board.subscribe(payment, valve, 0)
  board.subscribe(payment, reader, 7)
  for _ in 0..each(1, 2) { board.warm_restart(payment) }
  board.resize_data(payment, largest_data)
  expect try swap_state(edit board, payment, valve, 0) == [1; 8]
  expect try swap_state(edit board, payment, screen, 0) == [2; 1024]
  expect try swap_state(edit board, payment, reader, 0) == [3; 512]
  expect collect_all(edit board, payment).map(it => (it.service, it.handler))
    == [(valve, 0), (reader, 7)]
}

test "a full app can have a warm restart, and its records take the same bytes" {
  var board = boot_with_payment_full()
  board.warm_restart(payment)
  expect board.life(payment) == 1
  expect board.usage(payment) == Usage { data: 0, free: largest_data, records: all_records }
  expect board.resize_data(payment, largest_data + 1) fails :out_of_memory
  board.resize_data(payment, largest_data)
}

test "the app's data and loans go" {
  var board = boot(), bytes = [u8(1); 100]
  board.resize_data(display, 100)
  board.store(display, 0, bytes)
  board.lend(display, screen, 10, 20)
  board.warm_restart(display)
  expect board.usage(display) == Usage { data: 0, free: 15324, records: 1060 }

  board.resize_data(display, 100)
  board.load(display, 0, edit bytes)
  expect bytes == [0; 100]
  board.request(display, screen, amount(1))
  job = try board.start_job(screen)
  expect board.enter(job, (edit _, edit buffer) => buffer.size) == 0
  board.resize_data(display, 0)
}

test "the old data doesn't show through a record that's carved where it was" {
  var board = boot()
  board.subscribe(payment, valve, 7)
  board.resize_data(payment, 8148)
  board.store(payment, 0, [0xff; 8148])
  board.warm_restart(payment)
  expect try swap_state(edit board, payment, reader, 0) == [0; 512]
  expect board.next_callback(payment) is none
}

test "for an app that has crashed, a warm restart is an ordinary one" {
  var board = boot()
  board.subscribe(payment, reader, 7)
  board.crash(payment)
  board.warm_restart(payment)
  expect board.life(payment) == 1 and not board.has_crashed(payment)
  expect board.usage(payment) == Usage { data: 0, free: 8180, records: 12 }
  board.request(payment, reader, amount(50))
  expect board.complete(try board.start_job(reader), 50) == :not_subscribed
}

test "a warm restart changes no other app's job, and moves no line" {
  var board = boot()
  for app in [metering, display, payment] { board.request(app, screen, amount(1)) }
  first = try board.start_job(screen)
  expect first.app == metering and board.complete(first, 0) == :not_subscribed
  job = try board.start_job(screen)
  board.warm_restart(metering)
  board.request(metering, screen, amount(1))
  expect job.app == display and board.status(screen) == Status { job, ticks: 0, stop: none }

  expect board.complete(job, 0) == :not_subscribed
  for app in [payment, metering] {
    next = try board.start_job(screen)
    expect next.app == app and board.complete(next, 0) == :not_subscribed
  }
}

test "a job that was running doesn't answer the new life's request, or reach its buffer" {
  var board = boot()
  board.resize_data(payment, 32)
  board.lend(payment, reader, 0, 32)
  earlier = start_charge(edit board)
  board.warm_restart(payment)
  expect board.status(reader) == Status { job: earlier, ticks: 0, stop: :app_gone }
  expect board.cancel(payment, reader) == :no_request

  board.resize_data(payment, 32)
  board.lend(payment, reader, 0, 32)
  board.request(payment, reader, amount(75))
  expect board.start_job(reader) is none
  expect board.enter(earlier, (edit _, edit _) => true) is none
  if each(true, false) {
    expect board.complete(earlier, 50) == :stale
  } else {
    expect board.abandon_job(reader) == earlier
  }

  expect board.next_callback(payment) is none
  later = try board.start_job(reader)
  expect bill(later) == (payment, 1, 75) and board.complete(later, 75) == :queued
  expect collect_all(edit board, payment) == [completed(reader, 75)]
}

test "a request that was waiting never starts, and the new life doesn't hear of it" {
  var board = boot()
  board.subscribe(payment, reader, 7)
  board.request(payment, reader, amount(50), limit: each(none, some(5)))
  board.warm_restart(payment)
  expect board.start_job(reader) is none
  board.pass_ticks(6)
  expect board.cancel(payment, reader) == :no_request
  expect board.next_callback(payment) is none
  board.request(payment, reader, amount(75))
  expect bill(try board.start_job(reader)) == (payment, 1, 75)
}

test "callbacks that weren't collected are dropped, and the app can ask again at once" {
  var board = boot()
  for service in [valve, screen, reader] {
    board.subscribe(payment, service, 7)
    board.request(payment, service, amount(1), limit: 0)
  }

  _ = board.complete(try board.start_job(reader), 1)
  _ = board.cancel(payment, valve)
  board.pass_ticks(1)
  board.warm_restart(payment)
  expect board.next_callback(payment) is none

  for service in [screen, valve, reader] { _ = swap_state(edit board, payment, service, 0) }
  expect collect_all(edit board, payment).map(it => it.service) == [screen, valve, reader]
}

test "an app keeps its subscription to each of a thousand services" {
  var board = Kernel<28_000, 1, 1000>.new([28_000], [0; 1000])
  for at in 0..1000 {
    board.subscribe(metering, ServiceId(u32(at)), u32(at))
    board.request(metering, ServiceId(u32(at)), amount(1))
  }

  board.warm_restart(metering)
  for at in 0..1000 {
    board.request(metering, ServiceId(u32(at)), amount(2))
    _ = board.cancel(metering, ServiceId(u32(at)))
    expect board.next_callback(metering)?.handler == u32(at)
  }
}
