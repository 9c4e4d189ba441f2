// The host takes a service back from a stuck driver. Each test has a kernel of the kiosk's sizes.

import kernel { Callback, Usage }
import ./helpers { amount, bill, boot, boot_with_payment_full, collect_all, completed, full }
import ./helpers { display, metering, payment, reader, screen, start_charge, valve }

const charge_abandoned = Callback { service: reader, handler: 7, ending: :abandoned }

test "the next app is served once a job is abandoned" {
  var board = boot()
  _ = start_charge(edit board)
  board.request(metering, reader, amount(20))
  expect board.start_job(reader) is none
  expect bill(try board.abandon_job(reader)) == (payment, 0, 50)
  expect bill(try board.start_job(reader)) == (metering, 0, 20)
  expect board.request(payment, reader, amount(75)) fails :busy
  expect collect_all(edit board, payment) == [charge_abandoned]
  board.request(payment, reader, amount(75))
}

test "an abandoned job's late result doesn't answer the same request made again" {
  var board = boot(), was_called = false
  first = start_charge(edit board)
  expect board.abandon_job(reader) == first
  expect board.next_callback(payment) == charge_abandoned
  second = start_charge(edit board)

  expect board.enter(first, (edit _, edit _) => replace(edit was_called, true)) is none
  expect not was_called
  expect board.complete(first, 1) == :not_running
  expect board.next_callback(payment) is none

  expect board.enter(second, (edit _, edit _) => true) == true
  expect board.complete(second, 0) == :queued
  expect collect_all(edit board, payment) == [completed(reader, 0)]
}

test "abandoning the job of an app that has gone doesn't change that app" {
  var board = boot()
  board.request(payment, reader, amount(50))
  _ = try board.start_job(reader)
  board.restart(payment)
  board.subscribe(payment, reader, 7)
  board.request(payment, reader, amount(75))
  expect bill(try board.abandon_job(reader)) == (payment, 0, 50)
  expect board.next_callback(payment) is none

  later = try board.start_job(reader)
  expect bill(later) == (payment, 1, 75)
  board.crash(payment)
  expect board.abandon_job(reader) == later
  expect board.has_crashed(payment) and board.next_callback(payment) is none
  expect board.usage(payment) == Usage { data: 0, free: 8180, records: 12 }
}

test "a service with no job has nothing to abandon" {
  var board = boot()
  expect board.abandon_job(valve) is none
  board.subscribe(metering, valve, 7)
  board.request(metering, valve, amount(250))
  expect board.abandon_job(valve) is none

  job = try board.start_job(valve)
  expect bill(job) == (metering, 0, 250)
  expect board.complete(job, 250) == :queued
  expect board.abandon_job(valve) is none
  expect collect_all(edit board, metering) == [completed(valve, 250)]
}

test "an app with no free space hears of its jobs in the order that they ended" {
  var board = boot_with_payment_full()
  for service in [valve, screen, reader] { board.request(payment, service, amount(1)) }
  pour = try board.start_job(valve)
  message = try board.start_job(screen)
  charge = try board.start_job(reader)
  expect board.usage(payment) == full

  expect board.complete(message, 0) == :queued
  expect board.abandon_job(reader) == charge
  expect board.complete(pour, 4_294_967_295) == :queued
  expect board.abandon_job(reader) is none
  expect board.usage(payment) == full

  expect collect_all(edit board, payment)
    == [completed(screen, 0), charge_abandoned, completed(valve, 4_294_967_295)]
  expect board.usage(payment) == full
}

test "an abandoned job was its app's turn, and what its driver wrote is kept" {
  var board = boot()
  board.resize_data(metering, 16)
  board.lend(metering, reader, 0, 4)
  for app in [metering, display, payment] { board.request(app, reader, amount(1)) }
  stuck = try board.start_job(reader)
  expect stuck.app == metering
  _ = try board.enter(stuck, (edit state, edit buffer) => {
    buffer.copy_from("paid")
    replace(edit state[0], 9)
  })

  expect board.abandon_job(reader) == stuck
  expect board.next_callback(metering) is none
  board.request(metering, reader, amount(1))

  for app in [display, payment] {
    job = try board.start_job(reader)
    expect job.app == app and board.complete(job, 0) == :not_subscribed
  }

  again = try board.start_job(reader)
  (buffer, first_byte) = try board.enter(again, (edit state, edit lent) => (lent.list(), state[0]))
  expect again.app == metering and buffer == "paid" and first_byte == 9
}

test "a late result doesn't replace the news that its job was abandoned" {
  var board = boot()
  job = start_charge(edit board)
  _ = try board.abandon_job(reader)
  expect board.complete(job, 1) == :not_running
  expect collect_all(edit board, payment) == [charge_abandoned]
}

test "an abandoned job's callback goes to the app's latest handler" {
  var board = boot()
  _ = start_charge(edit board)
  _ = try board.abandon_job(reader)
  board.subscribe(payment, reader, 8)
  expect collect_all(edit board, payment) == [Callback { ..charge_abandoned, handler: 8 }]
}

test "unsubscribing, a crash or a restart drops an abandoned job's callback" {
  var board = boot()
  _ = start_charge(edit board)
  _ = try board.abandon_job(reader)
  match each(0..3) {
    0 => board.subscribe(payment, reader, none)
    1 => board.crash(payment)
    else => board.restart(payment)
  }

  expect board.next_callback(payment) is none
}

test "the host can start over without a new kernel, and no old result gets through" {
  var board = boot()
  earlier = start_charge(edit board)
  board.request(metering, reader, amount(20))
  for app in [metering, display, payment] { board.restart(app) }
  for service in [valve, screen, reader] { _ = board.abandon_job(service) }

  later = start_charge(edit board)
  expect bill(later) == (payment, 1, 50)
  expect board.complete(earlier, 111) == :not_running
  expect board.complete(later, 222) == :queued
  expect collect_all(edit board, payment) == [completed(reader, 222)]
}
