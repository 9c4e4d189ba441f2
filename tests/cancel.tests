// An app calls off what it has asked for.

import kernel { Callback, ServiceId, Status, Usage }
import ./kiosk { amount, bill, boot, collect_all, start_charge }
import ./kiosk { display, metering, payment, reader, screen, valve }

const charge_canceled = Callback { service: reader, handler: 7, ending: :canceled }

test "a request that's canceled while it waits never starts" {
  var board = boot()
  board.request(metering, reader, amount(20))
  job = try board.start_job(reader)
  board.subscribe(payment, reader, 7)
  board.request(payment, reader, amount(50))
  expect board.cancel(payment, reader) == :withdrawn
  expect board.cancel(payment, reader) == :no_request
  expect board.request(payment, reader, amount(75)) fails :busy
  expect board.status(reader) == Status { job, ticks: 0, stop: none }

  _ = board.complete(job, 20)
  expect board.start_job(reader) is none
  expect collect_all(edit board, payment) == [charge_canceled]
  board.request(payment, reader, amount(75))
  expect bill(try board.start_job(reader)) == (payment, 0, 75)
}

test "an app can't stop another app's job, and canceling carves no record" {
  var board = boot()
  job = start_charge(edit board)
  expect board.cancel(metering, reader) == :no_request
  expect board.cancel(payment, valve) == :no_request
  expect board.status(reader) == Status { job, ticks: 0, stop: none }
  expect board.usage(metering) == Usage { data: 0, free: 8180, records: 12 }
}

test "a new life withdraws its own request, and leaves its earlier life's job as it was" {
  var board = boot()
  job = start_charge(edit board)
  was_canceled = each(true, false)
  if was_canceled { expect board.cancel(payment, reader) == :stopping }
  board.restart(payment)
  board.request(payment, reader, amount(75))
  expect board.cancel(payment, reader) == :withdrawn
  expect board.cancel(payment, reader) == :no_request
  expect board.status(reader)
    == Status { job, ticks: 0, stop: if was_canceled { :canceled } else { :app_gone } }
}

test "a canceled request's callback takes its place in the queue, and unsubscribing drops it" {
  var board = boot()
  for service in [valve, screen, reader] {
    board.subscribe(payment, service, 7)
    board.request(payment, service, amount(1))
  }

  pour = try board.start_job(valve)
  expect board.cancel(payment, reader) == :withdrawn
  _ = board.complete(pour, 1)
  expect board.cancel(payment, screen) == :withdrawn
  board.subscribe(payment, screen, none)
  expect collect_all(edit board, payment)
    == [charge_canceled, Callback { service: valve, handler: 7, ending: :completed(1) }]
}
