// An app calls off what it has asked for.

import kernel { Callback, ServiceId, Status, Usage }
import ./helpers { amount, bill, boot, collect_all, completed, start_charge }
import ./helpers { display, metering, payment, reader, screen, valve }

const charge_canceled = Callback { service: reader, handler: 7, ending: :canceled }

test "a request that's canceled while it waits never starts" {
  var board = boot()
  board.request(metering, reader, amount(20))
  job = try board.start_job(reader)
  board.subscribe(payment, reader, 7)
  board.request(payment, reader, amount(50))
  expect board.cancel(payment, reader) == :withdrawn
  expect board.cancel(payment, reader) == :no_request
  expect board.request(payment, reader, amount(75)) fails :busy
  expect board.status(reader) == Status { job, ticks: 0, stop: none }

  _ = board.complete(job, 20)
  expect board.start_job(reader) is none
  expect collect_all(edit board, payment) == [charge_canceled]
  board.request(payment, reader, amount(75))
  expect bill(try board.start_job(reader)) == (payment, 0, 75)
}

test "a pour that's asked to stop runs until its driver says how much was poured" {
  var board = boot()
  board.subscribe(metering, valve, 1)
  board.request(metering, valve, amount(2000), limit: 10)
  board.pass_ticks(3)
  job = try board.start_job(valve)
  board.pass_ticks(4)
  expect board.status(valve) == Status { job, ticks: 4, stop: none }
  for _ in 0..2 { expect board.cancel(metering, valve) == :stopping }
  expect board.next_callback(metering) is none
  expect board.lend(metering, valve, 0, 0) fails :busy
  board.pass_ticks(100)
  expect board.status(valve) == Status { job, ticks: 104, stop: :canceled }

  expect board.enter(job, (edit _, edit _) => true) == true
  expect board.complete(job, 800) == :queued
  expect board.status(valve) is none
  expect collect_all(edit board, metering)
    == [Callback { service: valve, handler: 1, ending: :completed(800) }]

  board.request(metering, valve, amount(2000))
  next = try board.start_job(valve)
  expect board.status(valve) == Status { job: next, ticks: 0, stop: none }
}

test "an app that has gone can't cancel its old job, which is asked to stop anyway" {
  var board = boot()
  board.request(payment, reader, amount(50), limit: 5)
  job = try board.start_job(reader)
  board.restart(payment)
  expect board.status(reader)?.stop == :app_gone
  expect board.cancel(payment, reader) == :no_request
  expect board.usage(payment) == Usage { data: 0, free: 8180, records: 12 }

  board.subscribe(payment, reader, 7)
  board.request(payment, reader, amount(75))
  for _ in 0..2 { board.pass_ticks(4_294_967_295) }
  expect board.status(reader) == Status { job, ticks: 4_294_967_295, stop: :app_gone }
  expect job.life == 0 and board.next_callback(payment) is none
  expect board.complete(job, 50) == :stale

  next = try board.start_job(reader)
  expect bill(next) == (payment, 1, 75)
  expect board.status(reader) == Status { job: next, ticks: 0, stop: none }
  expect board.store(payment, 0, [1]) fails :outside_data
  expect board.status(reader)?.stop == :app_gone
  expect board.cancel(payment, reader) fails :crashed
  expect board.cancel(payment, ServiceId(3)) fails :no_such_service
}

test "a withdrawn request isn't a turn, and its limit doesn't carry over to the next" {
  var board = boot()
  board.request(metering, screen, amount(1))
  board.request(display, screen, amount(1), limit: 2)
  board.request(payment, screen, amount(1))
  first = try board.start_job(screen)
  expect first.app == metering and board.complete(first, 0) == :not_subscribed
  board.request(metering, screen, amount(1))
  expect board.cancel(display, screen) == :withdrawn
  expect board.next_callback(display) is none
  board.request(display, screen, amount(1))
  board.pass_ticks(10)

  for app in [display, payment, metering] {
    job = try board.start_job(screen)
    expect job.app == app and board.complete(job, 0) == :not_subscribed
  }
}

test "it's too late to cancel a job that has been completed, or for it to time out" {
  var board = boot()
  board.subscribe(payment, reader, 7)
  board.request(payment, reader, amount(50), limit: 1)
  expect board.complete(try board.start_job(reader), 50) == :queued
  board.pass_ticks(10)
  expect board.cancel(payment, reader) == :no_request
  expect collect_all(edit board, payment) == [completed(reader, 50)]
}

test "an app can't stop another app's job, and canceling carves no record" {
  var board = boot()
  job = start_charge(edit board)
  expect board.cancel(metering, reader) == :no_request
  expect board.cancel(payment, valve) == :no_request
  expect board.status(reader) == Status { job, ticks: 0, stop: none }
  expect board.usage(metering) == Usage { data: 0, free: 8180, records: 12 }
}

test "a new life withdraws its own request, and leaves its earlier life's job as it was" {
  var board = boot()
  job = start_charge(edit board)
  was_canceled = each(true, false)
  if was_canceled { expect board.cancel(payment, reader) == :stopping }
  board.restart(payment)
  board.request(payment, reader, amount(75))
  expect board.cancel(payment, reader) == :withdrawn
  expect board.cancel(payment, reader) == :no_request
  expect board.status(reader)
    == Status { job, ticks: 0, stop: if was_canceled { :canceled } else { :app_gone } }
}

test "a canceled request's callback takes its place in the queue, and unsubscribing drops it" {
  var board = boot()
  for service in [valve, screen, reader] {
    board.subscribe(payment, service, 7)
    board.request(payment, service, amount(1))
  }

  pour = try board.start_job(valve)
  expect board.cancel(payment, reader) == :withdrawn
  _ = board.complete(pour, 1)
  expect board.cancel(payment, screen) == :withdrawn
  board.subscribe(payment, screen, none)
  expect collect_all(edit board, payment) == [charge_canceled, completed(valve, 1)]
}
