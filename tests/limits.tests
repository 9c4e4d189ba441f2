// An app gives its request a time limit.

import kernel { AppId, Callback, Kernel, ServiceId, Status }
import ./helpers { amount, boot, boot_with_payment_full, collect_all, full }
import ./helpers { metering, payment, reader, screen, valve }

fn timed_out(service: ServiceId) -> Callback {
  Callback { service, handler: 7, ending: :timed_out }
}

test "a limit runs out once more than that many ticks have passed, and no sooner" {
  var board = boot()
  board.subscribe(payment, reader, 7)
  board.request(payment, reader, amount(50), limit: 65_535)
  board.pass_ticks(65_535)
  expect board.next_callback(payment) is none
  board.pass_ticks(1)
  expect board.start_job(reader) is none
  expect collect_all(edit board, payment) == [timed_out(reader)]

  board.request(payment, reader, amount(50), limit: 0)
  board.pass_ticks(0)
  expect board.complete(try board.start_job(reader), 1) == :queued
  expect board.next_callback(payment)?.ending == :completed(1)

  board.request(payment, reader, amount(50), limit: 5)
  board.pass_ticks(4)
  job = try board.start_job(reader)
  board.pass_ticks(1)
  expect board.status(reader) == Status { job, ticks: 1, stop: none }
  board.pass_ticks(1)
  expect board.status(reader) == Status { job, ticks: 2, stop: :timed_out }
  expect board.next_callback(payment) is none
  expect board.cancel(payment, reader) == :stopping
  expect board.status(reader)?.stop == :timed_out
  expect board.abandon_job(reader) == job
  expect collect_all(edit board, payment)
    == [Callback { service: reader, handler: 7, ending: :abandoned }]
}

test "an app with no free space hears of its limits in the order that they ran out" {
  var board = boot_with_payment_full()
  board.request(payment, reader, amount(1), limit: 9)
  board.pass_ticks(2)
  board.request(payment, screen, amount(1), limit: 3)
  board.request(payment, valve, amount(1), limit: 7)
  expect board.usage(payment) == full
  board.pass_ticks(4_294_967_295)
  expect board.usage(payment) == full
  expect collect_all(edit board, payment) == [screen, valve, reader].map(timed_out)
  expect board.usage(payment) == full
}

test "an app that isn't subscribed can ask again as soon as its request has timed out" {
  var board = boot()
  board.request(payment, reader, amount(50), limit: 65_535)
  board.pass_ticks(each(65_536, 65_537, 131_072, 4_294_967_295))
  expect board.next_callback(payment) is none
  board.request(payment, reader, amount(75))
  expect board.start_job(reader)?.command == amount(75)
}

test "a job that timed out keeps that reason after its app has gone" {
  var board = boot()
  board.request(payment, reader, amount(50), limit: 0)
  job = try board.start_job(reader)
  board.pass_ticks(1)
  if each(true, false) { board.crash(payment) } else { board.restart(payment) }
  expect board.status(reader) == Status { job, ticks: 1, stop: :timed_out }
}

test "a job's limit doesn't carry over to the service's next job" {
  var board = boot()
  board.request(metering, reader, amount(20), limit: 5)
  board.request(payment, reader, amount(50))
  _ = board.complete(try board.start_job(reader), 20)
  job = try board.start_job(reader)
  board.pass_ticks(100_000)
  expect board.status(reader) == Status { job, ticks: 100_000, stop: none }
}

test "a thousand limits can run out in one call" {
  var board = Kernel<28_000, 1, 1000>.new([28_000], [0; 1000])
  app = AppId(0)
  requests = List.filled_by(1000, at => (u16(at * 7 % 400), u32(at)))
  for (limit, service) in requests {
    board.subscribe(app, ServiceId(service), 7)
    board.request(app, ServiceId(service), amount(1), limit)
  }

  board.pass_ticks(4_294_967_295)
  for (_, service) in requests.sorted() {
    expect board.next_callback(app) == timed_out(ServiceId(service))
  }

  expect board.next_callback(app) is none
}
