// The host or a driver asks how a service's job stands.

import kernel { Status }
import ./helpers { amount, boot, metering, payment, reader, start_charge, valve }

test "a service has a status only while it has a job" {
  var board = boot()
  board.request(metering, valve, amount(250))
  expect board.status(valve) is none
  job = try board.start_job(valve)
  expect board.status(valve) == Status { job, ticks: 0, stop: none }
  if each(true, false) { _ = board.complete(job, 250) } else { _ = board.abandon_job(valve) }
  expect board.status(valve) is none
}

test "each job counts the ticks since it started" {
  var board = boot()
  board.request(metering, valve, amount(250))
  board.request(payment, valve, amount(500))
  charge = start_charge(edit board)
  board.pass_ticks(3)
  first = try board.start_job(valve)
  board.pass_ticks(4)
  expect board.status(reader) == Status { job: charge, ticks: 7, stop: none }
  expect board.status(valve) == Status { job: first, ticks: 4, stop: none }

  _ = board.complete(first, 250)
  second = try board.start_job(valve)
  expect board.status(valve) == Status { job: second, ticks: 0, stop: none }
}

test "the count stays at its largest once it gets there" {
  var board = boot()
  job = start_charge(edit board)
  board.pass_ticks(4_294_967_294)
  expect board.status(reader)?.ticks == 4_294_967_294
  for _ in 0..3 {
    board.pass_ticks(each(1, 2, 4_294_967_295))
    expect board.status(reader) == Status { job, ticks: 4_294_967_295, stop: none }
  }
}

test "a job is asked to stop when its app has gone, and no other job is" {
  var board = boot()
  job = start_charge(edit board)
  board.request(metering, valve, amount(250))
  pour = try board.start_job(valve)
  match each(0..3) {
    0 => board.crash(payment)
    1 => board.restart(payment)
    else => expect board.store(payment, 0, [1]) fails :outside_data
  }

  expect board.status(reader) == Status { job, ticks: 0, stop: :app_gone }
  expect board.status(valve) == Status { job: pour, ticks: 0, stop: none }
}
