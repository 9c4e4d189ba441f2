// An app's life ends, and its host learns of the completed jobs that the app never heard of.

import kernel { Command, Kernel, ServiceId, Uncollected, Usage }
import ./helpers { Board, amount, boot, start_charge }
import ./helpers { metering, payment, reader, screen, valve }

const sale = Uncollected { service: reader, command: amount(50), value: 10 }

fn board_with_a_sale() -> Board {
  var board = boot()
  expect board.complete(start_charge(edit board), 10) == :queued
  board
}

// Ends payment's life in each way that the host can.
fn end_life(edit board: Board) -> [Uncollected?; 3] {
  match each(0..3) {
    0 => board.crash(payment)
    1 => board.restart(payment)
    else => board.warm_restart(payment)
  }
}

test "the host gets the whole command and the value once, and the app hears nothing" {
  var board = board_with_a_sale()
  command = Command { operation: 0xffff_ffff, argument: 0xffff_fffe }
  value: u32 = each(0, 0xffff_ffff)
  board.subscribe(payment, valve, 1)
  board.request(payment, valve, command)
  _ = board.complete(try board.start_job(valve), value)
  expect end_life(edit board) == [Uncollected { service: valve, command, value }, none, sale]
  expect board.next_callback(payment) is none
  expect end_life(edit board) == [none; 3]
}

test "a stray load or store frees the records at once, and its jobs wait for the host" {
  var board = board_with_a_sale(), byte = [u8(0)]
  if each(true, false) {
    expect board.store(payment, 0, byte) fails :outside_data
  } else {
    expect board.load(payment, 0, edit byte) fails :outside_data
  }

  expect board.usage(payment) == Usage { data: 0, free: 8180, records: 12 }

  // Nothing that the crashed app or another one does can lose them.
  expect board.subscribe(payment, reader, none) fails :crashed
  expect board.next_callback(payment) is none
  board.subscribe(metering, reader, 1)
  board.request(metering, reader, amount(20))
  _ = board.complete(try board.start_job(reader), 9)
  expect board.next_callback(metering) is not none

  expect end_life(edit board) == [none, none, sale]
  expect end_life(edit board) == [none; 3]
}

test "a sale is still reported after a refused request, a new handler and other callbacks" {
  var board = board_with_a_sale()
  expect board.request(payment, reader, amount(75)) fails :busy
  expect board.cancel(payment, reader) == :no_request
  board.subscribe(payment, reader, 8)
  board.subscribe(payment, valve, none)
  board.subscribe(payment, screen, 2)
  board.request(payment, screen, amount(1), limit: 0)
  board.pass_ticks(1)
  expect end_life(edit board) == [none, none, sale]
}

test "a job that ended while its app wasn't subscribed has no callback to report" {
  var board = boot()
  job = start_charge(edit board)
  board.subscribe(payment, reader, none)
  expect board.complete(job, 10) == :not_subscribed
  board.subscribe(payment, reader, 7)
  expect end_life(edit board) == [none; 3]
}

test "a job from an earlier life isn't reported when the next one ends" {
  var board = boot()
  job = start_charge(edit board)
  expect board.warm_restart(payment) == [none; 3]
  expect board.complete(job, 10) == :stale
  expect end_life(edit board) == [none; 3]
}

test "a full app's jobs on each of a thousand services are reported" {
  var board = Kernel<28_000, 1, 1000>.new([28_000], [0; 1000])
  for at in 0..1000 {
    board.subscribe(metering, ServiceId(u32(at)), 7)
    board.request(metering, ServiceId(u32(at)), amount(u32(at)))
    _ = board.complete(try board.start_job(ServiceId(u32(at))), u32(at) + 1)
  }

  expect board.usage(metering).free == 0
  for at, job in board.restart(metering) {
    expect job
      == Uncollected { service: ServiceId(u32(at)), command: amount(u32(at)), value: u32(at) + 1 }
  }
}
