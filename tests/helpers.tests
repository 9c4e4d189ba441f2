// The ids, kernels and helpers that the kernel's tests share.

import kernel { AppId, Callback, Command, Job, Kernel, ServiceId, Usage }

pub const metering = AppId(0)
pub const display = AppId(1)
pub const payment = AppId(2)

pub const valve = ServiceId(0)
pub const screen = ServiceId(1)
pub const reader = ServiceId(2)

pub type Board = Kernel<32768, 3, 3>

// A kernel of the kiosk's sizes.
pub fn boot() -> Board { Board.new([8192, 16384, 8192], [8, 1024, 512]) }

// Payment's directory, and its record for each service: a header of 24 bytes, and then the state.
pub const all_records = 3 * 4 + (24 + 8) + (24 + 1024) + (24 + 512)

// What those leave of its allotment, and its usage once it has taken that as data.
pub const largest_data: u32 = 8192 - all_records
pub const full = Usage { data: largest_data, free: 0, records: all_records }

// Payment subscribes to every service with handler 7, and takes the rest of its memory as data.
pub fn boot_with_payment_full() -> Board {
  var board = boot()
  for service in [valve, screen, reader] { board.subscribe(payment, service, 7) }
  board.resize_data(payment, largest_data)
  expect board.usage(payment) == full
  board
}

pub fn amount(argument: u32) -> Command { Command { operation: 0, argument } }

// A job's app, life and amount, which are what the host needs to decide on a refund.
pub fn bill(job: Job) -> (AppId, Int, u32) { (job.app, job.life, job.command.argument) }

// The callback that handler 7 gets for a job that was completed with this value.
pub fn completed(service: ServiceId, value: u32) -> Callback {
  Callback { service, handler: 7, ending: :completed(value) }
}

pub fn collect_all<ram, apps, services>(
  edit board: Kernel<ram, apps, services>,
  app: AppId,
) -> List<Callback> {
  var callbacks = List<Callback>()
  while board.next_callback(app) is some(callback) { callbacks.push(callback) }
  callbacks
}

// Payment subscribes to the reader with handler 7, and the reader starts on a charge of 50.
pub fn start_charge(edit board: Board) -> Job {
  board.subscribe(payment, reader, 7)
  board.request(payment, reader, amount(50))
  board.start_job(reader) else panic("the reader is idle")
}
