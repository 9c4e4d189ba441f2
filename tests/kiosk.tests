// A kernel of the kiosk's sizes, for the tests beside this file.

import kernel { AppId, Callback, Command, Job, Kernel, ServiceId }

pub const metering = AppId(0)
pub const display = AppId(1)
pub const payment = AppId(2)

pub const valve = ServiceId(0)
pub const screen = ServiceId(1)
pub const reader = ServiceId(2)

pub type Board = Kernel<32768, 3, 3>

pub fn boot() -> Board { Board.new([8192, 16384, 8192], [8, 1024, 512]) }

pub fn amount(argument: u32) -> Command { Command { operation: 0, argument } }

// A job's app, life and amount, which are what the host needs to decide on a refund.
pub fn bill(job: Job) -> (AppId, Int, u32) { (job.app, job.life, job.command.argument) }

pub fn collect_all(edit board: Board, app: AppId) -> List<Callback> {
  var callbacks = List<Callback>()
  while board.next_callback(app) is some(callback) { callbacks.push(callback) }
  callbacks
}

// Payment subscribes to the reader with handler 7, and the reader starts on a charge of 50.
pub fn start_charge(edit board: Board) -> Job {
  board.subscribe(payment, reader, 7)
  board.request(payment, reader, amount(50))
  board.start_job(reader) else panic("the reader is idle")
}
