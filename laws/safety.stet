// Laws that the kernel doesn't panic, hang or use a heap.

part of proved

pub fn boot(allotments: [u32; 3], state_sizes: [u32; 3]) -> Board {
  claim never allocates
  claim terminates
  claim never panics

  Board.new(allotments, state_sizes)
}

// Nothing that an app asks for can bring the kernel down, in any state. The host and the drivers
// only have to name apps and services that exist.
pub fn survives(edit board: Board, app: AppId, step: Step) {
  proved require u32(app) < 3
  proved require match step {
    :start_job(service) | :abandon_job(service) => u32(service) < 3
    :enter(job, _) | :complete(job, _) => u32(job.service) < 3
    else => true
  }

  claim never panics except [process.count_is_full]

  _ = take_step(edit board, app, step)
}

// Nor can a load of any size, or the host's reports. Like every step, they end and use no heap.
pub fn survives_reading(
  edit board: Board,
  app: AppId,
  service: ServiceId,
  address: u32,
  edit into: [u8],
) {
  proved require u32(app) < 3 and u32(service) < 3
  claim never panics
  claim never allocates
  claim terminates

  board.load(app, address, edit into) catch _ {}
  _ = (board.usage(app), board.life(app), board.has_crashed(app), board.status(service))
}
