const metering = AppId(0)
const display = AppId(1)
const payment = AppId(2)

type Board = Kernel<1024, 3, 3>

// Each app's directory takes 12 of its bytes.
fn boot() -> Board { Board.new([256, 512, 256]) }

fn Kernel.bytes_at(edit self, app: AppId, address: u32, size: Size) -> List<u8> {
  var bytes = List.filled(size, u8(0xff))
  @load(app, address, edit bytes)
  bytes
}

test "the allotments have to fit the RAM, and hold a directory" {
  expect Board.new([256, 512, 257]) fails :not_enough_ram
  expect Board.new([0xffff_ffff, 0xffff_ffff, 14]) fails :not_enough_ram
  expect Board.new([12, 11, 12]) fails :allotment_too_small(AppId(1))
  expect Board.new([12, 12, 12]).usage(payment) == Usage { data: 0, free: 0, records: 12 }
}

test "an app can take all of its own free space, and no more" {
  var kernel = boot()
  kernel.resize_data(metering, 244)
  expect kernel.resize_data(metering, each(245, 0xffff_ffff)) fails :out_of_memory
  expect kernel.usage(metering) == Usage { data: 244, free: 0, records: 12 }
  expect kernel.usage(display) == Usage { data: 0, free: 500, records: 12 }
}

test "each app has its own address 0" {
  var kernel = boot()
  for app in [metering, display] { kernel.resize_data(app, 4) }
  kernel.store(metering, 0, [1, 2, 3, 4])
  kernel.store(display, 1, [9])
  expect kernel.bytes_at(metering, 0, 4) == [1, 2, 3, 4]
  expect kernel.bytes_at(display, 0, 4) == [0, 9, 0, 0]
}

test "data that's given up comes back as zeros" {
  var kernel = boot()
  kernel.resize_data(metering, 4)
  kernel.store(metering, 0, [1, 2, 3, 4])
  kernel.resize_data(metering, 2)
  kernel.resize_data(metering, 4)
  expect kernel.bytes_at(metering, 0, 4) == [1, 2, 0, 0]
}

test "an app can't reach past its data" {
  var kernel = boot()
  kernel.resize_data(metering, 4)
  address: u32 = each(3, 244, 256, 0xffff_ffff)
  if each(true, false) {
    expect kernel.store(metering, address, [1, 2]) fails :outside_data
  } else {
    expect kernel.bytes_at(metering, address, 2) fails :outside_data
  }
}
