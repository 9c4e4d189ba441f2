const metering = App.metering.id()

// Has the device do one job for the metering app, and returns the callback's value.
fn Kiosk.serve(edit self, device: Device, argument: u32) -> u32? {
  @kernel.subscribe(metering, device.id(), 1)
  @kernel.request(metering, device.id(), Command { operation: 0, argument })
  _ = try @start(device)
  _ = try @finish(device)
  :completed(value) = (try @kernel.next_callback(metering)).ending else return none
  value
}

// An app can get to any total by pouring, but the largest take 2^32 pours.
fn kiosk_that_has_poured(total: u64) -> Kiosk {
  var kiosk = Kiosk.new()
  kiosk.kernel.request(metering, Device.valve.id(), Command { operation: 0 })
  job = kiosk.kernel.start_job(Device.valve.id()) else panic("the valve is idle")
  _ = kiosk.kernel.enter(job, (edit state, edit _) => state.store_le64(0, total))
  _ = kiosk.kernel.complete(job, 0)
  kiosk
}

test "the valve refuses a pour that its total has no room for" {
  var kiosk = kiosk_that_has_poured(u64.max_value() - 10)
  expect kiosk.serve(:valve, 11) == 0
  expect kiosk.serve(:valve, 10) == 10
  expect kiosk.serve(:valve, 1) == 0
}

// Charges once, with a buffer of that many dots. It returns the callback's value and the buffer.
fn receipt_for(cents: u32, buffer_size: u32) -> (u32, Text)? {
  var kiosk = Kiosk.new(), buffer = List.filled(buffer_size, u8('.'))
  kiosk.kernel.resize_data(metering, buffer_size)
  kiosk.kernel.store(metering, 0, buffer)
  kiosk.kernel.lend(metering, Device.reader.id(), 0, buffer_size)
  value = try kiosk.serve(:reader, cents)
  kiosk.kernel.load(metering, 0, edit buffer)
  (value, try buffer.into_text())
}

test "a charge of 5000 doesn't get a receipt for 50" {
  expect receipt_for(5000, 10) == (0, "\0".repeat(10))
  expect receipt_for(5000, 12) == (12, "#1 paid 5000")
}

test "a receipt has the amount that was charged, and is left out only if it can't fit" (
  cents: u32,
) {
  whole = "#1 paid {cents}"
  for buffer_size in 0..20 {
    (size, buffer) = try receipt_for(cents, u32(buffer_size))
    expect buffer[..size] == if whole.size <= buffer_size { whole } else { "" }
    expect buffer[size..] == "\0".repeat(buffer_size - size)
  }
}

test "the screen keeps only its last message" {
  var state = [u8(0); 12]
  _ = show(edit state, "#1 paid 1000")
  _ = show(edit state, "#2 paid 5")
  expect quoted(state) == `"#2 paid 5..."`
}
