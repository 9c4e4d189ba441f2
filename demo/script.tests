import kernel { Usage }

// Returns the answer to the last line.
fn answer(lines: [Str]) -> Text {
  var kiosk = Kiosk.new(), output = ""
  for line in lines { output = play(edit kiosk, line) }
  output[37..]
}

expect answer(["toaster start"]) fails BadLine.unknown_command
expect answer(["payment"]) fails BadLine.unknown_command
expect answer(["valve open"]) fails BadLine.unknown_command
expect answer(["payment request toaster 1"]) fails BadLine.unknown_device("toaster")
expect answer(["payment resize 4294967296"]) fails BadLine.bad_number("4294967296")
expect answer(["payment read 0 65536"]) fails BadLine.bad_number("65536")
expect answer(["payment request reader 50 within 65536"]) fails BadLine.bad_number("65536")
expect answer(["payment request reader 50 within"]) fails BadLine.unknown_command
expect answer(["payment cancel toaster"]) fails BadLine.unknown_device("toaster")
expect answer(["tick 4294967296"]) fails BadLine.bad_number("4294967296")
expect answer(["tick"]) fails BadLine.unknown_command
expect answer(["valve shut 4294967296"]) fails BadLine.bad_number("4294967296")
expect answer(["reader shut 5"]) fails BadLine.unknown_command
expect answer(["payment restart cold"]) fails BadLine.unknown_command
expect answer(["payment restart warm now"]) fails BadLine.unknown_command

expect answer(["valve start"]) == "nobody is waiting"
expect answer(["valve finish"]) == "it has no job"
expect answer(["valve shut 5"]) == "it has no job"
expect answer(["tick 4294967295"]) == "ok"
expect answer(["payment crash", "payment restart warm"]) == "ok"
expect answer(["payment crash", "payment cancel reader"]) == "REFUSED: the app has crashed"
expect answer(["payment lend reader 0 1"]) == "REFUSED: that isn't inside the app's data"
expect answer(["payment read 0 1"]) == "CRASHED: that isn't inside the app's data"

test "a driver copes with an app that has lent nothing" {
  served = answer(["payment request reader 5", "reader start", "reader finish"])
  expect served == "charged nothing, since the receipt doesn't fit; payment isn't subscribed"
}

test "resetting a device abandons its job, and the app is told" {
  var kiosk = Kiosk.new()
  for line in ["payment subscribe reader 7", "payment request reader 50", "reader start"] {
    _ = play(edit kiosk, line)
  }

  expect play(edit kiosk, "reader reset")[37..] == "ABANDONED: the job was for payment"
  expect play(edit kiosk, "reader finish")[37..] == "it has no job"
  expect play(edit kiosk, "reader reset")[37..] == "it has no job"
  expect play(edit kiosk, "payment collect")[37..]
    == "handler 7 is told that the reader's job was abandoned"
  expect play(edit kiosk, "reader start")[37..] == "nobody is waiting"
}

test "resetting one device leaves another's job running" {
  poured = answer(["metering request valve 5", "valve start", "reader reset", "valve finish"])
  expect poured == "poured 5 ml, 5 ml in all; metering isn't subscribed"
}

test "a status shows why its job should stop" {
  (line, shown) = each(
    ("tick 30", "30 ticks"),
    ("tick 31", "31 ticks; STOP: timed out"),
    ("metering cancel valve", "0 ticks; STOP: canceled"),
    ("metering restart", "0 ticks; STOP: the app has gone"),
    ("metering restart warm", "0 ticks; STOP: the app has gone"),
  )

  status = answer(["metering request valve 5 within 30", "valve start", line, "valve status"])
  expect status == "serving metering for {shown}"
}

test "shutting the valve never pours more than was asked for" {
  (shut_at, poured) = each((0, 0), (4, 4), (5, 5), (6, 5), (4_294_967_295, 5))
  expect answer(["metering request valve 5", "valve start", "valve shut {shut_at}"])
    == "poured {poured} ml, {poured} ml in all; metering isn't subscribed"
}

test "shutting the valve frees it, even if its app has gone" {
  lines = ["metering request valve 5", "valve start", "metering crash", "valve shut 2"]
  expect answer(lines) == "DROPPED: it was for an earlier life of metering"
  expect answer(lines.list() + ["valve start"]) == "nobody is waiting"
}

// Has the valve pour for metering, and returns the answer to `valve finish`.
fn pour(edit kiosk: Kiosk, milliliters: Int) -> Text {
  _ = play(edit kiosk, "metering request valve {milliliters}")
  _ = play(edit kiosk, "valve start")
  play(edit kiosk, "valve finish")[37..]
}

test "the valve's total goes on after warm restarts, and starts over after an ordinary one" {
  var kiosk = Kiosk.new()
  metering = App.metering.id()
  _ = pour(edit kiosk, 500)
  for _ in 0..2 { _ = play(edit kiosk, "metering restart warm") }
  expect kiosk.kernel.life(metering) == 2
  expect kiosk.kernel.usage(metering) == Usage { data: 0, free: 8148, records: 44 }
  expect pour(edit kiosk, 300) == "poured 300 ml, 800 ml in all; metering isn't subscribed"

  _ = play(edit kiosk, "metering restart")
  expect kiosk.kernel.life(metering) == 3
  expect kiosk.kernel.usage(metering) == Usage { data: 0, free: 8180, records: 12 }
  expect pour(edit kiosk, 300) == "poured 300 ml, 300 ml in all; metering isn't subscribed"
}

fn answer_to(edit kiosk: Kiosk, line: Str) -> Text { play(edit kiosk, line)[37..] }

fn play_all(edit kiosk: Kiosk, lines: [Str]) {
  for line in lines { _ = play(edit kiosk, line) }
}

// Payment has 64 bytes of data, is subscribed to the reader, and has lent it the first few.
fn kiosk_lending(size: Int) -> Kiosk {
  var kiosk = Kiosk.new()
  play_all(edit kiosk, ["payment resize 64", "payment subscribe reader 7"])
  _ = play(edit kiosk, "payment lend reader 0 {size}")
  kiosk
}

// Has the reader charge payment, and returns the answer to `reader finish`.
fn charge(edit kiosk: Kiosk, cents: Int) -> Text {
  expect answer_to(edit kiosk, "payment request reader {cents}") == "ok"
  expect answer_to(edit kiosk, "reader start") == "serves payment"
  answer_to(edit kiosk, "reader finish")
}

test "a sale that wasn't collected is reported once, when the app's life ends" {
  var kiosk = kiosk_lending(32)
  _ = charge(edit kiosk, 50)
  last_line = each("payment restart warm", "payment restart", "payment crash")
  expect answer_to(edit kiosk, last_line) == "ok; UNCOLLECTED: reader, asked 50, answered 10"
  expect answer_to(edit kiosk, "payment collect") == "no callback"
  expect answer_to(edit kiosk, "payment restart") == "ok"
}

test "a stray read or write reports each uncollected job, in the order of the devices" {
  var kiosk = kiosk_lending(32)
  _ = charge(edit kiosk, 50)
  play_all(edit kiosk, ["payment subscribe valve 1", "payment request valve 400"])
  play_all(edit kiosk, ["valve start", "valve shut 350"])
  expect answer_to(edit kiosk, "payment lend reader 64 1")
    == "REFUSED: that isn't inside the app's data"
  expect answer_to(edit kiosk, each("payment write 64 x", "payment read 64 1"))
    == "CRASHED: that isn't inside the app's data"
      + "; UNCOLLECTED: valve, asked 400, answered 350"
      + "; UNCOLLECTED: reader, asked 50, answered 10"
  expect answer_to(edit kiosk, "payment read 0 1") == "REFUSED: the app has crashed"
  expect answer_to(edit kiosk, "payment restart") == "ok"
}

test "a callback that was collected, or dropped by unsubscribing, isn't reported" {
  var kiosk = kiosk_lending(32)
  _ = charge(edit kiosk, 50)
  _ = play(edit kiosk, each("payment collect", "payment unsubscribe reader"))
  expect answer_to(edit kiosk, "payment restart") == "ok"
}

test "a request that was canceled, timed out or abandoned isn't reported" {
  var kiosk = kiosk_lending(32)
  match each(0..3) {
    0 => play_all(edit kiosk, ["payment request reader 50", "payment cancel reader"])
    1 => play_all(edit kiosk, ["payment request reader 50 within 0", "tick 1"])
    else => play_all(edit kiosk, ["payment request reader 50", "reader start", "reader reset"])
  }

  expect answer_to(edit kiosk, "payment restart") == "ok"
}

test "a job that's still running isn't reported, since its driver is told" {
  var kiosk = kiosk_lending(32)
  play_all(edit kiosk, ["payment request reader 50", "reader start"])
  expect answer_to(edit kiosk, "payment restart") == "ok"
  expect answer_to(edit kiosk, "reader finish") == "DROPPED: it was for an earlier life of payment"
}

test "one app's restart doesn't report or drop another's sale" {
  var kiosk = kiosk_lending(32)
  _ = charge(edit kiosk, 50)
  expect answer_to(edit kiosk, "metering restart") == "ok"
  expect answer_to(edit kiosk, "payment collect") == "handler 7 gets 10 from the reader"
}

test "a receipt doesn't end with part of a longer, earlier one" {
  var kiosk = kiosk_lending(12)
  _ = play(edit kiosk, "payment write 12 x")
  _ = charge(edit kiosk, 1000)
  _ = play(edit kiosk, "payment collect")
  _ = charge(edit kiosk, 5)
  expect answer_to(edit kiosk, "payment collect") == "handler 7 gets 9 from the reader"
  expect answer_to(edit kiosk, "payment read 0 13") == `"#2 paid 5...x"`
}

const declined = "charged nothing, since the receipt doesn't fit; a callback is queued for payment"

test "a charge whose receipt doesn't fit isn't made, and uses no receipt number" {
  var kiosk = kiosk_lending(10)
  _ = charge(edit kiosk, 50)
  _ = play(edit kiosk, "payment collect")
  expect charge(edit kiosk, 500) == declined
  expect answer_to(edit kiosk, "payment collect") == "handler 7 gets 0 from the reader"
  expect answer_to(edit kiosk, "payment read 0 10") == `".........."`
  expect charge(edit kiosk, 75) == "charged 75 cents; a callback is queued for payment"
  expect answer_to(edit kiosk, "payment read 0 10") == `"#2 paid 75"`
}

test "an app that doesn't lend again after a warm restart isn't charged" {
  var kiosk = kiosk_lending(32)
  _ = charge(edit kiosk, 50)
  play_all(edit kiosk, ["payment collect", "payment restart warm"])
  expect charge(edit kiosk, 75) == declined
  expect answer_to(edit kiosk, "payment restart") == "ok; UNCOLLECTED: reader, asked 75, answered 0"
}
