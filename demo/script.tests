import kernel { Usage }
import ./helpers { answer_to, kiosk_after, play_all }

// Returns what a new kiosk answers to a line.
fn first_answer(line: Str) -> Text {
  var kiosk = Kiosk.new()
  answer_to(edit kiosk, line)
}

expect first_answer("toaster start") fails BadLine.unknown_command
expect first_answer("payment") fails BadLine.unknown_command
expect first_answer("valve open") fails BadLine.unknown_command
expect first_answer("payment request toaster 1") fails BadLine.unknown_device("toaster")
expect first_answer("payment resize 4294967296") fails BadLine.bad_number("4294967296")
expect first_answer("payment read 0 65536") fails BadLine.bad_number("65536")
expect first_answer("payment request reader 50 within 65536") fails BadLine.bad_number("65536")
expect first_answer("payment request reader 50 within") fails BadLine.unknown_command
expect first_answer("payment cancel toaster") fails BadLine.unknown_device("toaster")
expect first_answer("tick 4294967296") fails BadLine.bad_number("4294967296")
expect first_answer("tick") fails BadLine.unknown_command
expect first_answer("valve shut 4294967296") fails BadLine.bad_number("4294967296")
expect first_answer("reader shut 5") fails BadLine.unknown_command
expect first_answer("payment restart cold") fails BadLine.unknown_command
expect first_answer("payment restart warm now") fails BadLine.unknown_command

// If a line has several bad words, these are the ones that it names.
expect first_answer("payment lend toaster x y") fails BadLine.unknown_device("toaster")
expect first_answer("payment lend reader x y") fails BadLine.bad_number("x")
expect first_answer("payment request reader x within y") fails BadLine.bad_number("x")
expect first_answer("payment read x y") fails BadLine.bad_number("y")

expect first_answer("valve start") == "nobody is waiting"
expect first_answer("valve finish") == "it has no job"
expect first_answer("valve shut 5") == "it has no job"
expect first_answer("tick 4294967295") == "ok"
expect first_answer("payment lend reader 0 1") == "REFUSED: that isn't inside the app's data"
expect first_answer("payment read 0 1") == "CRASHED: that isn't inside the app's data"

test "a crashed app is refused, and can have a warm restart" {
  var kiosk = kiosk_after(["payment crash"])
  expect answer_to(edit kiosk, "payment cancel reader") == "REFUSED: the app has crashed"
  expect answer_to(edit kiosk, "payment restart warm") == "ok"
}

test "a driver copes with an app that has lent nothing" {
  var kiosk = kiosk_after(["payment request reader 5", "reader start"])
  expect answer_to(edit kiosk, "reader finish")
    == "charged nothing, since the receipt doesn't fit; payment isn't subscribed"
}

test "resetting a device abandons its job, and the app is told" {
  var kiosk =
    kiosk_after(["payment subscribe reader 7", "payment request reader 50", "reader start"])
  expect answer_to(edit kiosk, "reader reset") == "ABANDONED: the job was for payment"
  expect answer_to(edit kiosk, "reader finish") == "it has no job"
  expect answer_to(edit kiosk, "reader reset") == "it has no job"
  expect answer_to(edit kiosk, "payment collect")
    == "handler 7 is told that the reader's job was abandoned"
  expect answer_to(edit kiosk, "reader start") == "nobody is waiting"
}

test "resetting one device leaves another's job running" {
  var kiosk = kiosk_after(["metering request valve 5", "valve start", "reader reset"])
  expect answer_to(edit kiosk, "valve finish")
    == "poured 5 ml, 5 ml in all; metering isn't subscribed"
}

test "a status shows why its job should stop" {
  (line, shown) = each(
    ("tick 30", "30 ticks"),
    ("tick 31", "31 ticks; STOP: timed out"),
    ("metering cancel valve", "0 ticks; STOP: canceled"),
    ("metering restart", "0 ticks; STOP: the app has gone"),
    ("metering restart warm", "0 ticks; STOP: the app has gone"),
  )

  var kiosk = kiosk_after(["metering request valve 5 within 30", "valve start", line])
  expect answer_to(edit kiosk, "valve status") == "serving metering for {shown}"
}

test "shutting the valve never pours more than was asked for" {
  (shut_at, poured) = each((0, 0), (4, 4), (5, 5), (6, 5), (4_294_967_295, 5))
  var kiosk = kiosk_after(["metering request valve 5", "valve start"])
  expect answer_to(edit kiosk, "valve shut {shut_at}")
    == "poured {poured} ml, {poured} ml in all; metering isn't subscribed"
}

test "shutting the valve frees it, even if its app has gone" {
  var kiosk = kiosk_after(["metering request valve 5", "valve start", "metering crash"])
  expect answer_to(edit kiosk, "valve shut 2") == "DROPPED: it was for an earlier life of metering"
  expect answer_to(edit kiosk, "valve start") == "nobody is waiting"
}

test "the valve's total goes on after warm restarts, and starts over after an ordinary one" {
  metering = App.metering.id()
  pour_300 = ["metering request valve 300", "valve start", "valve finish"]
  var kiosk = kiosk_after(["metering request valve 500", "valve start", "valve finish"])
  play_all(edit kiosk, ["metering restart warm", "metering restart warm"])
  expect kiosk.kernel.life(metering) == 2
  expect kiosk.kernel.usage(metering) == Usage { data: 0, free: 8148, records: 44 }
  expect play_all(edit kiosk, pour_300) == "poured 300 ml, 800 ml in all; metering isn't subscribed"

  _ = play(edit kiosk, "metering restart")
  expect kiosk.kernel.life(metering) == 3
  expect kiosk.kernel.usage(metering) == Usage { data: 0, free: 8180, records: 12 }
  expect play_all(edit kiosk, pour_300) == "poured 300 ml, 300 ml in all; metering isn't subscribed"
}

// Payment has 64 bytes of data, is subscribed to the reader, and has lent it the first few.
fn kiosk_lending(size: Int) -> Kiosk {
  kiosk_after(["payment resize 64", "payment subscribe reader 7", "payment lend reader 0 {size}"])
}

// Has the reader charge the app, and returns the answer to `reader finish`.
fn charge(edit kiosk: Kiosk, cents: Int, app: App = :payment) -> Text {
  expect answer_to(edit kiosk, "{app.name} request reader {cents}") == "ok"
  expect answer_to(edit kiosk, "reader start") == "serves {app.name}"
  answer_to(edit kiosk, "reader finish")
}

test "a sale that wasn't collected is reported once, when the app's life ends" {
  var kiosk = kiosk_lending(32)
  _ = charge(edit kiosk, 50)
  last_line = each("payment restart warm", "payment restart", "payment crash")
  expect answer_to(edit kiosk, last_line) == "ok; UNCOLLECTED: reader, asked 50, answered 10"
  expect answer_to(edit kiosk, "payment collect") == "no callback"
  expect answer_to(edit kiosk, "payment restart") == "ok"
}

test "a stray read or write reports each uncollected job, in the order of the devices" {
  var kiosk = kiosk_lending(32)
  _ = charge(edit kiosk, 50)
  play_all(edit kiosk, ["payment subscribe valve 1", "payment request valve 400"])
  play_all(edit kiosk, ["valve start", "valve shut 350"])
  expect answer_to(edit kiosk, "payment lend reader 64 1")
    == "REFUSED: that isn't inside the app's data"
  expect answer_to(edit kiosk, each("payment write 64 x", "payment read 64 1"))
    == "CRASHED: that isn't inside the app's data"
      + "; UNCOLLECTED: valve, asked 400, answered 350"
      + "; UNCOLLECTED: reader, asked 50, answered 10"
  expect answer_to(edit kiosk, "payment read 0 1") == "REFUSED: the app has crashed"
  expect answer_to(edit kiosk, "payment restart") == "ok"
}

test "a callback that was collected, or dropped by unsubscribing, isn't reported" {
  var kiosk = kiosk_lending(32)
  _ = charge(edit kiosk, 50)
  _ = play(edit kiosk, each("payment collect", "payment unsubscribe reader"))
  expect answer_to(edit kiosk, "payment restart") == "ok"
}

test "a request that was canceled, timed out or abandoned isn't reported" {
  var kiosk = kiosk_lending(32)
  match each(0..3) {
    0 => play_all(edit kiosk, ["payment request reader 50", "payment cancel reader"])
    1 => play_all(edit kiosk, ["payment request reader 50 within 0", "tick 1"])
    else => play_all(edit kiosk, ["payment request reader 50", "reader start", "reader reset"])
  }

  expect answer_to(edit kiosk, "payment restart") == "ok"
}

test "a job that's still running isn't reported, since its driver is told" {
  var kiosk = kiosk_lending(32)
  play_all(edit kiosk, ["payment request reader 50", "reader start"])
  expect answer_to(edit kiosk, "payment restart") == "ok"
  expect answer_to(edit kiosk, "reader finish") == "DROPPED: it was for an earlier life of payment"
}

test "one app's restart doesn't report or drop another's sale" {
  var kiosk = kiosk_lending(32)
  _ = charge(edit kiosk, 50)
  expect answer_to(edit kiosk, "metering restart") == "ok"
  expect answer_to(edit kiosk, "payment collect") == "handler 7 gets 10 from the reader"
}

test "a receipt doesn't end with part of a longer, earlier one" {
  var kiosk = kiosk_lending(12)
  _ = play(edit kiosk, "payment write 12 x")
  _ = charge(edit kiosk, 1000)
  _ = play(edit kiosk, "payment collect")
  _ = charge(edit kiosk, 5)
  expect answer_to(edit kiosk, "payment collect") == "handler 7 gets 9 from the reader"
  expect answer_to(edit kiosk, "payment read 0 13") == `"#2 paid 5...x"`
}

const declined = "charged nothing, since the receipt doesn't fit; a callback is queued for payment"

test "a charge whose receipt doesn't fit isn't made, and uses no receipt number" {
  var kiosk = kiosk_lending(10)
  _ = charge(edit kiosk, 50)
  _ = play(edit kiosk, "payment collect")
  expect charge(edit kiosk, 500) == declined
  expect answer_to(edit kiosk, "payment collect") == "handler 7 gets 0 from the reader"
  expect answer_to(edit kiosk, "payment read 0 10") == `".........."`
  expect charge(edit kiosk, 75) == "charged 75 cents; a callback is queued for payment"
  expect answer_to(edit kiosk, "payment read 0 10") == `"#2 paid 75"`
}

test "an app that doesn't lend again after a warm restart isn't charged" {
  var kiosk = kiosk_lending(32)
  _ = charge(edit kiosk, 50)
  play_all(edit kiosk, ["payment collect", "payment restart warm"])
  expect charge(edit kiosk, 75) == declined
  expect answer_to(edit kiosk, "payment restart") == "ok; UNCOLLECTED: reader, asked 75, answered 0"
}

const outside_data = "that isn't inside the app's data"
const busy = "the app's last request to that service isn't over"
const still_lent = "a service still has a buffer there"

test "a loan outside the data is refused before a busy one, and can change once the job has ended" {
  var kiosk = kiosk_after(["payment resize 16", "payment subscribe reader 7"])
  _ = play(edit kiosk, "payment request reader 50")
  expect answer_to(edit kiosk, "payment lend reader 16 1") == "REFUSED: {outside_data}"
  expect answer_to(edit kiosk, "payment lend reader 0 16") == "REFUSED: {busy}"
  expect answer_to(edit kiosk, "reader start") == "serves payment"
  expect answer_to(edit kiosk, "reader finish") == declined
  expect answer_to(edit kiosk, "payment lend reader 0 16") == "ok"
  expect answer_to(edit kiosk, "payment request reader 50") == "REFUSED: {busy}"
  expect answer_to(edit kiosk, "payment collect") == "handler 7 gets 0 from the reader"
}

test "a size of 0 is inside the data at its end, and not past that" {
  var kiosk = kiosk_after(["payment resize 16"])
  expect answer_to(edit kiosk, "payment lend reader 17 0") == "REFUSED: {outside_data}"
  expect answer_to(edit kiosk, "payment lend reader 16 0") == "ok"
  expect answer_to(edit kiosk, "payment read 16 0") == `""`
  expect answer_to(edit kiosk, "payment read 17 0") == "CRASHED: {outside_data}"
}

test "two loans can overlap, and each keeps the data from shrinking past it" {
  var kiosk = kiosk_after(["payment resize 64", "payment lend reader 0 12"])
  _ = play(edit kiosk, "payment lend screen 3 20")
  _ = charge(edit kiosk, 50)
  play_all(edit kiosk, ["payment request screen 0", "screen start"])
  expect answer_to(edit kiosk, "screen finish")
    == `showed "paid 50............."; payment isn't subscribed`
  expect answer_to(edit kiosk, "payment resize 22") == "REFUSED: {still_lent}"
  expect answer_to(edit kiosk, "payment lend screen 0 0") == "ok"
  expect answer_to(edit kiosk, "payment resize 11") == "REFUSED: {still_lent}"
  expect answer_to(edit kiosk, "payment resize 12") == "ok"
}

test "receipts are numbered for each app, and start again after a crash" {
  var kiosk = kiosk_after(["payment resize 10", "payment lend reader 0 10"])
  play_all(edit kiosk, ["metering resize 10", "metering lend reader 0 10"])
  _ = charge(edit kiosk, 50)
  _ = charge(edit kiosk, 60)
  _ = charge(edit kiosk, 70, app: :metering)
  expect answer_to(edit kiosk, "payment read 0 10") == `"#2 paid 60"`
  expect answer_to(edit kiosk, "metering read 0 10") == `"#1 paid 70"`
  expect answer_to(edit kiosk, "payment read 10 1") == "CRASHED: {outside_data}"
  expect answer_to(edit kiosk, "payment restart warm") == "ok"

  play_all(edit kiosk, ["payment resize 10", "payment lend reader 0 10"])
  _ = charge(edit kiosk, 80)
  expect answer_to(edit kiosk, "payment read 0 10") == `"#1 paid 80"`
}

test "a crash reports a job on every device, and the screen shows only what it holds" {
  var kiosk = kiosk_after(["display resize 1025", "display lend screen 0 1025"])
  for device in Device.all { _ = play(edit kiosk, "display subscribe {device.name} 1") }
  _ = charge(edit kiosk, 50, app: :display)
  play_all(edit kiosk, ["display request screen 9", "screen start", "screen finish"])
  play_all(edit kiosk, ["display request valve 400", "valve start", "valve shut 0"])
  expect answer_to(edit kiosk, "display crash")
    == "ok; UNCOLLECTED: valve, asked 400, answered 0"
      + "; UNCOLLECTED: screen, asked 9, answered 1024"
      + "; UNCOLLECTED: reader, asked 50, answered 0"
  expect answer_to(edit kiosk, "display crash") == "ok"
}

test "a job that's asked to stop can still be finished whole" {
  var kiosk = kiosk_after(["metering subscribe valve 1", "metering request valve 400 within 0"])
  play_all(edit kiosk, ["valve start", "tick 1"])
  expect answer_to(edit kiosk, "metering cancel valve") == "stopping"
  expect answer_to(edit kiosk, "valve status") == "serving metering for 1 ticks; STOP: timed out"
  expect answer_to(edit kiosk, "valve finish")
    == "poured 400 ml, 400 ml in all; a callback is queued for metering"
  expect answer_to(edit kiosk, "metering collect") == "handler 1 gets 400 from the valve"
}

test "a write puts one space between its words" {
  var kiosk = kiosk_after(["display resize 8", "display write 0 a   b  c"])
  expect answer_to(edit kiosk, "display read 0 8") == `"a b c..."`
}
