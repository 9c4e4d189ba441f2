// Returns the answer to the last line.
fn answer(lines: [Str]) -> Text {
  var kiosk = Kiosk.new(), output = ""
  for line in lines { output = play(edit kiosk, line) }
  output[37..]
}

expect answer(["toaster start"]) fails BadLine.unknown_command
expect answer(["payment"]) fails BadLine.unknown_command
expect answer(["valve open"]) fails BadLine.unknown_command
expect answer(["payment request toaster 1"]) fails BadLine.unknown_device("toaster")
expect answer(["payment resize 4294967296"]) fails BadLine.bad_number("4294967296")
expect answer(["payment read 0 65536"]) fails BadLine.bad_number("65536")

expect answer(["valve start"]) == "nobody is waiting"
expect answer(["valve finish"]) == "it has no job"
expect answer(["payment lend reader 0 1"]) == "REFUSED: that isn't inside the app's data"
expect answer(["payment read 0 1"]) == "CRASHED: that isn't inside the app's data"

test "a driver copes with an app that has lent nothing" {
  served = answer(["payment request reader 5", "reader start", "reader finish"])
  expect served == "charged 5 cents; payment isn't subscribed"
}
