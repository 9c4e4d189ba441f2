// Plays a script on a water kiosk's controller, and prints what happens.

import io
import ./kiosk { Kiosk }
import ./script

fn main() -> u8 {
  [path] = Env.args() else {
    Log.line("usage: kiosk SCRIPT")
    return 2
  }

  var kiosk = Kiosk.new()
  for index, line in io.read_text("{path}").lines() {
    output = script.play(edit kiosk, line.trim()) catch problem {
      Log.line("line {index + 1}: {problem}")
      return 1
    }

    Console.print(output)
  }

  0
}
