// Plays lines of a script, for the tests beside this file.

import ./kiosk { Kiosk }
import ./script { play }

// The demo prints each line, padded to this width, and then a space and its answer.
const line_width = 36

// Plays a line, and returns its answer alone.
pub fn answer_to(edit kiosk: Kiosk, line: Str) -> Text {
  printed = play(edit kiosk, line)
  printed.strip_prefix("{line.pad_end(line_width)} ") else panic("an answer follows its line")
}

// Plays the lines, and returns the answer to the last one.
pub fn play_all(edit kiosk: Kiosk, lines: [Str]) -> ignorable Text {
  var answer = ""
  for line in lines { answer = answer_to(edit kiosk, line) }
  answer
}

// Returns a new kiosk that has played the lines.
pub fn kiosk_after(lines: [Str]) -> Kiosk {
  var kiosk = Kiosk.new()
  play_all(edit kiosk, lines)
  kiosk
}
