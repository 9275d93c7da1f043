// Turns a match file into the text that's printed.
import printf
import ./account
import ./input
import ./marks { Part }

const time_width = 7  // This fits 120+10'.

pub fn write(bytes: [u8]) -> Text {
  file = input.read(bytes)
  var rows: List<Text> = ["{file.teams.home.text} v {file.teams.away.text}", ""]
  for entry in account.in_match_order(file.entries) {
    text = entry.parts.map(part => part_text(part)).join("")
    rows.push("{"{entry.time}".pad_start(time_width)}  {text}")
  }

  rows.map(row => "{printf.replace_control_chars(row)}\n").join("")
}

fn part_text(part: Part) -> Text {
  match part {
    :prose(text) => text
    :event(event) => event.player_names()
  }
}
