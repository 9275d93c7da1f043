// Turns a match file into the text that's printed.
import printf
import ./account { Account }
import ./input
import ./marks { Part }
import ./scoring { Score }

const time_width = 7  // This fits 120+10'.

pub fn write(bytes: [u8]) -> Text {
  file = input.read(bytes)
  account = Account(file.entries)
  var rows: List<Text> = ["{file.teams.home.text} v {file.teams.away.text}", ""]
  for at, line in account.lines {
    score = account.scores[at]
    time = "{line.time}".pad_start(time_width)
    text = line.parts.map(part => part_text(part, score)).join("")
    rows.push("{time}  {score}  {text}")
  }

  rows.map(row => "{printf.replace_control_chars(row)}\n").join("")
}

fn part_text(part: Part, score: Score) -> Text {
  match part {
    :prose(text) => text
    :score => "{score}"
    :event(event) => event.player_names()
  }
}
