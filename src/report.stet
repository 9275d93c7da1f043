// Turns a match file into the text that's printed.
import printf
import ./account { Account }
import ./corrections
import ./flags
import ./input
import ./lines { Line, Part }
import ./match_time { MatchTime }
import ./scoring { Score }
import ./summary

pub fn write(bytes: [u8]) -> Text {
  file = input.read(bytes)
  account = Account(corrections.apply(file.entries))
  flags_by_line = flags.find(account.lines, file.teams)

  var rows: List<Text> = ["{file.teams.home.text} v {file.teams.away.text}", ""]
  for at, line in account.lines {
    rows += line_rows(line, account.scores[at], flags_by_line[at])
  }

  if not account.lines.is_empty() { rows.push("") }
  rows += summary.write(account, file.teams, flagged_times(account.lines, flags_by_line))
  rows.map(row => "{printf.replace_control_chars(row)}\n").join("")
}

fn flagged_times(lines: [Line], flags_by_line: [List<Text>]) -> List<MatchTime> {
  require flags_by_line.size == lines.size
  claim result
    == range_list(0, lines.size).filter(at => flags_by_line[at].size >= 1).map(at => lines[at].time)

  var flagged = List<MatchTime>()
  for at, line in lines {
    if not flags_by_line[at].is_empty() { flagged.push(line.time) }
  }

  flagged
}

fn line_rows(line: Line, score: Score, line_flags: [Text]) -> List<Text> {
  margin = "{line.time.in_margin()}  {score}  "
  indent = " ".repeat(margin.size)
  var rows: List<Text> = [margin + line_text(line, score)]
  for note in correction_notes(line) { rows.push("{indent}* {note}") }
  for flag in line_flags { rows.push("{indent}! {flag}") }
  rows
}

fn line_text(line: Line, score: Score) -> Text {
  if line.added_at is none {
    return line.parts.map(part => part_text(part, score)).join("")
  }

  line.events().map(event => "{event.action.label()}: {event.action.player_names()}.").join("")
}

fn part_text(part: Part, score: Score) -> Text {
  match part {
    :prose(text) | :verbatim(text) => text
    :score => "{score}"
    :event(event) => event.action.player_names()
  }
}

fn correction_notes(line: Line) -> List<Text> {
  var notes = List<Text>()
  if line.added_at is some(time) { notes.push("Added at {time}.") }
  for event in line.events() {
    for change in event.changes {
      notes.push("Changed at {change.time} from {change.from} to {change.to}.")
    }

    if event.canceled_at is some(time) { notes.push("{event.action} was canceled at {time}.") }
  }

  notes
}
