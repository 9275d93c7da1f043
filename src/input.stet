// Reads a match file, which has the two team sheets and then the commentary.
import unicode
import ./marks { Piece }
import ./match_time { MatchTime }
import ./mistakes { Mistake, Problem, Refusal, refuse_any }
import ./sheets { Sheets }
import ./teams { Teams }

pub type Entry {
  pub line_number: Int,
  pub readonly time: MatchTime,
  pub readonly pieces: List<Piece>,
}
  claim every piece in @pieces { marks.looks_back(piece, @time) }

// The entries are in the order in which they were typed.
pub data MatchFile { teams: Teams, entries: List<Entry> }

data SourceLine { number: Int, text: Text }

// CR LF has to come before CR, so that it ends just one line.
const other_line_endings: List<Text> = [
  "\r\n",
  "\r",
  "\u{b}",
  "\u{c}",
  "\u{85}",
  "\u{2028}",
  "\u{2029}",
]

spec fn belongs_to_extra_time(time: MatchTime) -> Bool {
  time is :before_extra_time | :extra_half_time | :play(91..=120, _)
}

// Whether the order of typing shows that this FT or HT may stand for a break in extra time.
spec fn is_misplaced_break(entries: [Entry], at: Int) -> Bool {
  entry = entries.get(at) else return false
  has_begun = any earlier in entries[..at] { belongs_to_extra_time(earlier.time) }
  match entry.time {
    :full_time => not has_begun and any other in entries { belongs_to_extra_time(other.time) }
    :half_time => has_begun
    else => false
  }
}

// Each stage carries on after a mistake, so that a refusal lists all that it found. The later
// stages don't run then, since their mistakes might only follow from those.
pub fn read(input: [u8]) -> MatchFile {
  claim if succeeds {
    every at in 0..result.entries.size { not is_misplaced_break(result.entries, at) }
  }

  lines = decode(input)
  sheets_end = lines.find_where(line => sheets.split_heading(line.text) is none) else lines.size
  teams = read_teams(lines, sheets_end)
  entries = read_entries(lines[sheets_end..], teams)
  refuse_any(misplaced_breaks(entries))
  MatchFile { teams, entries }
}

// Leaves out blank lines and comments, and turns each run of whitespace into one space.
fn decode(input: [u8]) -> List<SourceLine> {
  var lines = List<SourceLine>(), found = List<Mistake>()
  var contents = copy (input.strip_prefix("\u{feff}") else input)
  for ending in other_line_endings { contents = contents.replace(ending, "\n") }

  for index, bytes in contents.split('\n').list() {
    line = bytes.utf8() else {
      found.push(Mistake { line_number: index + 1, message: "the line isn't UTF-8" })
      continue
    }

    text = unicode.words(line).join(" ")
    if not text.is_empty() and not text.starts_with("#") {
      lines.push(SourceLine { number: index + 1, text })
    }
  }

  refuse_any(found)
  lines
}

fn read_teams(lines: [SourceLine], sheets_end: Size) -> Teams {
  var so_far = Sheets(), found = List<Mistake>()
  for line in lines[..sheets_end] {
    (heading, text) = sheets.split_heading(line.text) else panic("the sheets have only headings")
    so_far.add_line(heading, text) catch problem { found.push(problem.at(line.number)) }
  }

  refuse_any(found)
  so_far.finish() catch problem {
    line_number = lines.get(sheets_end)?.number else lines.last()?.number else 1
    fail Refusal { mistakes: [problem.at(line_number)] }
  }
}

fn read_entries(lines: [SourceLine], teams: Teams) -> List<Entry> {
  var entries = List<Entry>(), found = List<Mistake>()
  for line in lines {
    entries.push(read_entry(line, teams)) catch problem { found.push(problem.at(line.number)) }
  }

  refuse_any(found)
  entries
}

fn read_entry(line: SourceLine, teams: Teams) -> Entry {
  if sheets.split_heading(line.text) is not none {
    fail Problem { message: "the team sheets have to come before the commentary" }
  }

  (first_word, rest) = line.text.cut(' ')
  time = match_time.read(first_word)
  text = rest else fail Problem { message: "the entry has a time but no commentary" }
  match_time.refuse_spaced_added_time(time, text)
  Entry { line_number: line.number, time, pieces: marks.read(text, teams, time) }
}

// An FT or HT that's typed for a break in extra time would sort elsewhere, with the wrong score.
fn misplaced_breaks(entries: [Entry]) -> List<Mistake> {
  claim result.map(mistake => mistake.line_number)
    == range_list(0, entries.size)
      .filter(at => is_misplaced_break(entries, at))
      .map(at => entries[at].line_number)

  extra_time = entries.find_where(entry => entry.time.is_in_extra_time()) else return []
  var found = List<Mistake>()
  for at, entry in entries {
    message = match entry.time {
      :full_time if at < extra_time => {
        "FT is the end of the whole match, but an entry in extra time follows: "
          + "write ET for the break before extra time, and stoppage time like 90+3"
      }
      :half_time if at > extra_time => {
        "HT is the break after 45 minutes, but this follows an entry in extra time: "
          + "write ETHT, or move the entry up if it's a late one for the first break"
      }
      else => continue
    }

    found.push(Mistake { line_number: entry.line_number, message })
  }

  found
}
