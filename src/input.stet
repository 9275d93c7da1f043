// Reads a match file, line by line.
import unicode
import ./match_time { MatchTime }
import ./mistakes { Mistake, Problem, refuse_any }

pub data Entry { line_number: Int, time: MatchTime, text: Text }

// The entries are in the order in which they were typed.
pub data MatchFile { entries: List<Entry> }

// Carries on after a mistake, so that a refusal lists all of them.
pub fn read(input: [u8]) -> MatchFile {
  var entries = List<Entry>(), found = List<Mistake>()
  without_byte_order_mark = input.strip_prefix("\u{feff}") else input
  for index, bytes in without_byte_order_mark.split('\n').list() {
    line_number = index + 1
    {
      line = decode(bytes)
      if line.is_empty() or line.starts_with("#") { continue }
      entries.push(read_entry(line, line_number))
    } catch problem {
      found.push(Mistake { line_number, message: problem.message })
    }
  }

  refuse_any(found)
  MatchFile { entries }
}

// Turns each run of whitespace into one space, and leaves none at the ends.
fn decode(bytes: [u8]) -> Text {
  line = bytes.utf8() else fail Problem { message: "the line isn't UTF-8" }
  unicode.words(line).join(" ")
}

fn read_entry(line: Str, line_number: Int) -> Entry {
  (first_word, rest) = line.cut(' ')
  time = read_time(first_word)
  text = rest else fail Problem { message: "the entry has a time but no commentary" }
  Entry { line_number, time, text }
}

fn read_time(text: Str) -> MatchTime {
  match_time.parse(text) else fail Problem {
    message: "expected a time such as 12', 45+2', HT or FT, but found \"{text}\"",
  }
}
