import unicode
import ./helpers { mistakes_in, printed, team_sheets }

const every_mark = """
  3' De Jong’s up at \{text: Park Lane}. \{goal: M. Silva}, \{score}.
  45+2 \{own goal: 9 (Rovers)} \{yellow: Müller} \{red: 5}
  HT \{sub: Park for Ashby}
  50 \{change 3#1 to own goal: Novak} \{cancel 45+2} \{add 30 goal: Okafor}
  55 \{change 45+2#2 to yellow: 5} \{cancel card 45+2#1}
  56 \{change HT to sub: 14 for 7} \{cancel sub HT}
  """

test "damaged input gives a report or a refusal" (edits: List<(u16, u8)>, removed: u16) {
  var input = copy "{team_sheets}\n{every_mark}".bytes
  _ = write(input)
  for (position, byte) in edits.first_items(3) { input[Int(position) % input.size] = byte }
  _ = input.remove(Int(removed) % input.size)
  _ = write(input) catch refusal {
    expect not refusal.mistakes.is_empty()
    return
  }
}

test "any words may stand in a sentence or a name" (text: Text) {
  _ = mistakes_in(["1 {text}"])
  _ = mistakes_in(["2 \{goal: {text}}"])
  _ = write("home: {text}\nbench: 1 {text}\naway: B\n1 {text}") catch _ { return }
}

test "control characters don't reach the terminal" {
  expect printed(["1 a\u{1b}[2Jb"]) == ["1'  0-0  a�[2Jb"]
}

test "the summary's columns line up, whichever team has the longer name" {
  (first, second) = each(("home", "away"), ("away", "home"))
  sheets = "{first}: Köln\nstarting: 1 Al Day\n{second}: AZ\nstarting: 2 Bo Fox"
  expect write("{sheets}\n5 \{red: Day} \{red: Fox}")
    .ends_with("     5'  Köln  Al Day (red)\n     5'  AZ    Bo Fox (red)\n")
}

test "only a line that starts with # is a comment" {
  expect printed(["1 The #9 shoots.", "  # 2 A note.", "3 #derby"])
    == ["1'  0-0  The #9 shoots.", "3'  0-0  #derby"]
}

test "an entry after a lone carriage return keeps its own time" {
  expect printed(["10 It's \{score}.\r50 \{goal: Okafor} scores."])
    == ["10'  0-0  It's 0-0.", "50'  1-0  Ben Okafor scores."]
  expect printed(["# A note.\r50 \{goal: Okafor} scores.", `FT {score}`])
    == ["50'  1-0  Ben Okafor scores.", "FT  1-0  1-0"]
}

// The account, or else the numbers of the lines that have mistakes.
fn outcome(file: Str) -> Text {
  write(file) catch refusal { "{refusal.mistakes.map(mistake => mistake.line_number)}" }
}

test "all whitespace but a space or a tab ends a line" {
  file = "{team_sheets}\n# A note.\n\n{every_mark}{each("", "\nsoon\n60 Fine.\n70")}"
  for code in 0..=0xffff {
    c = Char.of(u32(code)) else continue
    if not c.is_space() { continue }
    usual = if c == '\t' or unicode.category(c) == :space_separator { " " } else { "\n" }
    expect outcome(file.replace(usual, "{c}")) == outcome(file)
  }

  expect outcome(file.replace("\n", "\r\n")) == outcome(file)
}
