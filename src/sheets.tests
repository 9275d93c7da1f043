import random { Rng }
import ./helpers { mistakes_in_file, pick }
import ./input
import ./report

test "reads the team sheets, whatever the line endings, spacing and order" {
  file = "\u{feff}Away: Rovers\r\nBench: 1  Al Day\r\n\r\nhome:\tTown\r\n"
    + "starting: 1 Bo Fox, 2 Cy Orr,\r\nstarting: 3 Ed Kay\r\nbench:\r\n"
  teams = input.read(file).teams
  expect teams.players.map(player => teams.describe(player))
    == ["Al Day (Rovers 1)", "Bo Fox (Town 1)", "Cy Orr (Town 2)", "Ed Kay (Town 3)"]
  expect teams.players.map(player => player.is_starter) == [false, true, true, true]
  expect teams.players.map(player => player.side) == [:away, :home, :home, :home]
}

test "lists the mistakes in the team sheets" {
  file = """
    starting: 1 Al Day
    home: Town
    starting: 1 Bo Fox, 1 Cy Orr
    bench: Ed Kay
    bench: 12
    bench: 13 Jo Lee 14 Ty Roe
    home: City
    away:
    """
  expect mistakes_in_file(file) == [
    "1: expected \"home:\" or \"away:\" before the players",
    "3: two home players have the number 1",
    "4: expected a shirt number and a name, but found \"Ed Kay\"",
    "5: expected a shirt number and a name, but found \"12\"",
    "6: expected a shirt number and a name, but found \"13 Jo Lee 14 Ty Roe\"",
    "7: there's already one home team",
    "8: the away team has no name",
  ]
}

test "both team sheets come before the commentary" {
  expect mistakes_in_file("")
    == ["1: expected a team sheet that starts with \"home: TEAM\" before the commentary"]
  expect mistakes_in_file("home: Town\n1 Kick-off.\naway: Rovers")
    == ["2: expected a team sheet that starts with \"away: TEAM\" before the commentary"]
  expect mistakes_in_file("home: Town\naway: Rovers\n1 Kick-off.\nbench: 12 Al Day")
    == ["4: the team sheets have to come before the commentary"]
}

test "a player's notes aren't printed or flagged, but a team's name keeps its parentheses" {
  file = """
    home: Town (W)
    starting: 1 Ann Frost (GK) (vc), 4 Tess Ashby(c)
    bench: 13 Jo Hart (GK)
    away: Rovers
    starting: 5 Eva Novak (on loan)
    10 \{goal: Ashby} heads in. The GK is beaten.
    20 \{yellow: 1} is booked.
    30 Hart saves from Novak.

    """
  expect report.write(file) == """
    Town (W) v Rovers

        10'  1-0  Tess Ashby heads in. The GK is beaten.
        20'  1-0  Ann Frost is booked.
        30'  1-0  Hart saves from Novak.
                  ! Jo Hart (Town (W) 13) was on the bench.

    Summary: Town (W) 1-0 Rovers

    Goals
        10'  Town (W)  Tess Ashby

    Cards
        20'  Town (W)  Ann Frost (yellow)

    Flagged lines: 30'

    """
}

test "a marked name doesn't fit a note" {
  file = """
    home: Town
    starting: 1 Alan Frost (GK), 4 Tom Ashby
    away: Rovers
    starting: 5 Ed Novak
    20 \{yellow: GK} is booked.

    """
  expect mistakes_in_file(file) == [`5: "GK" isn't on the team sheets`]
}

test "a player with a number and notes but no name is a mistake" {
  player = each("1 (GK)", "1(GK)", "1 (GK) (c)", "1 (Alan (GK))")
  file = """
    home: Town
    starting: {player}, 4 Tom Ashby
    away: Rovers
    starting: 5 Ed Novak
    10 \{goal: Ashby} heads in.

    """
  message = "expected a shirt number and a name, but found \"{player}\""
  expect mistakes_in_file(file) == ["2: {message}"]
}

test "parentheses that don't end a name are part of it" {
  name = each("Ben (Benny) Okafor", "(GK) Alan Frost", "Tom Ashby (c).")
  expect without_notes("{name}{each("", " (c)")}") == name
}

fn unpaired(player: Str) -> Text {
  "2: the parentheses in \"{player}\" don't pair up, and a note can't have a comma"
}

test "a note with a comma isn't read as two players" {
  file = """
    home: Town
    starting: 4 Tom Ashby (c, 50 caps), 7 Ben Okafor
    away: Rovers
    starting: 5 Ed Novak
    10 \{goal: Ashby} heads in.

    """
  expect mistakes_in_file(file) == [unpaired("4 Tom Ashby (c")]
  expect mistakes_in_file("home: Town\nstarting: 1 Alan Frost (GK, c)")
    == [unpaired("1 Alan Frost (GK")]
}

test "a player whose parentheses don't pair up is a mistake" {
  name = each("Alan Frost (GK", "Alan Frost GK)", "Alan )Al( Frost", "Alan Frost ((GK)", "(GK")
  player = "1 {name}{each("", " (c)")}"
  expect mistakes_in_file("home: Town\n{each("starting", "bench")}: 4 Tom Ashby (c), {player}")
    == [unpaired(player)]
}

test "a team's parentheses needn't pair up" {
  expect mistakes_in_file("home: Town (W\naway: Rovers (W, U21)") == []
}

test "a note doesn't stand in for a comma" {
  list = "1 Alan Frost (GK) 4 Tom Ashby (c)"
  message = "expected a shirt number and a name, but found \"{list}\""
  expect mistakes_in_file("home: Town\nstarting: {list}") == ["2: {message}"]
}

fn listed(item: Str) -> Player { read_player(item, :home, is_starter: true) }

test "a nickname is no part of the name, however it's spaced and wherever the notes are" {
  notes = ["", " (c)", "(GK) (fee = 5)"]
  nickname = each("Tank", "tank", "Zé", "Ze\u{301}", "CR7", "Z", "D’Art", "탱크", "\u{200b} Tank")
  player = listed("4 Tom Ashby{each(notes)}{each("=", " =", "= ", " = ")}{nickname}{each(notes)}")
  expect player.nickname is not none
  expect player == Player { ..listed("4 Tom Ashby"), nickname: nicknames.read(nickname) }
}

test "anything but one word that begins with a letter is a mistake after =" {
  wrong = each(
    "",
    " (c)",
    "\u{200b}",
    " 7",
    " 7up",
    " Little Spark",
    " Jay-Jay",
    " Tank = Bull",
    "=Tank",
    " Tank=",
    " Tank (c) = Bull",
    " (c) Tank",
    " 'Tank'",
    " Tank.",
    " Tank 7 Ben Okafor",
  )
  player = "12 Jin Park ={wrong}"
  message = "the nickname in \"{player}\" has to be one word that begins with a letter"
  expect mistakes_in_file("home: Town\nstarting: 4 Tom Ashby\nbench: {player}, 14 Luuk de Jong")
    == ["3: {message}"]
}

test "the parentheses after a nickname have to pair up too" {
  player = "4 Tom Ashby = Tank{each(" (c", ")")}"
  expect listed(player) fails Problem {
    message: "the parentheses in \"{player}\" don't pair up, "
      + "and a nickname or a note can't have a comma",
  }
}

test "a player with a nickname still needs a number and a name" {
  player = each("4 = Tank", "4=Tank", "4 (c) = Tank", "= Tank", "Tom Ashby = Tank")
  message = "expected a shirt number and a name, but found \"{player}\""
  expect mistakes_in_file("home: Town\nstarting: {player}") == ["2: {message}"]
}

test "a team's name keeps its =, and so do the parentheses inside a player's" {
  expect report.write("home: Town = Reds\naway: E=MC 2").starts_with("Town = Reds v E=MC 2\n")
  expect listed("7 Ben (=Benny) Okafor").name.text == "Ben (=Benny) Okafor"
}

// Each _ is a place for notes.
const sheets_with_gaps = """
  home: Town (W)
  starting: 4 Tom Ashby_, 7 Ben (Benny) Okafor_, 9 Marco Silva Jr._, 3 Jae O\u{200b}_
  bench: 12 Jin Park_, 14 Luuk de Jong_, 13 김 민수_
  away: Park Rovers
  starting: 5 Ed Novak_, 8 Pelé_, 9 R. Silva_,
  bench: 15 Sean O'Neil_, 16 Femi Adeyemi_=Ace_
  """

const commentary = """
  3 \{goal: Benny} beats the GK, who is on Loan from Park Rovers.
  9 \{own goal: Pele} \{yellow: 3} \{red: Silva (Rovers)}
  HT \{sub: Park for Ashby}
  50 Ashby, Silva, de Jong, Novak, 민수 and O'Neil hear plan C.
  60 \{change 3 to goal: Marco} \{cancel 9} \{add 30 goal: Novak}
  """

// Up to three notes, which may hold names, numbers and other notes.
fn any_notes(edit rng: Rng, depth: Int) -> Text {
  words = [
    "GK",
    "c",
    "",
    " on loan ",
    "Novak",
    "Park Rovers",
    "21",
    "age: 19",
    "fee = Free",
    "Capitão",
    "\{red: 5}",
  ]
  gaps = ["", " ", "\t", "\u{a0}", "\u{200b}", " \u{200e} "]
  var notes = Text(pick(edit rng, ["", " ", "  ", "\u{a0}"]))
  for _ in 0..rng.below(4) {
    inner = if depth > 0 { any_notes(edit rng, depth - 1) } else { "" }
    notes.add("({pick(edit rng, words)}{inner})")
    notes.add(pick(edit rng, gaps))
  }

  notes
}

test "adding notes to the team sheets never changes the account or its mistakes" (seed: u64) {
  var rng = random.new(seed), noted = ""
  for c in sheets_with_gaps.chars {
    if c == '_' { noted.add(any_notes(edit rng, depth: rng.below(3))) } else { noted.push_char(c) }
  }

  plain = sheets_with_gaps.replace("_", "")
  expect report.write("{noted}\n{commentary}") == report.write("{plain}\n{commentary}")

  refused = "1 \{red: GK}\n2 \{red: Ashby c}\n3 \{red: Ashby (c)}\n4 \{red: Silva}"
  expect mistakes_in_file("{plain}\n{refused}").size == 4
  expect mistakes_in_file("{noted}\n{refused}") == mistakes_in_file("{plain}\n{refused}")
}
