import ./helpers { mistakes_in, mistakes_in_file }

test "reads the team sheets, whatever the line endings, spacing and order" {
  input = "\u{feff}Away: Rovers\r\nBench: 1  Al Day\r\n\r\nhome:\tTown\r\n"
    + "starting: 1 Bo Fox, 2 Cy Orr,\r\nstarting: 3 Ed Kay\r\nbench:\r\n"
  teams = read(input).teams
  expect teams.players.map(player => teams.describe(player))
    == ["Al Day (Rovers 1)", "Bo Fox (Town 1)", "Cy Orr (Town 2)", "Ed Kay (Town 3)"]
  expect teams.players.map(player => player.is_starter) == [false, true, true, true]
  expect teams.players.map(player => player.side) == [:away, :home, :home, :home]
}

test "lists the mistakes in the team sheets" {
  input = """
    starting: 1 Al Day
    home: Town
    starting: 1 Bo Fox, 1 Cy Orr
    bench: Ed Kay
    bench: 12
    bench: 13 Jo Lee 14 Ty Roe
    home: City
    away:
    """
  expect mistakes_in_file(input) == [
    "1: expected \"home:\" or \"away:\" before the players",
    "3: two home players have the number 1",
    "4: expected a shirt number and a name, but found \"Ed Kay\"",
    "5: expected a shirt number and a name, but found \"12\"",
    "6: expected a shirt number and a name, but found \"13 Jo Lee 14 Ty Roe\"",
    "7: there's already one home team",
    "8: the away team has no name",
  ]
}

test "both team sheets come before the commentary" {
  expect mistakes_in_file("")
    == ["1: expected a team sheet that starts with \"home: TEAM\" before the commentary"]
  expect mistakes_in_file("home: Town\n1 Kick-off.\naway: Rovers")
    == ["2: expected a team sheet that starts with \"away: TEAM\" before the commentary"]
  expect mistakes_in_file("home: Town\naway: Rovers\n1 Kick-off.\nbench: 12 Al Day")
    == ["4: the team sheets have to come before the commentary"]
}

test "a line that isn't UTF-8 is a mistake" {
  expect mistakes_in_file(concat(["home: Town\naway: M", [u8(0xfc)], "nster"]))
    == ["2: the line isn't UTF-8"]
}

const two_sheets = "home: Town\nstarting: 7 Ben Okafor\naway: Rovers"

test "added time with a space before it is a mistake" {
  expect mistakes_in([`90+1 Still {score}.`, `90 +3 {goal: Okafor} scores.`], two_sheets)
    == [`5: added time has no space before its "+", so write it like 90+3`]
}

test "no space inside added time gets an entry or a correction accepted at another time" {
  minute = each(45, 90, 105, 120)
  for apostrophe in ["", "'", "’"] {
    for space in [" ", "  ", "\t", "\u{a0}", " \u{200e}", " \u{200b} "] {
      for form in ["_+3", "_+3'", "_+_3", "+_3", "_+10"] {
        time = "{minute}{apostrophe}{form.replace("_", space)}"
        for entry in [`_ {goal: Okafor}`, "_", `FT {add _ goal: Okafor}`, `FT {cancel _}`] {
          // This only reads the file, since the cancellation would be refused later in any case.
          expect read("{two_sheets}\n{entry.replace("_", time)}") fails Refusal { mistakes: [_] }
        }
      }
    }
  }
}

test "words may start with a plus sign wherever it couldn't be added time" {
  others: List<Text> = ["45+1", "90+3'", "HT", "ET", "ETHT", "FT"]
  for time in List.filled_by(121, minute => "{minute}") + others {
    is_accepted = mistakes_in(["{time} +1 for effort."], two_sheets).is_empty()
    expect (time, is_accepted) == (time, time is not "45" | "90" | "105" | "120")
    expect mistakes_in(["{time} \{text: +4} is shown.", "{time} It's +4."], two_sheets).is_empty()
  }
}
