// These tests run commentary with nicknames through the whole report.
import ./helpers { mistakes_in, report_on, with_away_bench }

// This takes up five lines, so the first entry is on line 6.
const sheets = """
  home: Town
  starting: 4 Tom Ashby = Tank (c), 7 Ben Okafor, 9 Marco Silva=Zé
  bench: 12 Jin Park = Sparky
  away: Rovers
  starting: 5 Ed Novak = Bull, 9 Rui Silva
  """

test "a nickname in a mark prints its player's full name" {
  entries = [
    `12 {goal: Tank} heads in. {score}.`,
    `30 {yellow: bull (Rovers)} is booked.`,
    `44 {own goal: Ze} slices it in. {score}.`,
    `60 It's {sub: Sparky for Tank}.`,
    `70 {goal: Park} scores. {score}.`,
  ]
  expect report_on(entries, sheets) == """
    Town v Rovers

        12'  1-0  Tom Ashby heads in. 1-0.
        30'  1-0  Ed Novak is booked.
        44'  1-1  Marco Silva slices it in. 1-1.
        60'  1-1  It's Jin Park for Tom Ashby.
        70'  2-1  Jin Park scores. 2-1.

    Summary: Town 2-1 Rovers (half-time 1-1)

    Goals
        12'  Town    Tom Ashby
        44'  Rovers  Marco Silva (own goal)
        70'  Town    Jin Park

    Cards
        30'  Rovers  Ed Novak (yellow)

    Substitutions
        60'  Town    Jin Park for Tom Ashby

    """
}

test "a correction may use a nickname, alone or in front of a name" {
  entries = [
    `12 {goal: Okafor} scores. {score}.`,
    `14 It was an own goal by {change 12 to own goal: Bull}.`,
    `30 {red: Tank} sees a card.`,
    `32 It's only a yellow for {change 30 to yellow: Tank Ashby}.`,
    `40 We missed a card for {add 35 yellow: Zé Silva}.`,
    `42 Tank clears.`,
  ]
  expect report_on(entries, sheets) == """
    Town v Rovers

        12'  1-0  Ed Novak scores. 1-0.
                  * Changed at 14' from Ben Okafor's goal to Ed Novak's own goal.
        14'  1-0  It was an own goal by Ed Novak.
        30'  1-0  Tom Ashby sees a card.
                  * Changed at 32' from Tom Ashby's red card to Tom Ashby's yellow card.
        32'  1-0  It's only a yellow for Tom Ashby.
        35'  1-0  Yellow card: Marco Silva.
                  * Added at 40'.
        40'  1-0  We missed a card for Marco Silva.
        42'  1-0  Tank clears.

    Summary: Town 1-0 Rovers

    Goals
        12'  Town    Ed Novak (own goal)

    Cards
        30'  Town    Tom Ashby (yellow)
        35'  Town    Marco Silva (yellow)

    """
}

test "an initial doesn't stand for a nickname" {
  expect mistakes_in([`12 {goal: Z. Silva} scores.`], sheets)
    == [`6: "Z. Silva" isn't on the team sheets`]
}

test "a nickname doesn't fit the other team" {
  expect mistakes_in([`12 {goal: Tank} scores.`, `20 {goal: Tank (Rovers)} scores.`], sheets)
    == [`7: "Tank (Rovers)" isn't on the team sheets`]
}

test "a nickname of two words, or of none, refuses the file" {
  entries: List<Str> = [`12 {goal: Okafor} scores.`]
  rule = "has to be one word that begins with a letter"
  expect mistakes_in(entries, sheets.replace("Sparky", "Little Spark"))
    == ["3: the nickname in \"12 Jin Park = Little Spark\" {rule}"]
  expect mistakes_in(entries, sheets.replace("Tank ", ""))
    == ["2: the nickname in \"4 Tom Ashby = (c)\" {rule}"]
}

test "a marked nickname only comes in front of a name that fits the same player" {
  typed = each(
    "Zé Rui",
    "Tank Silva",
    "Silva Zé",
    "Marco Zé Silva",
    "Zé Zé",
    "Zé S.",
    "Zé 9",
    "Z Silva",
    "Tan",
  )
  expect mistakes_in(["12 \{goal: {typed}}"], sheets) == ["6: \"{typed}\" isn't on the team sheets"]
}

test "a nickname that fits two players is never guessed" {
  (listing, name) = each(("Al Orr = ZE", "Al Orr"), ("Zé Orr", "Zé Orr"), ("Al Ze = Ace", "Al Ze"))
  with_sub = with_away_bench("16 {listing}", sheets)
  expect mistakes_in([`12 {goal: Zé}`], with_sub)
    == ["7: \"Zé\" could be Marco Silva (Town 9) or {name} (Rovers 16)"]
  expect report_on([`12 {goal: Zé Silva} {yellow: Zé (Town)} {red: Zé (away)}`], with_sub)
    == report_on([`12 {goal: Marco} {yellow: Marco} {red: 16}`], with_sub)
}

test "a nickname that's in its own player's name fits just that player" {
  with_sub = with_away_bench("16 Al Orr = Al", sheets)
  expect report_on(["12 \{goal: {each("Al", "Al Orr")}}"], with_sub)
    == report_on([`12 {goal: 16}`], with_sub)
}

test "a marked nickname of one letter fits unless a period makes it an initial" {
  with_sub = with_away_bench("16 Al Silva = R", sheets)
  expect report_on([`12 {goal: R} {yellow: R Al} {red: R. Silva}`], with_sub)
    == report_on([`12 {goal: 16} {yellow: 16} {red: Rui}`], with_sub)
  expect mistakes_in([`12 {goal: R Silva}`], with_sub)
    == [`7: "R Silva" could be Rui Silva (Rovers 9) or Al Silva (Rovers 16)`]
}

test "any mark gives the same account with a nickname as with the number and team" {
  (nickname, number) = each(
    ("TANK", "4 (Town)"),
    ("tank (home)", "4 (Town)"),
    ("Tánk T. Ashby", "4 (Town)"),
    ("Ze M Silva", "9 (Town)"),
    ("Zé Marco Silva (Town)", "9 (Town)"),
    ("Sparky", "12 (Town)"),
  )
  entries = `10 {goal: 7} {yellow: 7} {sub: 5 for Rui}`
    + "\n20 "
    + each(
      `{goal: _} {cancel 20}`,
      `{own goal: _}`,
      `{yellow: _} {yellow: _}`,
      `{red: _} {cancel card 20}`,
      `{sub: _ for 7}`,
      `{sub: 7 for _}`,
      `{add 5 red: _}`,
      `{change 10 to goal: _}`,
      `{change 10 to red: _}`,
      `{change 10 to sub: 7 for _}`,
    )
    + "\n30 Ashby, Silva and Park wait."

  // These sheets have no nicknames, so none can be in their account.
  var plain: Text = sheets
  for given in [" = Tank", "=Zé", " = Sparky", " = Bull"] { plain = plain.replace(given, "") }
  expect report_on([entries.replace("_", nickname)], sheets)
    == report_on([entries.replace("_", number)], plain)
}

test "a nickname without a mark is left as it was typed, and is flagged" {
  entries = [
    `10 Sparky shoots.`,
    `20 Tank clears.`,
    `60 It's {sub: Park for Ashby}.`,
    `65 Sparky has plenty in the tank.`,
    `70 Tank's header goes wide.`,
    `75 Tank Ashby clears.`,
    `80 Songs from the {text: Tank End}.`,
  ]
  expect report_on(entries, sheets) == """
    Town v Rovers

        10'  0-0  Sparky shoots.
                  ! Jin Park (Town 12) was on the bench.
        20'  0-0  Tank clears.
        60'  0-0  It's Jin Park for Tom Ashby.
        65'  0-0  Sparky has plenty in the tank.
        70'  0-0  Tank's header goes wide.
                  ! Tom Ashby (Town 4) had been substituted at 60'.
        75'  0-0  Tank Ashby clears.
                  ! Tom Ashby (Town 4) had been substituted at 60'.
        80'  0-0  Songs from the Tank End.

    Summary: Town 0-0 Rovers (half-time 0-0)

    Substitutions
        60'  Town    Jin Park for Tom Ashby

    Flagged lines: 10', 70', 75'

    """
}

test "an unmarked nickname and the name after it are one name" {
  entries = [
    `20 {red: Rui Silva} is off.`,
    `25 Zé Silva shoots.`,
    `30 Silva shoots.`,
    `35 {red: Zé} is off, and Zé can't believe it.`,
    `40 Zé Silva crosses.`,
  ]
  expect report_on(entries, sheets) == """
    Town v Rovers

        20'  0-0  Rui Silva is off.
        25'  0-0  Zé Silva shoots.
        30'  0-0  Silva shoots.
                  ! "Silva" fits 2 players, and Rui Silva (Rovers 9) had been sent off at 20'.
        35'  0-0  Marco Silva is off, and Zé can't believe it.
        40'  0-0  Zé Silva crosses.
                  ! Marco Silva (Town 9) had been sent off at 35'.

    Summary: Town 0-0 Rovers

    Cards
        20'  Rovers  Rui Silva (red)
        35'  Town    Marco Silva (red)

    Flagged lines: 30', 40'

    """
}

test "an unmarked nickname that fits two players is flagged if either was off the field" {
  with_sub = with_away_bench("16 Al Orr = tank", sheets)
  expect report_on(["10 TANK clears.", "20 Tank Ashby fills the tank."], with_sub) == """
    Town v Rovers

        10'  0-0  TANK clears.
                  ! "TANK" fits 2 players, and Al Orr (Rovers 16) was on the bench.
        20'  0-0  Tank Ashby fills the tank.

    Summary: Town 0-0 Rovers

    Flagged lines: 10'

    """
}
