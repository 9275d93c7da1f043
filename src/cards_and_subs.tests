// Corrections to cards and substitutions, from the match file to all that's printed.
import ./helpers { mistakes_in, plain_sheets, printed, report_on, summary_of }

test "a canceled card books nobody, and sends nobody off" {
  entries = [
    `10 {yellow: Novak} is booked.`,
    `20 {yellow: Novak} is booked too.`,
    `25 {goal: Novak} scores: {score}.`,
    `30 {red: Okafor} is off.`,
    `32 {cancel card 30} is overturned.`,
    `35 Okafor shoots.`,
    `HT {cancel card 10} was only a warning.`,
  ]
  expect report_on(entries, plain_sheets) == """
    Town v Rovers

        10'  0-0  Ed Novak is booked.
                  * Ed Novak's yellow card was canceled at HT.
        20'  0-0  Ed Novak is booked too.
        25'  0-1  Ed Novak scores: 0-1.
        30'  0-1  Ben Okafor is off.
                  * Ben Okafor's red card was canceled at 32'.
        32'  0-1  Ben Okafor's red card is overturned.
        35'  0-1  Okafor shoots.
         HT  0-1  Ed Novak's yellow card was only a warning.

    Summary: Town 0-1 Rovers (half-time 0-1)

    Goals
        25'  Rovers  Ed Novak

    Cards
        20'  Rovers  Ed Novak (yellow)

    Canceled cards
        10'  Rovers  Ed Novak (yellow)
        30'  Town    Ben Okafor (red)

    """
}

test "a canceled substitution moves nobody, even on its own line" {
  expect printed([
    `61 {sub: Park for Ashby}, and Park runs on. {goal: Park}!`,
    `62 Park finds Ashby.`,
    `63 Park waits, as {cancel sub 61} is off.`,
  ])
    == [
      "61'  1-0  Jin Park for Tom Ashby, and Park runs on. Jin Park!",
      "* Jin Park for Tom Ashby was canceled at 63'.",
      "! Jin Park (Town 12) was on the bench.",
      "62'  1-0  Park finds Ashby.",
      "! Jin Park (Town 12) was on the bench.",
      "63'  1-0  Park waits, as Jin Park for Tom Ashby is off.",
    ]
}

test "a canceled card's own line is still checked for flags" {
  expect printed([`10 {red: Park}`, `11 {cancel card 10}`, `12 {sub: Park for Ashby}`]) == [
    "10'  0-0  Jin Park",
    "* Jin Park's red card was canceled at 11'.",
    "! Jin Park (Town 12) was on the bench.",
    "11'  0-0  Jin Park's red card",
    "12'  0-0  Jin Park for Tom Ashby",
  ]
}

test "canceling either yellow leaves the red that was marked with the second" {
  (which, canceled, kept) = each(("10", "10", "50"), ("50#1", "50", "10"))
  expect summary_of([
    `10 {yellow: Ashby}`,
    `50 {yellow: Ashby}, so {red: Ashby}`,
    "52 \{cancel card {which}}",
    `55 Ashby tackles.`,
  ]) == """
    Summary: Town 0-0 Park Rovers (half-time 0-0)

    Cards
        {kept}'  Town         Tom Ashby (yellow)
        50'  Town         Tom Ashby (red)

    Canceled cards
        {canceled}'  Town         Tom Ashby (yellow)

    Flagged lines: 55'

    """
}

test "a cancellation names only an event of its own kind, and only once" {
  expect mistakes_in([
    `10 {yellow: Novak}`,
    `11 {cancel 10} {cancel sub 10} {cancel card 10#2}`,
    `12 {cancel card 10} {cancel card 10#1}`,
    `20 {sub: Park for Ashby} {cancel card 20} {cancel sub 20} {cancel sub 20}`,
  ])
    == [
      "8: no goal at 10' has been reported so far",
      "8: no substitution at 10' has been reported so far",
      "8: no card at 10'#2 has been reported so far",
      "9: the card at 10' was already canceled at 12'",
      "10: no card at 20' has been reported so far",
      "10: the substitution at 20' was already canceled at 20'",
    ]
}

test "a cancellation that can't be read is a mistake" {
  expect mistakes_in([
    `9 {cancel card 10}`,
    `20 {cancel sub 10#0}`,
    `20 {cancel red 10}`,
    `20 {cancel card 10: Novak}`,
  ])
    == [
      "7: an entry at 9' can't correct 10', which is later",
      `8: expected a substitution such as 12 or 12#2, but found "10#0"`,
      `9: {cancel red 10} isn't a mark`,
      `10: {cancel card 10: Novak} isn't a mark`,
    ]
}

test "a card follows its new player and color, and so do second yellows" {
  entries = [
    `30 {yellow: Novak} is booked.`,
    `33 That booking was for {change 30 to yellow: Silva}, not Novak.`,
    `40 {red: Ashby} sees a card.`,
    `41 Ashby protests.`,
    `43 It's only a yellow for {change 40 to yellow: Ashby}.`,
    `70 {yellow: Novak} is booked.`,
    `75 Novak clears.`,
    `80 {yellow: Ashby} is booked again.`,
    `85 Ashby shoots.`,
  ]
  expect report_on(entries, plain_sheets) == """
    Town v Rovers

        30'  0-0  Rui Silva is booked.
                  * Changed at 33' from Ed Novak's yellow card to Rui Silva's yellow card.
        33'  0-0  That booking was for Rui Silva, not Novak.
        40'  0-0  Tom Ashby sees a card.
                  * Changed at 43' from Tom Ashby's red card to Tom Ashby's yellow card.
        41'  0-0  Ashby protests.
        43'  0-0  It's only a yellow for Tom Ashby.
        70'  0-0  Ed Novak is booked.
        75'  0-0  Novak clears.
        80'  0-0  Tom Ashby is booked again.
        85'  0-0  Ashby shoots.
                  ! Tom Ashby (Town 4) had been sent off at 80'.

    Summary: Town 0-0 Rovers (half-time 0-0)

    Cards
        30'  Rovers  Rui Silva (yellow)
        40'  Town    Tom Ashby (yellow)
        70'  Rovers  Ed Novak (yellow)
        80'  Town    Tom Ashby (second yellow, sent off)

    Flagged lines: 85'

    """
}

test "a changed card sends a player off at its own time, so earlier lines get flags" {
  entries = [
    `10 {yellow: Ashby} is booked.`,
    `20 {yellow: Novak} is booked.`,
    `22 {goal: Ashby} scores: {score}.`,
    `25 The card was for {change 20 to yellow: Ashby}, so Ashby is off.`,
    `30 {yellow: Silva} is booked.`,
    `31 It's a red for {change 30 to red: Silva}.`,
    `35 Silva shoots, and Novak follows up.`,
  ]
  expect report_on(entries, plain_sheets) == """
    Town v Rovers

        10'  0-0  Tom Ashby is booked.
        20'  0-0  Tom Ashby is booked.
                  * Changed at 25' from Ed Novak's yellow card to Tom Ashby's yellow card.
        22'  1-0  Tom Ashby scores: 1-0.
                  ! Tom Ashby (Town 4) had been sent off at 20'.
        25'  1-0  The card was for Tom Ashby, so Ashby is off.
        30'  1-0  Rui Silva is booked.
                  * Changed at 31' from Rui Silva's yellow card to Rui Silva's red card.
        31'  1-0  It's a red for Rui Silva.
        35'  1-0  Silva shoots, and Novak follows up.
                  ! Rui Silva (Rovers 9) had been sent off at 30'.

    Summary: Town 1-0 Rovers

    Goals
        22'  Town    Tom Ashby

    Cards
        10'  Town    Tom Ashby (yellow)
        20'  Town    Tom Ashby (second yellow, sent off)
        30'  Rovers  Rui Silva (red)

    Flagged lines: 22', 35'

    """
}

test "one of a minute's substitutions is canceled, and the other is changed" {
  entries = [
    `61 It's {sub: Park for Ashby} and {sub: Brandt for Okafor}.`,
    `62 Ashby finds Okafor.`,
    `63 {cancel sub 61#2} is called off, so Brandt sits down. It was {change 61#1 to sub: Park for Okafor}.`,
    `70 Brandt crosses for Park.`,
    `80 Now it's {sub: Brandt for Ashby}.`,
    `81 And {sub: Brandt for Ashby}.`,
    `82 We gave {cancel sub 81} twice.`,
  ]
  expect report_on(entries, plain_sheets) == """
    Town v Rovers

        61'  0-0  It's Jin Park for Ben Okafor and Leo Brandt for Ben Okafor.
                  * Changed at 63' from Jin Park for Tom Ashby to Jin Park for Ben Okafor.
                  * Leo Brandt for Ben Okafor was canceled at 63'.
                  ! Ben Okafor (Town 7) had been substituted at 61'.
        62'  0-0  Ashby finds Okafor.
                  ! Ben Okafor (Town 7) had been substituted at 61'.
        63'  0-0  Leo Brandt for Ben Okafor is called off, so Brandt sits down. It was Jin Park for Ben Okafor.
        70'  0-0  Brandt crosses for Park.
                  ! Leo Brandt (Town 14) was on the bench.
        80'  0-0  Now it's Leo Brandt for Tom Ashby.
        81'  0-0  And Leo Brandt for Tom Ashby.
                  * Leo Brandt for Tom Ashby was canceled at 82'.
                  ! Leo Brandt (Town 14) was already on the field.
                  ! Tom Ashby (Town 4) had been substituted at 80'.
        82'  0-0  We gave Leo Brandt for Tom Ashby twice.

    Summary: Town 0-0 Rovers (half-time 0-0)

    Substitutions
        61'  Town    Jin Park for Ben Okafor
        80'  Town    Leo Brandt for Tom Ashby

    Canceled substitutions
        61'  Town    Leo Brandt for Ben Okafor
        81'  Town    Leo Brandt for Tom Ashby

    Flagged lines: 61', 62', 70', 81'

    """
}

test "an added card gets a number, and can be changed and then canceled" {
  entries = [
    `12 {goal: Okafor} scores, and {yellow: Novak} is booked.`,
    `14 We missed {add 12 yellow: Ashby}.`,
    `15 Make that {change 12#2 to red: Okafor}, and {cancel goal 12} is out: {score}.`,
    `17 {cancel card 12#2} is overturned.`,
    `50 {yellow: Novak} again, so {red: Novak} is off.`,
    `52 {cancel card 50#1} is withdrawn.`,
    `55 Novak tackles Okafor.`,
  ]
  expect report_on(entries, plain_sheets) == """
    Town v Rovers

        12'  0-0  Ben Okafor scores, and Ed Novak is booked.
                  * Ben Okafor's goal was canceled at 15'.
        12'  0-0  Red card: Ben Okafor.
                  * Added at 14'.
                  * Changed at 15' from Tom Ashby's yellow card to Ben Okafor's red card.
                  * Ben Okafor's red card was canceled at 17'.
        14'  0-0  We missed Tom Ashby.
        15'  0-0  Make that Ben Okafor, and Ben Okafor's goal is out: 0-0.
        17'  0-0  Ben Okafor's red card is overturned.
        50'  0-0  Ed Novak again, so Ed Novak is off.
                  * Ed Novak's yellow card was canceled at 52'.
        52'  0-0  Ed Novak's yellow card is withdrawn.
        55'  0-0  Novak tackles Okafor.
                  ! Ed Novak (Rovers 5) had been sent off at 50'.

    Summary: Town 0-0 Rovers (half-time 0-0)

    Canceled goals
        12'  Town    Ben Okafor

    Cards
        12'  Rovers  Ed Novak (yellow)
        50'  Rovers  Ed Novak (red)

    Canceled cards
        12'  Town    Ben Okafor (red)
        50'  Rovers  Ed Novak (yellow)

    Flagged lines: 55'

    """
}

test "a substitution can be changed to the other team's" {
  expect summary_of([`30 {sub: Park for Ashby}`, `31 {change 30 to sub: O'Neil for Novak}`]) == """
    Summary: Town 0-0 Park Rovers

    Substitutions
        30'  Park Rovers  Sean O'Neil for Ed Novak

    """
}

test "a change excuses the old and the new players in its entry, and nobody else" {
  expect printed([
    `10 {sub: Park for Ashby}`,
    `20 {red: Ashby}`,
    `30 Not Park or Ashby, says O'Neil, but De Jong and Okafor: {change 10 to sub: 14 for 7}.`,
  ]).last_items(2)
    == [
      "30'  0-0  Not Park or Ashby, says O'Neil, but De Jong and Okafor: Luuk de Jong for Ben Okafor.",
      "! Sean O'Neil (Park Rovers 15) was on the bench.",
    ]
}

test "a canceled card can't be changed" {
  entries = [
    `40 {red: Ashby} is off.`,
    `43 {cancel card 40} is overturned.`,
    `44 It's a yellow for {change 40 to yellow: Ashby}.`,
  ]
  expect mistakes_in(entries, plain_sheets) == ["8: the card at 40' was already canceled at 43'"]
}

test "a change has to name an event of the kind that it gives, and to change it" {
  expect mistakes_in([
    `10 {goal: Okafor}`,
    `11 {red: Novak}`,
    `12 {sub: Park for Ashby}`,
    `20 {change 10 to red: Okafor} {change 11 to sub: Park for Ashby} {change 12 to goal: Park}`,
    `21 {change 11 to red: 5} {change 12 to sub: 12 for 4}`,
  ])
    == [
      "10: no card at 10' has been reported so far",
      "10: no substitution at 11' has been reported so far",
      "10: no goal at 12' has been reported so far",
      "11: that's already Ed Novak's red card",
      "11: that's already Jin Park for Tom Ashby",
    ]
}

test "a change's new names are checked as in any mark" {
  expect mistakes_in([
    `10 {red: Novak} {sub: Park for Ashby}`,
    `20 {change 10 to yellow: Silva}`,
    `20 {change 10 to sub: Park for Novak}`,
    `20 {change 10 to sub: Park for Park}`,
  ])
    == [
      `8: "Silva" could be Marco Silva (Town 9) or Rui Silva (Park Rovers 9)`,
      "9: Jin Park (Town 12) can't come on for Ed Novak (Park Rovers 5)",
      "10: Jin Park (Town 12) can't come on for Jin Park (Town 12)",
    ]
}

test "yellows and reds are numbered together, and listed if the number is left out" {
  expect mistakes_in([
    `40 {yellow: Novak} and {red: Ashby} square up.`,
    `43 {cancel card 40} is overturned.`,
  ])
    == [
      "8: 2 cards were reported at 40', so say which, as in 40'#2: "
        + "#1 is Ed Novak's yellow card, #2 is Tom Ashby's red card",
    ]
}

test "the list has each event's current players, and includes added and canceled ones" {
  expect mistakes_in([
    `61 {sub: Park for Ashby}`,
    `62 {add 61 sub: O'Neil for Novak} {cancel sub 61#2} {change 61#1 to sub: Park for Okafor}`,
    `63 {change 61 to sub: Park for Ashby}`,
  ])
    == [
      "9: 2 substitutions were reported at 61', so say which, as in 61'#2: "
        + "#1 is Jin Park for Ben Okafor, #2 is Sean O'Neil for Ed Novak (canceled)",
    ]
}
