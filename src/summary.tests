import ./helpers { plain_sheets, report_on, summary_of }

test "the summary lists the events as they stand after the corrections" {
  expect summary_of([
    `10 {goal: Okafor}`,
    `20 {goal: Novak}`,
    `22 {cancel 20}`,
    `30 {yellow: Ashby}`,
    `46 {goal: Muller}`,
    `50 {change 46 to own goal: Ashby} {add 45+2 goal: Marco}`,
    `60 {sub: Park for Okafor}`,
    `70 {yellow: Ashby}`,
    `90+1 {red: O'Neil}`,
  ]) == """
    Summary: Town 2-1 Park Rovers (half-time 2-0)

    Goals
        10'  Town         Ben Okafor
      45+2'  Town         Marco Silva
        46'  Park Rovers  Tom Ashby (own goal)

    Canceled goals
        20'  Park Rovers  Ed Novak

    Cards
        30'  Town         Tom Ashby (yellow)
        70'  Town         Tom Ashby (second yellow, sent off)
      90+1'  Park Rovers  Sean O'Neil (red)

    Substitutions
        60'  Town         Jin Park for Ben Okafor

    Flagged lines: 90+1'

    """
}

test "there's no half-time score until the first half is over" {
  expect summary_of([]) == "Summary: Town 0-0 Park Rovers\n"
  expect summary_of(["45+5 Still going."]) == "Summary: Town 0-0 Park Rovers\n"
  expect summary_of(["{each("HT", "46", "FT")} Quiet."])
    == "Summary: Town 0-0 Park Rovers (half-time 0-0)\n"
}

test "the half-time score is the one on the HT line" {
  expect summary_of([`HT {goal: Okafor}`, `46 {goal: Novak}`])
    .starts_with("Summary: Town 1-1 Park Rovers (half-time 1-0)\n")
}

test "a substitution is listed under the team that made it" {
  expect summary_of([`30 {sub: O'Neil for Novak} {sub: Park for Ashby}`]) == """
    Summary: Town 0-0 Park Rovers

    Substitutions
        30'  Park Rovers  Sean O'Neil for Ed Novak
        30'  Town         Jin Park for Tom Ashby

    """
}

test "each flagged line is listed once, however many flags it has" {
  expect summary_of(["10 Park finds De Jong.", "10 O'Neil runs.", "20 Ashby runs.", "5 Park runs."])
    == "Summary: Town 0-0 Park Rovers\n\nFlagged lines: 5', 10', 10'\n"
}

test "a yellow card doesn't send off a player who has already been sent off" {
  card = each("yellow", "red")
  expect summary_of([`10 {yellow: Ashby}`, "20 \{{card}: Ashby}", `30 {yellow: Ashby}`])
    .ends_with("30'  Town         Tom Ashby (yellow)\n\nFlagged lines: 30'\n")
}

test "a red card that repeats a booked player's dismissal has no row" {
  expect summary_of([
    `1 {yellow: Ashby} is booked.`,
    `5 {yellow: Novak} is booked.`,
    `40 Another for {yellow: Ashby}, and {red: Ashby} is off.`,
    `50 {red: Novak} is off.`,
    `50 Yes, a red for {red: Novak}.`,
    `70 A red for {red: Ashby}.`,
  ]) == """
    Summary: Town 0-0 Park Rovers (half-time 0-0)

    Cards
         1'  Town         Tom Ashby (yellow)
         5'  Park Rovers  Ed Novak (yellow)
        40'  Town         Tom Ashby (second yellow, sent off)
        50'  Park Rovers  Ed Novak (red)
        70'  Town         Tom Ashby (red)

    Flagged lines: 70'

    """
}

test "a repeated red card keeps its number, and has a row once it or a yellow is canceled" {
  expect summary_of([
    `1 {yellow: Ashby} is booked.`,
    `5 {yellow: Novak} is booked.`,
    `40 Another for {yellow: Ashby}, and {red: Ashby} is off.`,
    `42 It was a straight red, so {cancel card 40#1} goes.`,
    `50 Another for {yellow: Novak}, and {red: Novak} is off.`,
    `52 Strike {cancel card 50#2}.`,
  ]) == """
    Summary: Town 0-0 Park Rovers (half-time 0-0)

    Cards
         1'  Town         Tom Ashby (yellow)
         5'  Park Rovers  Ed Novak (yellow)
        40'  Town         Tom Ashby (red)
        50'  Park Rovers  Ed Novak (second yellow, sent off)

    Canceled cards
        40'  Town         Tom Ashby (yellow)
        50'  Park Rovers  Ed Novak (red)

    """
}

test "the flags and the summary agree on repeated cards, and on cards for players off the field" {
  entries = [
    `10 {red: Novak} is off.`,
    `10 Yes, {red: Novak}.`,
    `20 {yellow: Brandt} is booked.`,
    `25 {yellow: Brandt} again, so {red: Brandt} goes.`,
    `30 {red: Silva} is off.`,
    `30 Also {yellow: Silva}, and {red: Silva}.`,
    `60 It's {sub: Park for Ashby}.`,
    `70 {red: Ashby} argues.`,
    `80 {yellow: Ashby} goes on arguing.`,
  ]
  expect report_on(entries, plain_sheets) == """
    Town v Rovers

        10'  0-0  Ed Novak is off.
        10'  0-0  Yes, Ed Novak.
                  ! Ed Novak (Rovers 5) had been sent off at 10'.
        20'  0-0  Leo Brandt is booked.
                  ! Leo Brandt (Town 14) was on the bench.
        25'  0-0  Leo Brandt again, so Leo Brandt goes.
                  ! Leo Brandt (Town 14) was on the bench.
        30'  0-0  Rui Silva is off.
        30'  0-0  Also Rui Silva, and Rui Silva.
                  ! Rui Silva (Rovers 9) had been sent off at 30'.
        60'  0-0  It's Jin Park for Tom Ashby.
        70'  0-0  Tom Ashby argues.
                  ! Tom Ashby (Town 4) had been substituted at 60'.
        80'  0-0  Tom Ashby goes on arguing.
                  ! Tom Ashby (Town 4) had been sent off at 70'.

    Summary: Town 0-0 Rovers (half-time 0-0)

    Cards
        10'  Rovers  Ed Novak (red)
        10'  Rovers  Ed Novak (red)
        20'  Town    Leo Brandt (yellow)
        25'  Town    Leo Brandt (second yellow, sent off)
        30'  Rovers  Rui Silva (red)
        30'  Rovers  Rui Silva (yellow)
        70'  Town    Tom Ashby (red)
        80'  Town    Tom Ashby (yellow)

    Substitutions
        60'  Town    Jin Park for Tom Ashby

    Flagged lines: 10', 20', 25', 30', 70', 80'

    """
}

// Each card has a line of its own, and `is_later` starts a new minute.
data ShownCard { card: Card, is_for_novak: Bool, is_later: Bool, is_canceled: Bool }

test "a player who was sent off has one row that says so, and one more for each flagged red" (
  cards: List<ShownCard>,
) {
  var entries = List<Text>(), minute = 1, number = 0
  for shown in cards {
    if shown.is_later { minute += 1 }
    number = if shown.is_later { 1 } else { number + 1 }
    name = if shown.is_for_novak { "Novak" } else { "Ashby" }
    word = if shown.is_canceled { "canceled" } else { shown.card.name }
    entries.push("90+{minute} {word} \{{shown.card.name}: {name}}")
    if shown.is_canceled { entries.push("FT \{cancel card 90+{minute}#{number}}") }
  }

  output = report_on(entries.map(entry => entry[..]))
  rows = output.cut_text("Canceled cards").0.lines().map(row => "{row.trim()}\n").join("")
  for name in ["Tom Ashby", "Ed Novak"] {
    was_sent_off = rows.contains("red {name}") or rows.count("yellow {name}") >= 2
    flagged_reds = rows.count("red {name}\n!")
    dismissals = rows.count("{name} (red)") + rows.count("{name} (second yellow, sent off)")
    expect dismissals == flagged_reds + if was_sent_off { 1 } else { 0 }
  }
}
