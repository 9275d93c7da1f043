import ./helpers { printed, team_sheets, with_away_bench, with_away_starters }
import ./report

// Each flag, after the time of the line that it's under.
fn flags_on(entries: [Str], sheets: Str = team_sheets) -> List<Text> {
  var flags = List<Text>(), time = ""
  for row in printed(entries, sheets) {
    if row.starts_with("! ") {
      flags.push("{time} {row[2..]}")
    } else if not row.starts_with("* ") {
      time = row.cut(' ').0
    }
  }

  flags
}

test "a goal by a player who isn't on the field is flagged, and still counts" {
  expect printed([`10 {goal: Park}`])
    == ["10'  1-0  Jin Park", "! Jin Park (Town 12) was on the bench."]
}

test "a substitution swaps who may be involved, even within a minute" {
  expect flags_on([
    `60 {goal: Ashby}`,
    `60 {sub: Park for Ashby}, and {goal: Park}`,
    `60 {yellow: Ashby}`,
  ]) == ["60' Tom Ashby (Town 4) had been substituted at 60'."]
}

test "a red card or a second yellow takes a player off for good" {
  expect flags_on([
    `10 {red: Novak} {yellow: Ashby}`,
    `20 {goal: Ashby}`,
    `30 {yellow: Ashby}, and so {red: Ashby}`,
    `40 {sub: Novak for Muller}`,
    `50 {own goal: Novak} {red: Ashby}`,
  ])
    == [
      "40' Ed Novak (Park Rovers 5) had been sent off at 10'.",
      "50' Ed Novak (Park Rovers 5) had been sent off at 10'.",
      "50' Tom Ashby (Town 4) had been sent off at 30'.",
    ]
}

test "a substitution that's the wrong way round is flagged, and changes nothing" {
  expect flags_on([`60 {sub: Ashby for Park}`, `61 {goal: Ashby}`, `62 {sub: Park for Ashby}`]) == [
    "60' Tom Ashby (Town 4) was already on the field.",
    "60' Jin Park (Town 12) was on the bench.",
  ]
}

test "a substituted player who returns is flagged just once" {
  expect flags_on([`60 {sub: Park for Ashby}`, `70 {sub: Ashby for Okafor}`, `80 {goal: Ashby}`])
    == ["70' Tom Ashby (Town 4) had been substituted at 60'."]
}

test "a new scorer is checked at the time of the goal, and not of the correction" {
  entries: List<Str> = [`10 {goal: Okafor}`, `60 {sub: Park for Ashby}`]
  expect flags_on(entries + [`70 {change 10 to goal: Ashby}`]).is_empty()
  expect flags_on(entries + [`70 {change 10 to goal: Park}`])
    == ["10' Jin Park (Town 12) was on the bench."]
}

test "a missed substitution clears one flag and raises another" {
  expect flags_on([`70 {goal: Park}`, `75 {goal: Ashby}`, `80 {add 60 sub: Park for Ashby}`])
    == ["75' Tom Ashby (Town 4) had been substituted at 60'."]
}

test "a name without a mark is flagged too" {
  expect flags_on([
    `10 Ashby finds Okafor.`,
    `20 Park's shot is saved, and Park has another go.`,
    `60 {sub: Park for Ashby}`,
    `70 Park finds ASHBY.`,
  ])
    == [
      "20' Jin Park (Town 12) was on the bench.",
      "70' Tom Ashby (Town 4) had been substituted at 60'.",
    ]
}

test "a name is found however it's written" {
  sentence = each("De Jong runs.", "It's de Jong.", "'Luuk de Jong!'", "L. de Jong’s run", "(Luuk)")
  expect flags_on(["10 {sentence}"]) == ["10' Luuk de Jong (Town 14) was on the bench."]
}

test "ordinary words, a team's name and a text mark aren't players" {
  expect flags_on([`10 Park Rovers park the bus at {text: Victoria Park}, by the Parkway.`])
    .is_empty()
  expect printed([`10 At {text: Victoria Park}.`]) == ["10'  0-0  At Victoria Park."]
}

test "an unmarked name that fits two players is flagged if either was off the field" {
  expect flags_on([
    `10 Silva shoots.`,
    `20 {red: Rui Silva}`,
    `30 Marco Silva shoots. M. Silva again.`,
    `40 Over to Marco. Silva shoots.`,
  ]) == [`40' "Silva" fits 2 players, and Rui Silva (Park Rovers 9) had been sent off at 20'.`]
}

test "a line may speak of the players in its own events and corrections" {
  expect flags_on([
    `10 {goal: Ashby}`,
    `60 Park is ready. {sub: Park for Ashby}, and Ashby waves.`,
    `70 It wasn't Ashby but {change 10 to goal: Okafor}.`,
    `80 Ashby was booked: {add 20 yellow: Ashby}.`,
    `85 {red: Okafor}`,
    `86 Okafor was offside, so {cancel 10} is off.`,
  ]).is_empty()
}

test "a mark excuses only its own players, wherever it stands in the line" {
  mark = each(
    `{goal: Okafor}`,
    `{yellow: Novak}`,
    `{sub: O'Neil for Novak}`,
    `{score}`,
    `{text: Park}`,
    `{cancel 5}`,
    `{change 5 to goal: Okafor}`,
    `{add 7 red: Novak}`,
  )
  sentence = each("Park runs, and {mark}.", "{mark}, and Park runs.", "Ashby, {mark}, Ashby, Park.")
  expect flags_on([`5 {goal: Ashby}`, "10 {sentence}"])
    == ["10' Jin Park (Town 12) was on the bench."]
}

test "a line has a flag for each player who was off the field, marked or not" {
  expect flags_on([`10 Park finds De Jong, {goal: O'Neil}, {red: Novak}.`]) == [
    "10' Sean O'Neil (Park Rovers 15) was on the bench.",
    "10' Jin Park (Town 12) was on the bench.",
    "10' Luuk de Jong (Town 14) was on the bench.",
  ]
}

test "a name is found before 'll or 'd" {
  sentence = each("Park'll take it.", "Jin Park’d scored.", "PARK'LL TAKE IT")
  expect flags_on(["10 {sentence}"]) == ["10' Jin Park (Town 12) was on the bench."]
  expect flags_on([`5 {red: Marco}`, "10 Rui Silva'll take it."]).is_empty()
  expect flags_on(["10 Sa'd runs."], with_away_bench("16 Ali Sa'd"))
    == ["10' Ali Sa'd (Park Rovers 16) was on the bench."]
}

test "a name of one letter is found at the end of a sentence, but an initial isn't" {
  sheets = with_away_bench("16 Jae O, 17 김 민수, 18 B. Lund")
  entries = [
    "10 Over to O.",
    "20 Over to 김. Ashby waits.",
    "30 Time for plan B. Or plan P.",
    "40 Over to Ben O.",
  ]
  expect flags_on(entries, sheets) == [
    "10' Jae O (Park Rovers 16) was on the bench.",
    "20' 김 민수 (Park Rovers 17) was on the bench.",
  ]
}

test "a name is found right after an emoji" {
  expect flags_on(["10 ⚽\u{fe0f}Park shoots."]) == ["10' Jin Park (Town 12) was on the bench."]
}

test "a name isn't hidden by a word beside it" {
  sentence = each("It's Park's Rovers debut.", "Nobody can mark Park.", "A Mark-Park one-two.")
  expect flags_on(["10 {sentence}"], with_away_starters("2 Mark Park"))
    == [`10' "Park" fits 2 players, and Jin Park (Town 12) was on the bench.`]
}

test "a name that's typed as it's listed doesn't flag somebody else" {
  starters = with_away_starters("2 Kim Min-jae, 3 Jerry St. John")
  sheets = with_away_bench("16 Kim Min-woo, 17 John Orr", starters)
  expect flags_on(["10 Kim Min-jae clears.", "20 Jerry St. John clears."], sheets) == []
}

test "the words A and I aren't the initials on a team sheet" {
  expect flags_on(["10 A corner, I'd say."], with_away_bench("16 A. Lund, 17 I. Orr")) == []
  expect flags_on(["10 A Park corner."], with_away_starters("2 A. Park"))
    == [`10' "Park" fits 2 players, and Jin Park (Town 12) was on the bench.`]
}

test "a name is found before 've or 're" {
  sentence = each("Ashby and Park've swapped.", "Ashby and Park're up.", "Park'd've scored.")
  expect flags_on(["10 {sentence}"]) == ["10' Jin Park (Town 12) was on the bench."]
}

test "a name isn't found before 't" {
  expect flags_on(["10 Can't they score?"], with_away_bench("16 Emre Can")) == []
}

test "an unmarked name or nickname in Georgian is flagged" {
  expect report.write("""
    home: Town
    starting: 7 გიორგი ბერიძე = გიო
    bench: 12 Jin Park
    away: Rovers
    starting: 5 Ed Novak
    5 ბერიძე shoots.
    10 \{red: 7} is off.
    20 გიორგი ბერიძე shoots.
    25 გიო passes.
    30 ბურთი rolls across the park.
    """)
    == """
      Town v Rovers

           5'  0-0  ბერიძე shoots.
          10'  0-0  გიორგი ბერიძე is off.
          20'  0-0  გიორგი ბერიძე shoots.
                    ! გიორგი ბერიძე (Town 7) had been sent off at 10'.
          25'  0-0  გიო passes.
                    ! გიორგი ბერიძე (Town 7) had been sent off at 10'.
          30'  0-0  ბურთი rolls across the park.

      Summary: Town 0-0 Rovers

      Cards
          10'  Town    გიორგი ბერიძე (red)

      Flagged lines: 20', 25'

      """
}

test "the longest name wins, whether it's a team's, a player's or one that ends in a letter" {
  file = """
    home: Town
    starting: 4 Tom Ashby, 3 Jae O = Ace
    bench: 12 Jin Park, 14 Luuk de Jong, 15 A. Lund
    away: Park Rovers
    starting: 5 Ed Novak
    bench: 16 Min O
    10 A corner, and Park Rovers park the bus.
    15 Park'll take it, or de Jong.
    20 Over to Ace O.
    25 Over to O.
    """
  expect report.write(file) == """
    Town v Park Rovers

        10'  0-0  A corner, and Park Rovers park the bus.
        15'  0-0  Park'll take it, or de Jong.
                  ! Jin Park (Town 12) was on the bench.
                  ! Luuk de Jong (Town 14) was on the bench.
        20'  0-0  Over to Ace O.
        25'  0-0  Over to O.
                  ! "O" fits 2 players, and Min O (Park Rovers 16) was on the bench.

    Summary: Town 0-0 Park Rovers

    Flagged lines: 15', 25'

    """
}
