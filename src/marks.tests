import ./helpers { mistakes_in, printed, report_on, with_away_bench, with_away_starters }

test "a mark is printed as the names on the team sheet" {
  expect printed([
    `3 {goal: okafor} scores!`,
    `5 Off {Own Goal:Muller}, and in.`,
    `7 {yellow: 9 (away)} and { red : M. Silva } clash.`,
    `9 It's {sub: Park for Ashby}.`,
  ])
    == [
      "3'  1-0  Ben Okafor scores!",
      "5'  2-0  Off Jan Müller, and in.",
      "7'  2-0  Rui Silva and Marco Silva clash.",
      "9'  2-0  It's Jin Park for Tom Ashby.",
    ]
}

test "a mark that can't be read is a mistake" {
  mark = each(`{}`, `{gaol: Ashby}`, `{goal}`, `{goal Ashby}`, `{Ashby}`, `{score: 1-0}`)
  expect mistakes_in(["3 {mark}"]) == ["7: {mark} isn't a mark"]
}

test "braces have to pair up" {
  expect mistakes_in([`1 {goal: Ashby`, `2 {goal: {red: Novak}`, `3 goal: Ashby}`])
    == [`7: a mark has no closing "}"`, `8: a mark has no closing "}"`, `9: a "}" closes no mark`]
}

test "a name isn't guessed from who is on the field, or from the other name in a substitution" {
  message = `"Silva" could be Marco Silva (Town 9) or Rui Silva (Park Rovers 9)`
  expect mistakes_in([`1 {red: Rui Silva}`, `2 {goal: Silva}`, `3 {sub: Park for Silva}`])
    == ["8: {message}", "9: {message}"]
}

test "a substitution needs two players of one team" {
  expect mistakes_in([`1 {sub: Park}`, `2 {sub: Park for Novak}`, `3 {sub: Park for 12}`]) == [
    `7: a substitution is written {sub: PLAYER ON for PLAYER OFF}`,
    "8: Jin Park (Town 12) can't come on for Ed Novak (Park Rovers 5)",
    "9: Jin Park (Town 12) can't come on for Jin Park (Town 12)",
  ]
}

test "an invisible character or another apostrophe on a team sheet doesn't hide a namesake" {
  (listed, typed, other) = each(
    ("Oka\u{ad}for", "Okafor", "Ben Okafor (Town 7)"),
    ("O‘Neil", "O'Neil", "Sean O'Neil (Park Rovers 15)"),
  )
  expect mistakes_in(["10 \{goal: {typed}}"], with_away_starters("2 Tim {listed}"))
    == ["8: \"{typed}\" could be {other} or Tim {listed} (Park Rovers 2)"]
}

test "an initial with no period isn't guessed to be the player who is listed by it" {
  expect mistakes_in([`10 {goal: M Silva}`], with_away_starters("2 M. Silva"))
    == [`8: "M Silva" could be Marco Silva (Town 9) or M. Silva (Park Rovers 2)`]
}

test "a substitution's \"for\" may be in any case" {
  entries = [
    `60 It's {SUB: Park FOR Ashby}.`,
    `61 No, it's {change 60 to sub: Park For Okafor}.`,
    `70 We missed {add 65 sub: O'Neil FOR Novak}.`,
    `80 It's {sub: Sam For for Muller}.`,
  ]
  expect printed(entries, with_away_bench("16 Sam For")) == [
    "60'  0-0  It's Jin Park for Ben Okafor.",
    "* Changed at 61' from Jin Park for Tom Ashby to Jin Park for Ben Okafor.",
    "61'  0-0  No, it's Jin Park for Ben Okafor.",
    "65'  0-0  Substitution: Sean O'Neil for Ed Novak.",
    "* Added at 70'.",
    "70'  0-0  We missed Sean O'Neil for Ed Novak.",
    "80'  0-0  It's Sam For for Jan Müller.",
  ]
}

test "no word's case changes what a mark means" {
  mark = each(
    "score",
    "own goal: novak (away)",
    "yellow: ashby",
    "cancel goal ht",
    "cancel card ht",
    "cancel sub ht",
    "change ht to red: ashby",
    "change ht to sub: 16 for 5",
    "add ht sub: 16 for 5",
    "sub: for for novak",
    "sub: sam for for novak",
    "sub: oneil for for",
    "sub: oneil for sam for",
    "sub: sam for (away) for novak",
    "sub: oneil for sam for (away)",
    "sub: oneil for for (away)",
  )
  sheets = with_away_bench("16 Sam For")
  start = `HT {goal: Ashby} {red: Muller} {sub: Park for Okafor}`
  expected = printed([start, "60 \{{mark}}"], sheets)
  var spellings: List<Text> = [""]
  for word in mark.words() {
    cases = [Text(word), word.upper_ascii(), word[..1].upper_ascii() + word[1..]]
    spellings = spellings.flat_map(before => cases.map(next => "{before} {next}"))
  }

  for typed in spellings { expect printed([start, "60 \{{typed}}"], sheets) == expected }
}

test "which \"for\" divides a substitution is never guessed" {
  sheets = with_away_bench("16 Sam For, 17 Sam Day = S, 18 For Lee, 19 Al For")
  expect printed([`60 {sub: Sam For for Lee}`], sheets)[0] == "60'  0-0  Sam For for For Lee"
  expect printed([`60 {SUB: AL FOR FOR LEE}`], sheets)[0] == "60'  0-0  Al For for For Lee"

  two_sams = `"Sam" could be Sam For (Park Rovers 16) or Sam Day (Park Rovers 17)`
  entries = [
    `60 {sub: Sam for For Lee}`,
    `60 {sub: Sam FOR FOR Lee}`,
    `60 {sub: S FOR FOR Lee}`,
    `60 {sub: Sam For for Jones}`,
  ]
  expect mistakes_in(entries, sheets) == [
    "8: {two_sams}",
    "9: {two_sams}",
    `10: "S FOR FOR Lee" could be Sam Day for For Lee or Sam For for For Lee`,
    `11: "Jones" isn't on the team sheets`,
  ]
}

test "if no \"for\" leaves two names, the mistake is that of the first in lower case, or the first" {
  expect mistakes_in([`60 {sub: Park FOR Jones for Day}`, `60 {sub: Park FOR Jones For Day}`]) == [
    `7: "Park FOR Jones" isn't on the team sheets`,
    `8: "Jones For Day" isn't on the team sheets`,
  ]
}

test "a player called For may come on for another, if the mark can only mean those two" {
  sheets = """
    home: Town
    starting: 4 Tom Ashby, 18 For Lee
    bench: 16 Sam For, 17 Sam Day = S, 19 Al For
    away: Rovers
    starting: 5 Ed Novak
    """
  entries = [`60 It's {SUB: AL FOR FOR LEE}.`, `70 And {sub: Sam For for Ashby}.`]
  expect report_on(entries, sheets) == """
    Town v Rovers

        60'  0-0  It's Al For for For Lee.
        70'  0-0  And Sam For for Tom Ashby.

    Summary: Town 0-0 Rovers (half-time 0-0)

    Substitutions
        60'  Town    Al For for For Lee
        70'  Town    Sam For for Tom Ashby

    """
  expect mistakes_in([`60 It's {sub: S FOR FOR Lee}.`], sheets)
    == [`6: "S FOR FOR Lee" could be Sam Day for For Lee or Sam For for For Lee`]
}
