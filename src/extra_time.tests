// Runs matches that go to extra time through the whole report.
import ./helpers { early_full_time, late_half_time, mistakes_in, plain_sheets, printed, report_on }

test "each break in extra time has the score at that point" {
  entries = [
    `10 {goal: Okafor} heads in.`,
    `HT It's {score}.`,
    `80 {goal: Novak} levels.`,
    `ET It's {score}, and we go to extra time.`,
    `100 {goal: Okafor} again.`,
    `ETHT They change ends at {score}.`,
    `118 {own goal: Silva} slices it in.`,
    `FT It ends {score}.`,
  ]
  expect report_on(entries, plain_sheets) == """
    Town v Rovers

        10'  1-0  Ben Okafor heads in.
         HT  1-0  It's 1-0.
        80'  1-1  Ed Novak levels.
         ET  1-1  It's 1-1, and we go to extra time.
       100'  2-1  Ben Okafor again.
       ETHT  2-1  They change ends at 2-1.
       118'  3-1  Rui Silva slices it in.
         FT  3-1  It ends 3-1.

    Summary: Town 3-1 Rovers (half-time 1-0)

    Goals
        10'  Town    Ben Okafor
        80'  Rovers  Ed Novak
       100'  Town    Ben Okafor
       118'  Town    Rui Silva (own goal)

    """
}

test "the breaks in extra time may be typed late, in lower case and in a correction" {
  entries = [
    `91 Ashby kicks off.`,
    `et {sub: Park for Ashby} at {score}.`,
    `106 {goal: Park} scores: {score}.`,
    `etht It's {score}.`,
    `FT It ends {score}. We missed {add ETHT yellow: Novak}.`,
    `105+12 {goal: Silva} scores.`,
    `90+11 Ashby limps.`,
  ]
  expect report_on(entries, plain_sheets) == """
    Town v Rovers

     90+11'  0-0  Ashby limps.
         ET  0-0  Jin Park for Tom Ashby at 0-0.
        91'  0-0  Ashby kicks off.
                  ! Tom Ashby (Town 4) had been substituted at ET.
    105+12'  0-1  Rui Silva scores.
       ETHT  0-1  It's 0-1.
       ETHT  0-1  Yellow card: Ed Novak.
                  * Added at FT.
       106'  1-1  Jin Park scores: 1-1.
         FT  1-1  It ends 1-1. We missed Ed Novak.

    Summary: Town 1-1 Rovers (half-time 0-0)

    Goals
    105+12'  Rovers  Rui Silva
       106'  Town    Jin Park

    Cards
       ETHT  Rovers  Ed Novak (yellow)

    Substitutions
         ET  Town    Jin Park for Tom Ashby

    Flagged lines: 91'

    """
}

test "a goal at a break in extra time can be corrected, but not from before the break" {
  (time, earlier) = each(("ET", "90+9'"), ("ETHT", "105+9'"))
  expect printed(["{time} \{goal: Ashby} \{goal: Novak}", "110 \{cancel {time}#2}"]) == [
    "{time}  1-0  Tom Ashby Ed Novak",
    "* Ed Novak's goal was canceled at 110'.",
    "110'  1-0  Ed Novak's goal",
  ]
  expect mistakes_in(["{time} \{goal: Ashby}", "{earlier} \{cancel {time}}"])
    == ["8: an entry at {earlier} can't correct {time}, which is later"]
}

test "with a goal at every time, each break counts those up to and including it, and no others" {
  var times = List<Text>()
  periods = [(0, 45, "HT"), (46, 90, "ET"), (91, 105, "ETHT"), (106, 120, "FT")]
  for (first, last, ending) in periods {
    for minute in first..=last { times.push("{minute}'") }
    for added in [1, 2, 16, 46, Int.max_value()] { times.push("{last}+{added}'") }
    times.push(ending)
  }

  var expected = List<Text>()
  for at, time in times { expected.push("{time}  {at + 1}-0  Ben Okafor, {at + 1}-0") }

  var typed: List<Text> = ["HT"]
  typed += times.filter(time => time is not "HT" | "FT").reversed()
  typed.push("FT")
  entries = typed.map(time => Text("{time} \{goal: Okafor}, \{score}"))
  expect printed(entries.map(text => text[..])) == expected
}

test "FT for the break before extra time is a mistake" {
  entries = [
    `10 {goal: Okafor} heads in.`,
    `80 {goal: Novak} levels.`,
    `FT It's {score}, and we go to extra time.`,
    `100 {goal: Okafor} again.`,
    `FT It ends {score}.`,
  ]
  expect mistakes_in(entries, plain_sheets) == ["8: {early_full_time}"]
}

test "HT for half-time in extra time is a mistake" {
  entries = [`HT It's {score}.`, `100 {goal: Okafor} heads in.`, `HT They change ends at {score}.`]
  expect mistakes_in(entries, plain_sheets) == ["8: {late_half_time}"]
}

test "a time inside a mark doesn't put its entry in extra time" {
  entries = [
    `10 {goal: Okafor} heads in.`,
    `FT It ends {score}, after a goal by {add 93 goal: Novak}.`,
    `HT It's {score}.`,
  ]
  expect report_on(entries, plain_sheets) == """
    Town v Rovers

        10'  1-0  Ben Okafor heads in.
         HT  1-0  It's 1-0.
        93'  1-1  Goal: Ed Novak.
                  * Added at FT.
         FT  1-1  It ends 1-1, after a goal by Ed Novak.

    Summary: Town 1-1 Rovers (half-time 1-0)

    Goals
        10'  Town    Ben Okafor
        93'  Rovers  Ed Novak

    """
}
