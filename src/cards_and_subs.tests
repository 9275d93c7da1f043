// Corrections to cards and substitutions, from the match file to all that's printed.
import ./helpers { mistakes_in, printed, summary_of }
import ./report

const sheets = """
  home: Town
  starting: 4 Tom Ashby, 7 Ben Okafor
  bench: 12 Jin Park, 14 Leo Brandt
  away: Rovers
  starting: 5 Ed Novak, 9 Rui Silva
  """

fn account_of(entries: [Str]) -> Text { report.write("{sheets}\n{entries.join("\n")}\n") }

test "a canceled card books nobody, and sends nobody off" {
  expect account_of([
    `10 {yellow: Novak} is booked.`,
    `20 {yellow: Novak} is booked too.`,
    `25 {goal: Novak} scores: {score}.`,
    `30 {red: Okafor} is off.`,
    `32 {cancel card 30} is overturned.`,
    `35 Okafor shoots.`,
    `HT {cancel card 10} was only a warning.`,
  ]) == """
    Town v Rovers

        10'  0-0  Ed Novak is booked.
                  * Ed Novak's yellow card was canceled at HT.
        20'  0-0  Ed Novak is booked too.
        25'  0-1  Ed Novak scores: 0-1.
        30'  0-1  Ben Okafor is off.
                  * Ben Okafor's red card was canceled at 32'.
        32'  0-1  Ben Okafor's red card is overturned.
        35'  0-1  Okafor shoots.
         HT  0-1  Ed Novak's yellow card was only a warning.

    Summary: Town 0-1 Rovers (half-time 0-1)

    Goals
        25'  Rovers  Ed Novak

    Cards
        20'  Rovers  Ed Novak (yellow)

    Canceled cards
        10'  Rovers  Ed Novak (yellow)
        30'  Town    Ben Okafor (red)

    """
}

test "a canceled substitution moves nobody, even on its own line" {
  expect printed([
    `61 {sub: Park for Ashby}, and Park runs on. {goal: Park}!`,
    `62 Park finds Ashby.`,
    `63 Park waits, as {cancel sub 61} is off.`,
  ])
    == [
      "61'  1-0  Jin Park for Tom Ashby, and Park runs on. Jin Park!",
      "* Jin Park for Tom Ashby was canceled at 63'.",
      "! Jin Park (Town 12) was on the bench.",
      "62'  1-0  Park finds Ashby.",
      "! Jin Park (Town 12) was on the bench.",
      "63'  1-0  Park waits, as Jin Park for Tom Ashby is off.",
    ]
}

test "a canceled card's own line is still checked for flags" {
  expect printed([`10 {red: Park}`, `11 {cancel card 10}`, `12 {sub: Park for Ashby}`]) == [
    "10'  0-0  Jin Park",
    "* Jin Park's red card was canceled at 11'.",
    "! Jin Park (Town 12) was on the bench.",
    "11'  0-0  Jin Park's red card",
    "12'  0-0  Jin Park for Tom Ashby",
  ]
}

test "canceling either yellow leaves the red that was marked with the second" {
  (which, canceled, kept) = each(("10", "10", "50"), ("50#1", "50", "10"))
  expect summary_of([
    `10 {yellow: Ashby}`,
    `50 {yellow: Ashby}, so {red: Ashby}`,
    "52 \{cancel card {which}}",
    `55 Ashby tackles.`,
  ]) == """
    Summary: Town 0-0 Park Rovers (half-time 0-0)

    Cards
        {kept}'  Town         Tom Ashby (yellow)
        50'  Town         Tom Ashby (red)

    Canceled cards
        {canceled}'  Town         Tom Ashby (yellow)

    Flagged lines: 55'

    """
}

test "a cancellation names only an event of its own kind, and only once" {
  expect mistakes_in([
    `10 {yellow: Novak}`,
    `11 {cancel 10} {cancel sub 10} {cancel card 10#2}`,
    `12 {cancel card 10} {cancel card 10#1}`,
    `20 {sub: Park for Ashby} {cancel card 20} {cancel sub 20} {cancel sub 20}`,
  ])
    == [
      "8: no goal at 10' has been reported so far",
      "8: no substitution at 10' has been reported so far",
      "8: no card at 10'#2 has been reported so far",
      "9: the card at 10' was already canceled at 12'",
      "10: no card at 20' has been reported so far",
      "10: the substitution at 20' was already canceled at 20'",
    ]
}

test "a cancellation that can't be read is a mistake" {
  expect mistakes_in([
    `9 {cancel card 10}`,
    `20 {cancel sub 10#0}`,
    `20 {cancel red 10}`,
    `20 {cancel card 10: Novak}`,
  ])
    == [
      "7: an entry at 9' can't correct 10', which is later",
      `8: expected a substitution such as 12 or 12#2, but found "10#0"`,
      `9: {cancel red 10} isn't a mark`,
      `10: {cancel card 10: Novak} isn't a mark`,
    ]
}
