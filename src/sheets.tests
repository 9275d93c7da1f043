import ./mistakes { Mistake }
import ./report

fn mistakes_in(file: Str) -> List<Mistake> {
  _ = report.write(file) catch refusal { return refusal.mistakes }
  []
}

test "a player's notes aren't printed or flagged, but a team's name keeps its parentheses" {
  file = """
    home: Town (W)
    starting: 1 Ann Frost (GK) (vc), 4 Tess Ashby(c)
    bench: 13 Jo Hart (GK)
    away: Rovers
    starting: 5 Eva Novak (on loan)
    10 \{goal: Ashby} heads in. The GK is beaten.
    20 \{yellow: 1} is booked.
    30 Hart saves from Novak.

    """
  expect report.write(file) == """
    Town (W) v Rovers

        10'  1-0  Tess Ashby heads in. The GK is beaten.
        20'  1-0  Ann Frost is booked.
        30'  1-0  Hart saves from Novak.
                  ! Jo Hart (Town (W) 13) was on the bench.

    Summary: Town (W) 1-0 Rovers

    Goals
        10'  Town (W)  Tess Ashby

    Cards
        20'  Town (W)  Ann Frost (yellow)

    Flagged lines: 30'

    """
}

test "a marked name doesn't fit a note" {
  file = """
    home: Town
    starting: 1 Alan Frost (GK), 4 Tom Ashby
    away: Rovers
    starting: 5 Ed Novak
    20 \{yellow: GK} is booked.

    """
  expect mistakes_in(file) == [Mistake { line_number: 5, message: `"GK" isn't on the team sheets` }]
}

test "a player with a number and notes but no name is a mistake" {
  player = each("1 (GK)", "1(GK)", "1 (GK) (c)", "1 (Alan (GK))")
  file = """
    home: Town
    starting: {player}, 4 Tom Ashby
    away: Rovers
    starting: 5 Ed Novak
    10 \{goal: Ashby} heads in.

    """
  message = "expected a shirt number and a name, but found \"{player}\""
  expect mistakes_in(file) == [Mistake { line_number: 2, message }]
}
