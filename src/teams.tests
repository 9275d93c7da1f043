import ./helpers { mistakes_in_file, starter }
import ./report

fn derby() -> Teams {
  Teams {
    home: Name("North United"),
    away: Name("South United"),
    players: [
      starter(:home, 9, "Marco Silva"),
      starter(:home, 7, "Nuno"),
      starter(:home, 4, "Sam Reed"),
      starter(:away, 9, "Rui Silva"),
      starter(:away, 8, "Nuno Costa"),
      starter(:away, 5, "Sam Reed"),
    ],
  }
}

fn meaning(typed: Str, teams: Teams = derby()) -> Text {
  teams.describe(teams.resolve(typed)) catch problem { problem.message }
}

test "a fuller name, a team or a number tells two players apart" {
  typed = each("Rui", "Rui Silva", "R. Silva", "Silva (away)", "Silva (South)", "9 (Away)")
  expect meaning(typed) == "Rui Silva (South United 9)"
  expect meaning(each("4", "Reed (home)")) == "Sam Reed (North United 4)"
}

test "a name that fits two players is refused" {
  typed = each("Silva", "9", "Silva (United)")
  expect meaning(typed)
    == "\"{typed}\" could be Marco Silva (North United 9) or Rui Silva (South United 9)"
}

test "an exact match doesn't win over a longer name, or over a namesake" {
  expect meaning("Nuno") == "\"Nuno\" could be Nuno (North United 7) or Nuno Costa (South United 8)"
  expect meaning("Sam Reed")
    == "\"Sam Reed\" could be Sam Reed (North United 4) or Sam Reed (South United 5)"
}

test "an unknown player or team is refused" {
  typed = each("Jones", "10", "Rui (home)", "", "(home)")
  expect meaning(typed) == "\"{typed}\" isn't on the team sheets"
  expect meaning("Rui (City)") == "neither team is called \"City\""
}

test "a word that's one side's and in the other team's name rules nobody out" {
  teams = Teams { ..derby(), away: Name("Home Farm") }
  expect teams.resolve("Silva (Home)") fails Problem {
    message: `"Silva (Home)" could be Marco Silva (North United 9) or Rui Silva (Home Farm 9)`,
  }

  expect teams.resolve(each("Silva (North)", "Marco (home)")) == starter(:home, 9, "Marco Silva")
  expect teams.resolve(each("Silva (away)", "Silva (Home Farm)")) == starter(:away, 9, "Rui Silva")
}

test "an invisible character never settles which of two players is meant" {
  teams = Teams { ..derby(), away: Name("Home Farm") }
  typed = each("Silva", "Sam Reed", "9", "Silva (Home)", "9 (home)")
  at = each(0..=typed.size)
  expect teams.resolve("{typed[..at]}\u{200b}{typed[at..]}") fails Problem { .. }
}

test "an initial that two players share is refused, however it's typed and they're listed" {
  form = each("_ Silva", "Silva _", "Jo _ Silva", "_ _ Silva")
  first = starter(:home, 9, form.replace("_", each("Marco", "M.", "M")))
  second = starter(:away, 9, form.replace("_", each("Manu", "M.", "M")))
  other = starter(:away, 9, form.replace("_", each("Rui", "R.", "R")))
  for initial in ["M.", "M", "m"] {
    typed = form.replace("_", initial)
    expect Teams { ..derby(), players: [first, second] }.resolve(typed) fails Problem { .. }
    expect Teams { ..derby(), players: [first, other] }.resolve(typed) == first
  }
}

// Each team has a Silva who wears 9.
fn between(home: Str, away: Str) -> Teams {
  Teams { ..derby(), home: Name(home), away: Name(away) }
}

test "a letter or a number from a team's name doesn't name the team" {
  (home, label, team) = each(
    ("Town A.F.C.", "Silva", "c"),
    ("Town A.F.C.", "9", "A"),
    ("1. FC Köln", "Silva", "1"),
    ("Hannover 96", "Silva", "96"),
  )
  expect meaning("{label} ({team})", between(home, "Rovers")) == "neither team is called \"{team}\""
}

test "a team's whole name names it, even with parentheses or of one letter" {
  input = """
    home: Town (W)
    starting: 9 Mia Silva = Flash
    bench: 12 Jo Park
    away: B
    starting: 9 Eva Silva
    10 \{goal: Silva (Town (W))} scores. \{score}.
    20 \{goal: 9 (B)} replies. \{score}.
    30 \{yellow: Flash (town (w))} is booked.
    40 \{goal: Silva (Town)} again. \{score}.
    60 It's \{sub: 12 (Town (W)) for 9 (Town (W))}.
    """
  expect report.write(input) == """
    Town (W) v B

        10'  1-0  Mia Silva scores. 1-0.
        20'  1-1  Eva Silva replies. 1-1.
        30'  1-1  Mia Silva is booked.
        40'  2-1  Mia Silva again. 2-1.
        60'  2-1  It's Jo Park for Mia Silva.

    Summary: Town (W) 2-1 B (half-time 2-1)

    Goals
        10'  Town (W)  Mia Silva
        20'  B         Eva Silva
        40'  Town (W)  Mia Silva

    Cards
        30'  Town (W)  Mia Silva (yellow)

    Substitutions
        60'  Town (W)  Jo Park for Mia Silva

    """
}

// The words that team names are made of below. No two have the same letters.
table TeamWord | listed: Str | retyped: Str       | has_two_letters: Bool {
  plain        | "Town"      | "TOWN"             | true
  accented     | "Köln"      | "koln"             | true
  short        | "FC"        | "fc"               | true
  state        | "(MG)"      | "(mg)"             | true
  korean       | "서울"      | "서울"             | true
  dotted       | "A.F.C."    | "a.f.c."           | false
  letter       | "É"         | "e\u{301}"         | false
  ligature     | "Æ"         | "æ"                | false
  syllable     | "가"        | "\u{1100}\u{1161}" | false
  women        | "(W)"       | "(w)"              | false
  nested       | "(B (2))"   | "(b (2))"          | false
  ordinal      | "1."        | "1."               | false
  year         | "96"        | "96"               | false
  age          | "U21"       | "u21"              | false
}

test "a team is named by its whole name, or by a part with a word of two letters, and no other" {
  for first in TeamWord.all {
    for rest in TeamWord.all.filter(word => word != first).map(word => List.filled(1, word))
        + [[]] {
      name = List.filled(1, first) + rest
      teams = between(name.map(word => word.listed).join(" "), "Rovers")
      for part in [name] + name.map(word => List.filled(1, word)) {
        team = part.map(word => word.retyped).join(" ")
        expected = if part == name or part.any(word => word.has_two_letters) {
          "Marco Silva ({teams.home.text} 9)"
        } else {
          "neither team is called \"{team}\""
        }

        for label in ["Silva", "9"] { expect meaning("{label} ({team})", teams) == expected }
      }
    }
  }
}

test "a lone letter or a number in parentheses never picks between two players, wherever it is" {
  teams = Teams {
    ..between(TeamWord.all.map(word => word.listed).join(" "), "Rovers"),
    players: [
      starter(:home, 9, "Marco Silva"),
      starter(:home, 1, "Carlos Silva Costa"),
      starter(:away, 9, "Rui Silva"),
    ],
  }

  form = each(
    "Silva _",
    "9 _",
    "Silva _ (Town)",
    "Silva (Town) _",
    "Silva _ _",
    "_ Silva",
    "(_) Silva",
    "Silva _.",
    "Silva _\u{200b}",
  )
  for lone in ["c", "C.", "c's", "A", "m", "W", "É", "Æ", "가", "1", "2", "96"] {
    expect teams.resolve(form.replace("_", "({lone})")) fails Problem { .. }
  }
}

test "a team's whole name rules nobody out if it fits the other team too" {
  expect meaning("9 (Town)", between("Town", "Town (W)"))
    == `"9 (Town)" could be Marco Silva (Town 9) or Rui Silva (Town (W) 9)`
  expect meaning("9 (Town (W))", between("Town", "Town (W)")) == "Rui Silva (Town (W) 9)"
  expect meaning("9 (B)", between("Town B", "B")) == "Rui Silva (B 9)"
}

test "a team of one letter isn't taken for an initial" {
  expect meaning("(M) Silva", between("Town", "M"))
    == `a team has to come last, but "(M) Silva" has one inside it`
}

test "a name with parentheses in its middle can be typed as it's listed" {
  name = each("Jo (Benny) Silva", "Jo (B) Silva", "(c) Al Frost")
  teams = Teams { ..derby(), players: derby().players + [starter(:home, 1, name)] }
  expect meaning("{name}{each("", " (North)")}", teams) == "{name} (North United 1)"
}

test "parentheses may be in notes, inside a name, and unopened in a team's name" {
  file = """
    home: Town
    starting: 4 Tom Ashby (fee = 5) = Tank (on loan from City (W)), 7 Jo (B) Silva
    away: Rovers W)
    starting: 9 Rui Silva
    10 \{goal: Jo (B) Silva} scores.
    20 \{goal: Jo (B) Silva (Town)} again.
    30 \{goal: Silva (Rovers W))} replies.
    40 \{yellow: Tank} is booked.
    """
  expect report.write(file) == """
    Town v Rovers W)

        10'  1-0  Jo (B) Silva scores.
        20'  2-0  Jo (B) Silva again.
        30'  2-1  Rui Silva replies.
        40'  2-1  Tom Ashby is booked.

    Summary: Town 2-1 Rovers W)

    Goals
        10'  Town       Jo (B) Silva
        20'  Town       Jo (B) Silva
        30'  Rovers W)  Rui Silva

    Cards
        40'  Town       Tom Ashby (yellow)

    """
}

test "a captain's note in a mark isn't the initial of a teammate" {
  file = """
    home: Town
    starting: 9 Marco Silva (c), 3 Carlos Silva Costa
    away: Rovers
    starting: 9 Rui Silva
    10 \{goal: Silva (c) (Town)} scores.
    """
  expect mistakes_in_file(file) == [`5: neither team is called "c"`]
}
