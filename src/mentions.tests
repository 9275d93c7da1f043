import ./helpers { starter }
import ./teams { Side }

fn squad() -> Teams {
  full_names: List<Text> = [
    "Marco Silva", "Rui Silva", "Jean-Paul Roux", "Paul Long", "Jin Park", "김 민수", "राम", "रमा",
  ]
  Teams {
    home: Name("Long Eaton"),
    away: Name("Park Rovers"),
    players: List.filled_by(full_names.size, at => starter(:home, at, full_names[at])),
  }
}

// The squad, and last of all one more player, who is the away team's number 1.
fn squad_with(full_name: Str, nickname: Str = "") -> Teams {
  Teams { ..squad(), players: squad().players + [starter(:away, 1, full_name, nickname)] }
}

// Who each name in the sentence could be.
fn named_in(prose: Str, teams: Teams = squad()) -> Text {
  find(prose, teams)
    .map(mention => mention.players.map(player => player.name.text).join(" or "))
    .join("; ")
}

table Sample  | prose: Str            | named: Str {
  surname     | "Roux"                | "Jean-Paul Roux"
  shared_name | "Silva"               | "Marco Silva or Rui Silva"
  full_name   | "Rui Silva's cross"   | "Rui Silva"
  hyphen      | "Jean-Paul"           | "Jean-Paul Roux"
  initial     | "M. Silva"            | "Marco Silva"
  no_space    | "R.Silva"             | "Rui Silva"
  half_name   | "J.-Paul"             | "Jean-Paul Roux"
  comma       | "Marco, Silva"        | "Marco Silva; Marco Silva or Rui Silva"
  neighbors   | "a Park-Roux one-two" | "Jin Park; Jean-Paul Roux"
  contraction | "Long'll run"         | "Paul Long"
  no_case     | "민수"                | "김 민수"
  vowel_sign  | "रमा"                 | "रमा"
  no_vowel    | "रम"                  | ""
  lower_case  | "a long ball"         | ""
  home_team   | "Long Eaton"          | ""
  away_team   | "Park Rovers' fans"   | ""
}

test "finds the players that a name fits" {
  sample = each(Sample.all)
  expect named_in(sample.prose) == sample.named
}

test "a name is found whatever else is in the sentence" (samples: List<Sample>) {
  named = samples.filter(sample => not sample.named.is_empty()).map(sample => sample.named)
  for gap in [", ", ". ", " and ", "—", " (", "/"] {
    expect named_in(samples.map(sample => sample.prose).join(gap)) == named.join("; ")
  }
}

test "sentences that look the same name the same players" {
  sample = each(Sample.all)
  for invisible in ["\u{ad}", "\u{200e}", "\u{fe0f}"] {
    padded = sample.prose.char_list().map(c => "{invisible}{c}").join("") + invisible
    for apostrophe in ["'", "‘", "´", "ʼ"] {
      expect named_in(padded.replace("'", apostrophe)) == sample.named
    }
  }
}

test "two words that aren't written as one name each name whom they would alone" {
  teams = squad()
  listed = teams.players.map(player => player.name.text) + [teams.home.text, teams.away.text]
  all_words = listed.join(" ").replace("-", " ")
  for word in all_words.words() {
    starts: List<Text> = [
      "{word}'s ",
      "{word}'S ",
      "{word}' ",
      "{word}'ll ",
      "{word}-",
      "{word}, ",
      "{word} & ",
      "{word.lower_ascii()} ",
      "{word.lower_ascii()}-",
    ]
    for start in starts {
      for next in all_words.words() {
        prose = start + next
        if listed.any(name => name.contains(prose)) { continue }
        expect (prose, find(prose, teams)) == (prose, find(start, teams) + find(next, teams))
      }
    }
  }
}

test "a possessive or a particle is part of a name that's listed with it" {
  teams = Teams { ..squad(), home: Name("Queen's Park"), away: Name("Unión de Silva") }
  expect find(each("Queen's Park", "QUEEN’S PARK'S", "de Silva"), teams).is_empty()
}

test "a name that's listed all in lower case has no particles" {
  teams = Teams { ..squad(), away: Name("long park") }
  expect find("a long Park throw", teams).map(mention => mention.text) == ["Park"]
}

test "a player's or a team's name is read whole when it's typed as it's listed" {
  links: List<Text> = [" ", "-", "\u{2011}", ". ", " & ", "/", "'s ", " \"", " de ", " J. "]
  endings = links.map(link => "{link}Park") + ["-park", "\u{2010}park", "\u{2011}park"]
  for link in links {
    for ending in endings {
      name = Name("Silva{link}Roux{ending}")
      prose = "It's {name.text}'s ball."
      expect (prose, find(prose, Teams { ..squad(), home: name })) == (prose, [])

      teams = squad_with(name.text)
      expect (prose, find(prose, teams).flat_map(mention => mention.players))
        == (prose, [starter(:away, 1, name.text)])
    }
  }
}

test "shortening a listed name to an initial doesn't change where a letter names the player" {
  listing = each("_ Silva", "Silva _", "Jo _ Silva")
  for letter in "AIOÉЯ".chars {
    for sentence in ["_ ball", "_'d say", "_ Silva shot", "_. Silva", "Silva _ think", "Plan _."] {
      prose = sentence.replace("_", "{letter}")
      expect fits_with(listing.replace("_", "{letter}."), prose)
        == fits_with(listing.replace("_", "{letter}na"), prose)
    }
  }
}

// Each name in the sentence and how many players it fits, once this player has joined the squad.
fn fits_with(full_name: Str, prose: Str) -> List<(Text, Int)> {
  find(prose, squad_with(full_name)).map(mention => (mention.text, mention.players.size))
}

test "no English contraction, or pair of them, changes whom a name fits" {
  endings: List<Text> = ["", "'s", "'d", "'ll", "'ve", "'re", "'m", "’VE", "’S"]
  sample = each(Sample.all)
  for first in endings {
    for second in endings {
      prose = "{sample.prose}{first}{second}"
      expect (prose, named_in(prose)) == (prose, Text(sample.named))
    }
  }
}

fn texts_and_numbers(prose: Str, teams: Teams) -> List<(Text, List<(Side, Int)>)> {
  find(prose, teams)
    .map(mention => (mention.text, mention.players.map(player => (player.side, player.number))))
}

test "a nickname is found wherever it would be as a first name" {
  nickname = each("Zé", "Sa'd", "CR7", "탱크", "Rui", "Eaton", "Long")
  name = each("Al Silva", "Luuk de Jong", "Kim Min-jae", "Jae O")
  nicknamed = squad_with(name, nickname)
  renamed = squad_with("{nickname} {name}")
  for typed in [
    Text(nickname),
    unicode.upper(nickname),
    unicode.lower(nickname),
    "Long {nickname}",
  ] {
    for gap in [" ", "'s ", "'ll ", "'d've ", "'t ", ", ", ". ", "-", " and "] {
      for next in [
        "",
        "runs",
        name,
        "Silva",
        "silva",
        "A. Silva",
        "Rui Silva",
        "de Jong",
        "O.",
        "Eaton",
      ] {
        prose = "{typed}{gap}{next}"
        expect (prose, texts_and_numbers(prose, nicknamed))
          == (prose, texts_and_numbers(prose, renamed))
      }
    }
  }
}

test "an unmarked initial doesn't stand for a nickname" {
  expect named_in("Z. Silva", squad_with("Al Silva", "Zé"))
    == "Marco Silva or Rui Silva or Al Silva"
  expect named_in("Plan Z.", squad_with("Al Silva", "Zé")) == ""
}

test "a nickname of one letter is found, even at the end of a sentence" {
  prose = each("Z shoots.", "Z Silva shoots.", "Over to Z.")
  expect named_in(prose, squad_with("Al Silva", "Z")) == "Al Silva"
}

test "a letter and a period are a whole name in either case, unless they start a longer one" {
  teams = squad_with("Jae O", "Ace")
  typed = each("O", "o", "Ace O", "Ace o")
  expect texts_and_numbers("Over to {typed}.", teams) == [(typed, [(:away, 1)])]
  expect named_in("Over to O. Rovers wait.", Teams { ..teams, away: Name("Oak Rovers") }) == ""
  expect named_in("Over to O.", Teams { ..teams, away: Name("O") }) == "Jae O"
}

const scripts_that_capitalize_names: List<unicode.Script> = [
  :latin,
  :greek,
  :cyrillic,
  :armenian,
  :coptic,
  :glagolitic,
  :cherokee,
  :deseret,
  :osage,
  :adlam,
  :vithkuqi,
  :old_hungarian,
  :garay,
  :warang_citi,
  :medefaidrin,
  :beria_erfe,
]

test "a listed word is a name unless it's in lower case, in a script that capitalizes names" {
  for code in 0..=0x10ffff {
    c = Char.of(u32(code)) else continue
    script = unicode.script(c)

    // The common script's letters are signs, such as those of mathematics.
    if not unicode.is_letter(c) or unicode.is_default_ignorable(c) or script == :common { continue }
    is_name = not (scripts_that_capitalize_names.has(script) and unicode.is_lower(c))
    word = "{c}{c}"
    players: List<Player> = [starter(:home, 1, word), starter(:home, 1, "Al", nickname: word)]
    teams = Teams { home: Name("Town"), away: Name("Rovers"), players }
    found = find("{word} shoots.", teams).flat_map(mention => mention.players)
    expect "{word} fits {found.size}" == "{word} fits {if is_name { 2 } else { 0 }}"
  }
}

test "a sentence in Georgian names whom it would in Korean or Arabic" {
  (first, last, nickname) =
    each(("민수", "남궁", "탱크"), ("محمد", "صلاح", "مو"), ("გიორგი", "ბერიძე", "გიო"))
  name = "{first} {last}"
  teams = Teams { ..squad_with(name, nickname), home: Name("{last} {first}") }
  for typed in [name, unicode.upper(name), "{nickname} {last}", "{first.char_list()[0]}. {last}"] {
    expect texts_and_numbers("It's {typed}'s ball.", teams) == [(typed, [(:away, 1)])]
  }

  expect named_in(teams.home.text, teams) == ""
}
