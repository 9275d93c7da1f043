// The two team sheets, and which player a name means.
import ./labels { Label }
import ./mistakes { Problem }
import ./names { Word }
import ./nicknames { Nickname }
import ./parentheses

pub table Side | opponent: Side {
  home         | :away
  away         | :home
}

pub data Name { text: Text, words: List<Word> }

pub fn Name.new(text: Str) -> Name { Name { text, words: names.words(text) } }

pub data Player {
  side: Side,
  number: Int,
  name: Frozen<Name>,  // This is shared, since every event holds a copy of its players.
  nickname: Nickname? = none,
  is_starter: Bool,
}

pub data Teams { home: Name, away: Name, players: List<Player> }

pub fn Teams.name_of(self, side: Side) -> read Name {
  match side {
    :home => @home
    :away => @away
  }
}

// Tells a player from a namesake, as in "Marco Silva (Harbour Town 9)".
pub fn Teams.describe(self, player: Player) -> Text {
  "{player.name.text} ({@name_of(player.side).text} {player.number})"
}

// How a mark refers to a player, and the sides that the player may be on.
data PlayerReference { label: Label, sides: List<Side> }

spec fn PlayerReference.could_mean(self, player: Player) -> Bool {
  @sides.has(player.side)
    and (@label == :number(player.number)
      or (@label is :name(marked, _) and names.could_mean(marked, player.name.words))
      or (@label is :name(_, typed)
        and player.nickname is some(nickname)
        and nickname.could_mean(typed, player.name.words)))
}

fn PlayerReference.fits(self, player: Player) -> Bool {
  claim result == @could_mean(player)

  @sides.has(player.side) and match @label {
    :number(number) => number == player.number
    :name(marked, typed) => {
      names.fits(marked, player.name.words)
        or (player.nickname is some(nickname) and nickname.fits_mark(typed, player.name.words))
    }
  }
}

// `typed` is a name, a nickname or a shirt number, and may end with a team, as in "Silva (Rovers)".
pub fn Teams.resolve(self, typed: Str) -> Player {
  claim if @read_player_reference(typed) returns reference {
    succeeds == (@players.count(player => reference.could_mean(player)) == 1)
      and if succeeds { @players.has(result) and reference.could_mean(result) }
  } else {
    fails
  }

  // With no team after it, a name or a number that's accepted fits nobody else on either team.
  claim if succeeds and not typed.ends_with(")") {
    every other in @players {
      other == result or match typed.parse_digits(10) {
        some(number) => other.number != number
        none => not names.could_mean(names.as_marked(names.words(typed)), other.name.words)
      }
    }
  }

  // Nor is a single word that's accepted anybody else's nickname.
  claim if succeeds and not typed.ends_with(")") and typed.parse_digits(10) is none {
    every other in @players {
      if names.words(typed) is [word] and other.nickname is some(nickname) {
        other == result or not nickname.matches(word)
      }
    }
  }

  reference = @read_player_reference(typed)
  the_only_fit(reference, @players) else {
    fitting = @players.filter(player => reference.fits(player)).map(player => @describe(player))
    fail Problem {
      message: if fitting.is_empty() {
        "\"{typed}\" isn't on the team sheets"
      } else {
        "\"{typed}\" could be {fitting.join(" or ")}"
      },
    }
  }
}

pub fn Teams.fits_anyone(self, typed: Str) -> Bool {
  reference = @read_player_reference(typed) catch Problem(_) { return false }
  @players.any(player => reference.fits(player))
}

// No marked name fits with more words than a nickname, a player's name and a team's have together.
pub fn Teams.max_marked_words(self) -> Int {
  longest_name = @players.map(player => player.name.words.size).max() else 0
  1 + longest_name + max(@home.words.size, @away.words.size)
}

pub spec fn have_own_numbers(players: [Player]) -> Bool {
  every player in players {
    players.count(other => other.side == player.side and other.number == player.number) == 1
  }
}

// Whatever is accepted, a nickname included, can be swapped for its player's number and team.
pub proof fn number_and_team_mean_the_same(teams: Teams, typed: Str, numbered: Str) {
  require have_own_numbers(teams.players)
  claim if teams.resolve(typed) returns player
      and teams.read_player_reference(numbered) returns reference
      and reference.label == :number(player.number)
      and reference.sides == [player.side] {
    teams.resolve(numbered) returns same and same == player
  }
}

fn the_only_fit(reference: PlayerReference, players: [Player]) -> Player? {
  claim (result is not none) == (players.count(player => reference.fits(player)) == 1)
  claim if result is some(chosen) { players.has(chosen) and reference.fits(chosen) }

  // Nobody is chosen while somebody else could have been meant.
  claim if result is some(chosen) {
    every other in players { other == chosen or not reference.fits(other) }
  }

  [only] = players.filter(player => reference.fits(player)) else return none
  only
}

fn Teams.read_player_reference(self, typed: Str) -> PlayerReference {
  (label, team) = parentheses.cut_last(typed)
  sides: List<Side> = if team is some(text) { @read_team(text) } else { [:home, :away] }
  reference = PlayerReference { label: labels.read(label), sides }
  if label.has('(') and @depends_on_lone_letters(label, reference) {
    fail @lone_letter_problem(label)
  }

  reference
}

// A name may be listed with parentheses in its middle, so a label may have them too. But the c of
// "Silva (c) (Town)" mustn't be the initial that picks Silva Costa over the captain.
fn Teams.depends_on_lone_letters(self, label: Str, reference: PlayerReference) -> Bool {
  chosen = the_only_fit(reference, @players) else return false
  without_letters = PlayerReference { ..reference, label: labels.read_without_lone_letters(label) }
  the_only_fit(without_letters, @players) != chosen
}

// The reporter may have meant the letters as a team.
fn Teams.lone_letter_problem(self, label: Str) -> Problem {
  match labels.lone_letters(label).first_where(letter => @sides_called(letter).is_empty()) {
    some(letter) => unknown_team(letter)
    none => Problem { message: "a team has to come last, but \"{label}\" has one inside it" }
  }
}

fn Teams.read_team(self, typed: Str) -> List<Side> {
  team = names.as_it_looks(typed).trim()
  sides = @sides_called(team)
  if sides.is_empty() { fail unknown_team(team) }
  sides
}

fn unknown_team(team: Str) -> Problem { Problem { message: "neither team is called \"{team}\"" } }

// A word such as "United" may fit both teams, and then rules nobody out. So does "home", if the
// visitors are Home Farm.
fn Teams.sides_called(self, team: Str) -> List<Side> {
  claim every side: Side {
    name = if side == :home { @home } else { @away }
    result.has(side)
      == (team.equals_no_case_ascii(side.name)
        or names.is_whole_name(team, name.text)
        or (names.has_long_word(team) and names.could_mean(names.words(team), name.words)))
  }

  words = names.words(team)
  Side.all.filter(side => {
    team.equals_no_case_ascii(side.name)
      or (names.fits(words, @name_of(side).words) and names.has_long_word(team))
      or names.is_whole_name(team, @name_of(side).text)
  })
}
