// Reads the team sheets at the top of a match file.
import ./mistakes { Problem }
import ./nicknames { Nickname }
import ./parentheses
import ./teams { Name, Player, Side, Teams, have_own_numbers }

pub type Heading = home | away | starting | bench

// Returns none if the line isn't part of a team sheet.
pub fn split_heading(line: Str) -> (Heading, Str)? {
  (word, rest) = line.cut(':')
  (try Heading.from_name(word.trim().lower_ascii()), (try rest).trim())
}

// The team sheets as far as they've been read.
pub type Sheets {
  team_names: Map<Side, Name> = Map(),
  players: List<Player> = [],
  current: Side? = none,  // The team that a list of players belongs to.
}
  claim have_own_numbers(@players)

pub fn Sheets.new() -> Sheets { Sheets {} }

pub fn Sheets.add_line(edit self, heading: Heading, text: Str) {
  match heading {
    :home => @start_team(:home, text)
    :away => @start_team(:away, text)
    :starting => @add_players(text, is_starter: true)
    :bench => @add_players(text, is_starter: false)
  }
}

pub fn Sheets.finish(self) -> Teams {
  claim if succeeds { have_own_numbers(result.players) }

  Teams { home: @team_name(:home), away: @team_name(:away), players: @players }
}

fn Sheets.team_name(self, side: Side) -> Name {
  @team_names.get(side) else fail Problem {
    message: "expected a team sheet that starts with \"{side.name}: TEAM\" before the commentary",
  }
}

fn Sheets.start_team(edit self, side: Side, name: Str) {
  @current = side
  if @team_names.has(side) {
    fail Problem { message: "there's already one {side.name} team" }
  }

  @team_names[side] = Name(name)
  if name.is_empty() { fail Problem { message: "the {side.name} team has no name" } }
}

fn Sheets.add_players(edit self, list: Str, is_starter: Bool) {
  side = @current
    else fail Problem { message: "expected \"home:\" or \"away:\" before the players" }
  for item in list.split(',') {
    if item.is_blank() { continue }
    player = read_player(item.trim(), side, is_starter)

    // This is what lets a reporter name any player, even one with a namesake on the same team.
    if @players.any(other => other.side == side and other.number == player.number) {
      fail Problem { message: "two {side.name} players have the number {player.number}" }
    }

    @players.push(player)
  }
}

fn read_player(item: Str, side: Side, is_starter: Bool) -> Player {
  (listed, after_equals) = parentheses.cut_at_equals(item)

  // The list was split at its commas, so one inside a note leaves the note open.
  if not parentheses.pair_up(item) {
    part = if after_equals is none { "a note" } else { "a nickname or a note" }
    fail Problem {
      message: "the parentheses in \"{item}\" don't pair up, and {part} can't have a comma",
    }
  }

  nickname = after_equals.map(text => read_nickname(text, item))
  (digits, rest) = listed.cut(' ')
  name = Name(without_notes(rest else ""))
  if digits.parse_digits(10) is some(number) and is_one_name(name) {
    return Player { side, number, name: Frozen.of(name), nickname, is_starter }
  }

  fail Problem { message: "expected a shirt number and a name, but found \"{item}\"" }
}

fn read_nickname(text: Str, item: Str) -> Nickname {
  nicknames.read(without_notes(text)) else fail Problem {
    message: "the nickname in \"{item}\" has to be one word that begins with a letter",
  }
}

// A player's notes are in parentheses at the end of their name or their nickname.
fn without_notes(listed: Str) -> Str { parentheses.without_trailing(listed) }

// A number inside a name means that a comma was left out, and two players would be read as one.
fn is_one_name(name: Name) -> Bool {
  not name.words.is_empty() and name.words.all(word => word.key.parse_digits(10) is none)
}
