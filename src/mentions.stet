// Finds the players' names and nicknames that stand in a sentence without a mark.
import unicode
import ./names { Token, Word }
import ./teams { Name, Player, Teams }

// 't isn't among these, since "Can't" and "Won't" aren't about players called Can and Won.
const contractions: List<Text> = ["'s", "'d", "'ll", "'ve", "'re", "'m"]

// A word is read again for each one that's dropped, so without a limit a long word would be slow.
const max_contractions = 2

// A name as it was typed, and every player that it fits.
pub data Mention { text: Text, players: List<Player> }

pub fn find(prose: Str, teams: Teams) -> List<Mention> {
  var tokens = names.tokens(prose)
  for edit token in tokens { drop_contractions(edit token, teams) }

  var mentions = List<Mention>(), at = 0
  while at < tokens.size {
    Found { length, players } = longest_name(tokens[at..], teams)
    if not players.is_empty() {
      mentions.push(Mention { text: text_of(tokens[at..at + length]), players })
    }

    at += max(length, 1)
  }

  mentions
}

// How many tokens a name takes up, which is 0 if there's none. A team's name has no players.
data Found { length: Int, players: List<Player> = [] }

// The longest name wins, so "Rui Silva" isn't also a mention of another Silva, and "Park Rovers"
// isn't one of a player called Park. A player wins a tie with a team.
fn longest_name(tokens: [Token], teams: Teams) -> Found {
  lengths = teams.players.map(player => player_length(tokens, player))
  length = lengths.max() else 0
  team_length = max(name_length(tokens, teams.home), name_length(tokens, teams.away))
  if length == 0 or length < team_length { return Found { length: team_length } }
  Found { length, players: players_named(tokens[..length], teams.players, lengths) }
}

fn player_length(tokens: [Token], player: Player) -> Int {
  max(name_length(tokens, player.name), nickname_length(tokens, player))
}

// `lengths` has how many tokens were measured as each player's. The name's words may also fit a
// player who fell short, because the sheet has them with other punctuation or case.
fn players_named(name: [Token], players: [Player], lengths: [Int]) -> List<Player> {
  words = name.map(token => token.word)
  var named = List<Player>()
  for at, player in players {
    if lengths[at] == name.size or names.fits(words, player.name.words) { named.push(player) }
  }

  named
}

fn text_of(tokens: [Token]) -> Text {
  last = tokens.size - 1
  tokens[..last].map(token => token.text + token.gap).join("") + tokens[last].text
}

// Reads "Park'll" or "Park'd've" as "Park", but leaves a name such as "Sa'd" whole.
fn drop_contractions(edit token: Token, teams: Teams) {
  for _ in 0..max_contractions {
    text = token.text
    ending = contractions.first_where(each => text.last_bytes(each.size).equals_no_case_ascii(each))
      else return
    if teams.players.any(player => is_called(player, token.word)) { return }
    stem = names.tokens(text[..text.size - ending.size])[0]
    token = Token { ..stem, gap: stem.gap + ending + token.gap }
  }
}

// Whether this is a word of the player's name, or their nickname.
fn is_called(player: Player, word: Word) -> Bool {
  player.name.words.has(word) or (player.nickname is some(nickname) and nickname.matches(word))
}

// How many tokens from the start of the list are the player's nickname and any name of theirs that
// follows it, or 0.
fn nickname_length(tokens: [Token], player: Player) -> Int {
  nickname = player.nickname else return 0
  if not is_name_by_itself(tokens[0], word => nickname.matches(word)) { return 0 }
  if tokens.size == 1 or tokens[0].gap != " " { return 1 }
  1 + name_length(tokens[1..], player.name)
}

// The most tokens from the start of the list that fit this name, or 0.
fn name_length(tokens: [Token], name: Name) -> Int {
  if not name.words.any(word => tokens[0].word.stands_for(word)) { return 0 }
  length = joined_length(tokens, name)
  if length == 0 and is_name_by_itself(tokens[0], word => name.words.has(word)) {
    1
  } else {
    length
  }
}

// A letter and a period look like an initial, but may be a whole name at the end of a sentence, as
// in "Over to O." Any other word is a name unless it's in lower case.
fn is_name_by_itself(token: Token, is_listed: fn(Word) -> Bool) -> Bool {
  if token.word.is_initial { return is_listed(Word { ..token.word, is_initial: false }) }
  is_listed(token.word) and not is_lower_case(token.text)
}

// How many tokens from the start of the list run on as words and initials of this name, or 0. The
// last of them can't be in lower case, which keeps "a long ball" from naming a player called Long,
// except after a hyphen, as in Kim Min-jae.
fn joined_length(tokens: [Token], name: Name) -> Int {
  listed = names.tokens(name.text)
  if is_lower_case(tokens[0].text) and not is_particle(tokens[0].word, listed) { return 0 }

  var words = List<Word>()
  for at, token in tokens.first_items(name.words.size) {
    if at > 0 and not are_joined(tokens[at - 1], token, listed) { break }

    // The word "A" would fit the initial of A. Lund, which is no whole word of that name.
    if not token.word.is_initial and not name.words.has(token.word) { break }
    words.push(token.word)
  }

  in_name = tokens[..names.count_in_order(words, name.words)]
  var last = in_name.find_last_where(token => not is_lower_case(token.text)) else return 0
  while last + 1 < in_name.size and in_name[last].gap == "-" { last += 1 }
  if names.fits(words[..last + 1], name.words) { last + 1 } else { 0 }
}

// Here and below, `listed` is a name as its team sheet writes it. A particle, such as the "de" of
// Luuk de Jong, is in lower case even there, unlike the "mark" of "nobody can mark Silva".
fn is_particle(word: Word, listed: [Token]) -> Bool {
  listed.any(token => token.word == word and is_lower_case(token.text))
    and not listed.all(token => is_lower_case(token.text))
}

// A name runs on past a space or an initial, and past anything else only where it's listed so. Thus
// "Queen's Park" and "St. Johnstone" are teams, but "Park's Rovers debut" is about a player.
fn are_joined(first: Token, second: Token, listed: [Token]) -> Bool {
  if first.gap == " " or (first.word.is_initial and first.gap is "." | ". " | ".-") { return true }
  for at in 1..listed.size {
    if first.word == listed[at - 1].word
        and first.gap.equals_no_case_ascii(listed[at - 1].gap)
        and second.word.stands_for(listed[at].word) {
      return true
    }
  }

  false
}

// A word in a script that has no case, such as Korean, isn't in lower case. Nor is one in Georgian,
// which doesn't capitalize names, though Unicode calls its letters lower case.
fn is_lower_case(word: Str) -> Bool {
  chars = word.char_list()
  chars.any(c => unicode.is_lower(c) and unicode.script(c) != :georgian)
    and not chars.any(c => unicode.is_upper(c))
}
