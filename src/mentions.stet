// Finds the players' names that stand in a sentence without a mark.
import unicode
import ./names { Token, Word }
import ./teams { Name, Player, Teams }

const contractions: List<Text> = ["'ll", "’ll", "'d", "’d"]

// A name as it was typed, and every player that it fits.
pub data Mention { text: Text, players: List<Player> }

// Takes the longest name at each place, so "Rui Silva" isn't also a mention of another Silva, and
// "Park Rovers" isn't one of a player called Park.
pub fn find(prose: Str, teams: Teams) -> List<Mention> {
  var tokens = names.tokens(prose)
  for edit token in tokens { drop_contraction(edit token, prose, teams) }

  var mentions = List<Mention>(), at = 0
  while at < tokens.size {
    rest = tokens[at..]
    length = teams.players.map(player => name_length(prose, rest, player.name)).max() else 0
    team_length = max(name_length(prose, rest, teams.home), name_length(prose, rest, teams.away))
    if length > 0 and length >= team_length {
      words = rest[..length].map(token => token.word)
      mentions.push(Mention {
        text: prose[rest[0].start..rest[length - 1].end],
        players: teams.players.filter(player => names.fits(words, player.name.words)),
      })
    } else if team_length == 0 and one_letter_name(prose, rest[0], teams) is some(mention) {
      mentions.push(mention)
    }

    at += max(max(length, team_length), 1)
  }

  mentions
}

// Reads "Park'll" as "Park", but leaves a name such as "Sa'd" whole.
fn drop_contraction(edit token: Token, prose: Str, teams: Teams) {
  text = prose[token.start..token.end]
  ending = contractions.first_where(each => text.last_bytes(each.size).equals_no_case_ascii(each))
    else return
  if teams.players.any(player => player.name.words.has(token.word)) { return }
  token.end -= ending.size
  token.word = names.words(prose[token.start..token.end])[0]
}

// A letter and a period look like an initial, but may be a whole name at the end of a sentence.
fn one_letter_name(prose: Str, token: Token, teams: Teams) -> Mention? {
  if not token.word.is_initial { return none }
  whole = Word { ..token.word, is_initial: false }
  players = teams.players.filter(player => player.name.words.has(whole))
  if players.is_empty() { none } else { Mention { text: prose[token.start..token.end], players } }
}

// The most tokens from the start of the list that fit this name, or 0. The last of them can't be
// in lower case, which keeps "a long ball" from naming a player called Long.
fn name_length(prose: Str, tokens: [Token], name: Name) -> Int {
  if not name.words.any(word => tokens[0].word.stands_for(word)) { return 0 }
  var words = List<Word>()
  for at, token in tokens.first_items(name.words.size) {
    if at > 0 and not are_joined(prose, tokens[at - 1], token) { break }
    words.push(token.word)
  }

  in_name = tokens[..names.count_in_order(words, name.words)]
  last =
    in_name.find_last_where(token => not is_lower_case(prose[token.start..token.end])) else return 0
  if names.fits(words[..last + 1], name.words) { last + 1 } else { 0 }
}

// A name doesn't run on past a comma or the end of a sentence.
fn are_joined(prose: Str, first: Token, second: Token) -> Bool {
  gap = prose[first.end..second.start]
  if first.word.is_initial { gap is "." | ". " | ".-" } else { gap is " " | "-" }
}

// A word in a script that has no case, such as Korean, isn't in lower case.
fn is_lower_case(word: Str) -> Bool {
  chars = word.char_list()
  chars.any(c => unicode.is_lower(c)) and not chars.any(c => unicode.is_upper(c))
}
