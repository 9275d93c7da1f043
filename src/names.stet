// How a name that a reporter typed is compared with a name on a team sheet.
import text_search
import unicode

pub data Word {
  key: Text,         // The word without its case, accents, apostrophes or a possessive 's.
  is_initial: Bool,  // It's one letter that stands for a word, as a period after it shows.
}

// A word as it's written, and what stands between it and the next one, with any possessive 's.
pub data Token { word: Word, text: Text, gap: Text }

pub fn words(text: Str) -> List<Word> { tokens(text).map(token => token.word) }

// A mark holds nothing but a name, so a letter beside a longer word is an initial even with no
// period.
pub fn as_marked(found: [Word]) -> List<Word> {
  if found.all(word => word.key.char_count() <= 1) { return found }
  found.map(word => Word { ..word, is_initial: word.key.char_count() == 1 })
}

// Splits at spaces, hyphens and other punctuation.
pub fn tokens(text: Str) -> List<Token> {
  plain = as_it_looks(text)
  var found = List<Token>(), rest = unicode.split_prefix_where(plain, c => not is_word_char(c)).1
  while not rest.is_empty() {
    (whole, after) = unicode.split_prefix_where(rest, c => is_word_char(c) or c == '\'')
    (_, next) = unicode.split_prefix_where(after, c => not is_word_char(c))
    word = without_possessive(whole)
    gap = rest[word.size..rest.size - next.size]
    key = key_of(word)
    is_initial = key.char_count() == 1 and gap.starts_with(".")
    found.push(Token { word: Word { key, is_initial }, text: word, gap })
    rest = next
  }

  found
}

// Leaves out invisible characters, and makes every apostrophe and hyphen the plain one.
pub fn as_it_looks(text: Str) -> Text {
  var plain = ""
  for c in text.chars {
    match c {
      '‘' | '’' | '‛' | '`' | '´' | 'ʻ' | 'ʼ' | '′' | '＇' => plain.push('\'')
      '\u{2010}' | '\u{2011}' => plain.push('-')
      else => if not unicode.is_default_ignorable(c) { plain.push_char(c) }
    }
  }

  plain
}

pub fn is_word_char(c: Char) -> Bool {
  unicode.is_letter(c)
    or unicode.is_digit(c)
    or unicode.category(c) is :nonspacing_mark | :spacing_mark
}

fn without_possessive(word: Str) -> Str { word.trim_chars("'").trim_suffix("'s").trim_suffix("'S") }

fn key_of(word: Str) -> Text { folded(word).replace("'", "") }

fn folded(text: Str) -> Text { text_search.fold(unicode.nfc(text)) }

// Case and accents don't matter, but punctuation does.
pub fn is_whole_name(typed: Str, listed: Str) -> Bool {
  folded(as_it_looks(typed).trim()) == folded(as_it_looks(listed).trim())
}

// Whether some word has two or more letters. Its key won't do for counting them, since Æ's is "ae".
pub fn has_long_word(text: Str) -> Bool {
  tokens(text)
    .any(token => unicode.nfc(token.text).char_list().count(c => unicode.is_letter(c)) >= 2)
}

// A typed name fits if its words all appear in the full name, in the same order. An initial stands
// for any word that starts with it, but initials alone name nobody.
pub spec fn could_mean(typed: [Word], full_name: [Word]) -> Bool {
  (any word in typed { not word.is_initial }) and appear_in_order(typed, full_name)
}

// This tries every way of pairing the words off, where the code takes the first that it finds.
pub spec fn appear_in_order(typed: [Word], full_name: [Word]) -> Bool {
  word = typed.last() else return true
  last = full_name.last() else return false
  rest = full_name[..full_name.size - 1]
  is_pair = word.key == last.key or (word.is_initial and last.key.starts_with(word.key))
  appear_in_order(typed, rest) or (is_pair and appear_in_order(typed[..typed.size - 1], rest))
}

// So a word that's in two players' names fits both, wherever it stands in them.
pub proof fn any_one_word_fits(key: Text, full_name: [Word]) {
  claim could_mean([Word { key, is_initial: false }], full_name)
    == any word in full_name { word.key == key }
}

pub fn fits(typed: [Word], full_name: [Word]) -> Bool {
  claim result == could_mean(typed, full_name)

  typed.any(word => not word.is_initial) and count_in_order(typed, full_name) == typed.size
}

// How many words from the start of `typed` appear in the full name, in the same order.
pub fn count_in_order(typed: [Word], full_name: [Word]) -> Size {
  claim result <= typed.size
  claim every count in 0..=typed.size {
    appear_in_order(typed[..count], full_name) == (count <= result)
  }

  var matched = 0
  for word in full_name {
    if matched < typed.size and typed[matched].stands_for(word) { matched += 1 }
  }

  matched
}

pub fn Word.stands_for(self, other: Word) -> Bool {
  if @is_initial { other.key.starts_with(@key) } else { other.key == @key }
}
