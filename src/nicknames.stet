// A player's nickname, which can be compared with what a reporter typed but can't be printed.
import unicode
import ./names { Word }

// The key is private, so that no other module can put it into the account.
pub type Nickname { key: Text }

// Returns none unless the text is one word that begins with a letter.
pub fn read(text: Str) -> Nickname? {
  plain = names.as_it_looks(text)
  chars = plain.trim().char_list()
  if not unicode.is_letter(try chars.first()) { return none }
  if not chars.all(c => names.is_word_char(c) or c == '\'') { return none }
  Nickname { key: names.words(plain)[0].key }
}

// A mark has the nickname by itself, or in front of a name that would fit in a mark of its own.
pub spec fn Nickname.could_mean(self, typed: [Word], full_name: [Word]) -> Bool {
  first = typed.first() else return false
  first == Word { key: @key, is_initial: false }
    and (typed.size == 1 or names.could_mean(names.as_marked(typed[1..]), full_name))
}

pub fn Nickname.fits_mark(self, typed: [Word], full_name: [Word]) -> Bool {
  claim result == @could_mean(typed, full_name)

  if typed.is_empty() or not @matches(typed[0]) { return false }
  typed.size == 1 or names.fits(names.as_marked(typed[1..]), full_name)
}

// An initial doesn't stand for a nickname.
pub fn Nickname.matches(self, word: Word) -> Bool { word.key == @key and not word.is_initial }
