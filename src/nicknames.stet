// A player's nickname, which can be compared with what a reporter typed but can't be printed.
import unicode
import ./names { Word }

// The word is private, so that no other module can put it into the account.
pub type Nickname { word: Word }

// Returns none unless the text is one word that begins with a letter.
pub fn read(text: Str) -> Nickname? {
  plain = names.as_it_looks(text)
  chars = plain.trim().char_list()
  if not unicode.is_letter(try chars.first()) { return none }
  if not chars.all(c => names.is_word_char(c) or c == '\'') { return none }
  Nickname { word: names.words(plain)[0] }
}
