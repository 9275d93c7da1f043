// Reads a label, which is what a mark calls a player: all of "Silva (Rovers)" but the team.
import ./names { Word }
import ./parentheses { Stretch }

// A nickname is looked for in the words as they were typed, where a bare letter isn't an initial.
pub type Label = number(Int) | name(marked: List<Word>, typed: List<Word>)

pub fn read(text: Str) -> Label {
  if text.parse_digits(10) is some(number) { :number(number) } else { of_words(names.words(text)) }
}

fn of_words(take typed: List<Word>) -> Label { :name(names.as_marked(typed), typed) }

// Reads "Jo (B) Silva" as "Jo Silva", but keeps all of "Jo (Benny) Silva".
pub fn read_without_lone_letters(text: Str) -> Label {
  kept = parentheses.stretches(text).filter(stretch => not is_lone_letter(stretch))
  of_words(kept.flat_map(stretch => names.words(stretch.text)))
}

pub fn lone_letters(text: Str) -> List<Str> {
  parentheses.stretches(text)
    .filter(stretch => is_lone_letter(stretch))
    .map(stretch => stretch.text)
}

// This includes a number, and anything else in parentheses that has no word of two letters.
fn is_lone_letter(stretch: Stretch) -> Bool {
  stretch.follows_opening and not stretch.text.is_blank() and not names.has_long_word(stretch.text)
}
