// Reads the parentheses in a name, on a team sheet or in a mark. They may have others inside.
import unicode

pub fn pair_up(text: Str) -> Bool {
  text.count("(") == text.count(")")
    and find_by_depth(text, :forward, (_, depth) => depth < 0) is none
}

// Cuts at the first "=" outside parentheses, since a note may have one of its own.
pub fn cut_at_equals(text: Str) -> (Str, Str?) {
  at = find_by_depth(text, :forward, (byte, depth) => byte == '=' and depth == 0)
    else return (text, none)
  (text[..at].trim_end(), text[at + 1..])
}

// Leaves out all the parentheses at the end, as in "Alan Frost (GK) (c)".
pub fn without_trailing(text: Str) -> Str {
  var rest = text
  while last_opening(rest) is some(at) { rest = rest[..at].trim_end() }
  rest
}

// Returns what's before the parentheses that end the text, and what's in them.
pub fn cut_last(text: Str) -> (Str, Str?) {
  opened = text.strip_suffix(")") else return (text, none)

  // A team's parentheses needn't pair up. So in "Silva (Rovers W))", where no "(" matches the final
  // ")", the team starts at the nearest one.
  at = last_opening(text) else opened.find_last('(') else return (text, none)
  (opened[..at].trim(), opened[at + 1..])
}

// Text with no parentheses in it, and whether a "(" comes right before it.
pub data Stretch { text: Str, follows_opening: Bool }

const either_parenthesis = ascii_set("()")

// Splits the text at every parenthesis, whether or not they pair up.
pub fn stretches(text: Str) -> List<Stretch> {
  var found = List<Stretch>(), rest = text, follows_opening = false
  while rest.bytes.find_in(either_parenthesis) is some(at) {
    found.push(Stretch { text: rest[..at], follows_opening })
    follows_opening = rest[at] == '('
    rest = rest[at + 1..]
  }

  found.push(Stretch { text: rest, follows_opening })
  found
}

// The "(" that matches a ")" which is the last thing visible in the text.
fn last_opening(text: Str) -> Int? {
  (visible, _) = unicode.split_suffix_where(text, c => c == ' ' or unicode.is_default_ignorable(c))
  if not visible.ends_with(")") { return none }
  find_by_depth(visible, :backward, (_, depth) => depth == 0)
}

type Direction = forward | backward

// Walks through the text to the first byte that's wanted. The depth is how many more "(" than ")"
// the walk has met, up to and including that byte.
fn find_by_depth(text: [u8], direction: Direction, is_wanted: fn(u8, Int) -> Bool) -> Int? {
  var depth = 0
  for step in 0..text.size {
    at = if direction == :forward { step } else { text.size - 1 - step }
    if text[at] == '(' { depth += 1 }
    if text[at] == ')' { depth -= 1 }
    if is_wanted(text[at], depth) { return at }
  }

  none
}
