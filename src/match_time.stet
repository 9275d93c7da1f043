// The match clock, as reporters write it: 12', 45+2', HT, ET, ETHT or FT.
import unicode
import ./mistakes { Problem }

pub type Minute = Int where 0 <= it <= 120  // Extra time ends with the 120th minute.
pub type AddedMinutes = Int where it >= 0

pub type MatchTime =
  | play(minute: Minute, added: AddedMinutes)
  | half_time
  | before_extra_time
  | extra_half_time
  | full_time

// The minutes that end a period, which are the only ones that can have added time.
const period_ends = [45, 90, 105, 120]

pub fn read(text: Str) -> MatchTime {
  parse(text) else fail Problem {
    message: "expected a time such as 12', 45+2', HT or FT, but found \"{text}\"",
  }
}

// `words` follow the time in its entry. "90 +3" would otherwise be played before 90+1.
pub fn refuse_spaced_added_time(time: MatchTime, words: Str) {
  if time is :play(minute, 0) and period_ends.has(minute) and starts_with_plus(words) {
    fail Problem {
      message: "added time has no space before its \"+\", so write it like {minute}+3",
    }
  }
}

fn starts_with_plus(text: Str) -> Bool {
  (_, visible) = unicode.split_prefix_where(text, c => c == ' ' or unicode.is_default_ignorable(c))
  visible.starts_with("+")
}

// The apostrophe is optional, and may also stand before the plus sign, as in 45'+2'.
fn parse(text: Str) -> MatchTime? {
  if text.equals_no_case_ascii("HT") { return :half_time }
  if text.equals_no_case_ascii("ET") { return :before_extra_time }
  if text.equals_no_case_ascii("ETHT") { return :extra_half_time }
  if text.equals_no_case_ascii("FT") { return :full_time }

  (minute_text, added_text) = text.cut('+')
  minute = try Minute.of(try parse_minutes(minute_text))
  some(digits) = added_text else return :play(minute, 0)
  added = try parse_minutes(digits)
  if added > 0 and period_ends.has(minute) { :play(minute, added) } else { none }
}

fn parse_minutes(text: Str) -> Int? {
  digits = text.strip_suffix("'") else text.trim_suffix("’")
  digits.parse_digits(10)
}

pub MatchTime is Shown {
  fn text(self) -> Text {
    match self {
      :play(minute, 0) => "{minute}'"
      :play(minute, added) => "{minute}+{added}'"
      :half_time => "HT"
      :before_extra_time => "ET"
      :extra_half_time => "ETHT"
      :full_time => "FT"
    }
  }
}

// Pads the time to the width of 120+10', so that what follows it lines up.
pub fn MatchTime.in_margin(self) -> Text { "{self}".pad_start(7) }

// A break has the last minute of the period that it ends, and follows all of that minute's play.
pub fn MatchTime.sort_key(self) -> (Int, Int, Int) {
  match self {
    :play(minute, added) => (minute, 0, added)
    :half_time => (45, 1, 0)
    :before_extra_time => (90, 1, 0)
    :extra_half_time => (105, 1, 0)
    :full_time => (120, 1, 0)
  }
}

pub fn MatchTime.is_before(self, other: MatchTime) -> Bool { @sort_key() < other.sort_key() }

pub fn MatchTime.is_in_extra_time(self) -> Bool {
  not @is_before(:before_extra_time) and self != :full_time
}

// Play is ordered by its minute and then its added time, and FT comes last.
pub proof fn play_follows_the_clock(first: MatchTime, second: MatchTime) {
  claim if first is :play(minute, added) and second is :play(other_minute, other_added) {
    first.is_before(second)
      == (minute < other_minute or (minute == other_minute and added < other_added))
  }

  claim first == :full_time or first.is_before(:full_time)
}

// So the order of typing only decides between lines that have the very same time.
pub proof fn different_times_never_tie(first: MatchTime, second: MatchTime) {
  claim first == second or first.is_before(second) != second.is_before(first)
}

// The break that ends the period which this minute is in.
spec fn break_after(minute: Minute) -> MatchTime {
  match minute {
    0..=45 => :half_time
    46..=90 => :before_extra_time
    91..=105 => :extra_half_time
    else => :full_time
  }
}

// However long it runs, a period comes before its break, and that before every later period.
// This is the rule that README.md gives. For HT it's the spec's rule: first-half added time sorts
// before the second half.
pub proof fn each_break_is_between_its_periods(first: MatchTime, second: MatchTime) {
  claim if first is :play(minute, _) { first.is_before(break_after(minute)) }
  claim if first is :play(minute, _) and second is :play(later, _) and later > minute {
    break_after(minute).is_before(second) == (break_after(later) != break_after(minute))
  }
}
