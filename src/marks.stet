// Reads the marks in braces inside an entry's sentences, such as {goal: Silva}.
import ./events { Action, Credit, Event, Kind, Series }
import ./lines { Part }
import ./match_time { MatchTime }
import ./mistakes { Problem }
import ./teams { Teams }

pub type Piece = part(Part) | correction(Correction)

pub type Correction =
  | cancel(Kind, EventReference)
  // This names an event of the action's kind, so no kind ever changes.
  | change(EventReference, Action)
  | add(MatchTime, Action)

// The number picks one event of a series.
pub data EventReference { time: MatchTime, number: EventNumber? }
pub type EventNumber = Int where it >= 1

// The events that are being corrected.
pub spec fn Correction.series(self) -> Series {
  match self {
    :cancel(kind, reference) => Series { kind, time: reference.time }
    :change(reference, action) => Series { kind: action.kind(), time: reference.time }
    :add(time, action) => Series { kind: action.kind(), time }
  }
}

// No correction names a later time than its entry's, and a line is only added at an earlier one.
pub spec fn looks_back(piece: Piece, now: MatchTime) -> Bool {
  :correction(correction) = piece else return true
  not now.is_before(correction.series().time) and not (correction is :add(time, _) and time == now)
}

spec fn has_no_goal(pieces: [Piece]) -> Bool {
  every piece in pieces { piece is not :part(:event(Event { action: :goal(_), .. })) }
}

// `now` is the time of the entry that the text is in.
pub fn read(text: Str, teams: Teams, now: MatchTime) -> List<Piece> {
  claim if succeeds {
    every piece in result { looks_back(piece, now) }
  }

  // No placeholder is accepted that would count a goal after it, as well as one before it.
  claim if succeeds {
    every at, piece in result {
      piece != :part(:score) or has_no_goal(result[..at]) or has_no_goal(result[at..])
    }
  }

  pieces = split_at_marks(text, teams, now)
  if has_score_between_goals(pieces) {
    fail Problem { message: "\{score} is between two goals, so give each goal an entry of its own" }
  }

  pieces
}

// A line has one score, which counts all of its goals, so it would be wrong in such a place.
fn has_score_between_goals(pieces: [Piece]) -> Bool {
  first = pieces.find_where(piece => is_goal(piece)) else return false
  last = pieces.find_last_where(piece => is_goal(piece)) else return false
  pieces[first..last].any(piece => piece is :part(:score))
}

fn is_goal(piece: Piece) -> Bool { piece is :part(:event(event)) and event.action is :goal(_) }

fn split_at_marks(text: Str, teams: Teams, now: MatchTime) -> List<Piece> {
  claim if succeeds {
    every piece in result { looks_back(piece, now) }
  }

  var pieces = List<Piece>(), rest = text
  loop {
    (prose, opened) = rest.cut('{')
    if prose.has('}') { fail Problem { message: "a \"}\" closes no mark" } }
    if not prose.is_empty() { pieces.push(:part(:prose(prose))) }
    some(from_mark) = opened else return pieces
    (mark, closed) = from_mark.cut('}')
    if closed is some(after) and not mark.has('{') {
      pieces.push(read_mark(mark, teams, now)
        else fail Problem { message: "\{{mark}} isn't a mark" })
      rest = after
    } else {
      fail Problem { message: "a mark has no closing \"}\"" }
    }
  }
}

// A mark has keywords, and after a colon, the players or the text that it's about.
fn read_mark(mark: Str, teams: Teams, now: MatchTime) -> Piece? {
  claim if succeeds and result is some(piece) { looks_back(piece, now) }

  (head, body) = mark.cut(':')
  lowered = head.lower_ascii()
  keywords = lowered.words().list()
  match (keywords[..], body?.trim()) {
    (["score"], none) => :part(:score)
    (["text"], some(text)) => :part(:verbatim(text))
    (["cancel", which], none) | (["cancel", "goal", which], none) => read_cancel(:goal, which, now)
    (["cancel", "card", which], none) => read_cancel(:card, which, now)
    (["cancel", "sub", which], none) => read_cancel(:substitution, which, now)
    (["change", which, "to", ..], some(who)) => {
      action = try read_action(keywords[3..], who, teams)
      :correction(:change(read_event_reference(action.kind(), which, now), action))
    }
    (["add", time_text, ..], some(who)) => {
      action = try read_action(keywords[2..], who, teams)
      time = read_past_time(time_text, now)

      // What happened at the entry's own time belongs on its line, and counts in its score.
      if time == now { :part(Part.reporting(action)) } else { :correction(:add(time, action)) }
    }
    (_, some(who)) => :part(Part.reporting(try read_action(keywords, who, teams)))
    else => none
  }
}

fn read_cancel(kind: Kind, which: Str, now: MatchTime) -> Piece {
  :correction(:cancel(kind, read_event_reference(kind, which, now)))
}

fn read_action(keywords: [Str], who: Str, teams: Teams) -> Action? {
  match keywords {
    ["goal"] => :goal(Credit { scorer: teams.resolve(who), is_own_goal: false })
    ["own", "goal"] => :goal(Credit { scorer: teams.resolve(who), is_own_goal: true })
    ["yellow"] => :card(:yellow, teams.resolve(who))
    ["red"] => :card(:red, teams.resolve(who))
    ["sub"] => read_substitution(who, teams)
    else => none
  }
}

const separator = " for "

fn read_substitution(who: Str, teams: Teams) -> Action {
  cuts = find_separators(who)
  if cuts.is_empty() {
    fail Problem { message: "a substitution is written \{sub: PLAYER ON for PLAYER OFF}" }
  }

  if cuts is [only] { return substitution_at(who, only, teams) }

  // A player or a team may be called For, so there can be several places to cut. All those that
  // count have to give the same two players.
  readings = cuts_that_count(who, cuts, teams).map(cut => substitution_at(who, cut, teams))
  if readings.any(other => other != readings[0]) {
    fail Problem { message: "\"{who}\" could be {readings.map(each => "{each}").join(" or ")}" }
  }

  readings[0]
}

fn cuts_that_count(who: Str, cuts: [Int], teams: Teams) -> List<Int> {
  // The first "for" in lower case counts alone if it leaves a name on each side. That's how a
  // reporter can say which is meant.
  in_lower_case = cuts.first_where(cut => who[cut..].starts_with(separator))
  if in_lower_case is some(cut) and is_between_names(who, cut, teams) { return [cut] }

  // Otherwise every one counts that leaves a name on each side. Those past this limit have more
  // words before them than any name, and to try them all could be slow.
  limit = teams.max_marked_words() + 1
  between_names = cuts.first_items(limit).filter(cut => is_between_names(who, cut, teams))
  if not between_names.is_empty() { return between_names }

  // If none does, the likeliest counts, as it would if it were the only one.
  [in_lower_case else cuts[0]]
}

// These may be in any case, and two may share a space.
fn find_separators(text: [u8]) -> List<Int> {
  var found = List<Int>()
  for at, byte in text {
    if byte == ' ' and text[at..].first_items(separator.size).equals_no_case_ascii(separator) {
      found.push(at)
    }
  }

  found
}

fn is_between_names(who: Str, cut: Int, teams: Teams) -> Bool {
  teams.fits_anyone(who[..cut]) and teams.fits_anyone(who[cut + separator.size..])
}

// Each name has to be clear by itself, and isn't narrowed down by the other player's team.
fn substitution_at(who: Str, cut: Int, teams: Teams) -> Action {
  on = teams.resolve(who[..cut])
  off = teams.resolve(who[cut + separator.size..])
  if on.side != off.side or on == off {
    fail Problem { message: "{teams.describe(on)} can't come on for {teams.describe(off)}" }
  }

  :substitution(on, off)
}

fn read_event_reference(kind: Kind, text: Str, now: MatchTime) -> EventReference {
  (time_text, number_text) = text.cut('#')
  time = read_past_time(time_text, now)
  some(digits) = number_text else return EventReference { time, number: none }
  if digits.parse_digits(10) is some(number) and number >= 1 {
    return EventReference { time, number }
  }

  fail Problem { message: "expected a {kind.name} such as 12 or 12#2, but found \"{text}\"" }
}

fn read_past_time(text: Str, now: MatchTime) -> MatchTime {
  time = match_time.read(text)
  if now.is_before(time) {
    fail Problem { message: "an entry at {now} can't correct {time}, which is later" }
  }

  time
}
