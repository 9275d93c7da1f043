// Reads the marks in braces inside an entry's sentences, such as {goal: Silva}.
import ./events { Event, Goal }
import ./mistakes { Problem }
import ./teams { Teams }

pub type Part = prose(Text) | score | event(Event)

pub fn read(text: Str, teams: Teams) -> List<Part> {
  parts = split_at_marks(text, teams)
  if has_score_between_goals(parts) {
    fail Problem { message: "\{score} is between two goals, so give each goal an entry of its own" }
  }

  parts
}

// A line has one score, which counts all of its goals, so it would be wrong in such a place.
fn has_score_between_goals(parts: [Part]) -> Bool {
  first = parts.find_where(part => part is :event(:goal(_))) else return false
  last = parts.find_last_where(part => part is :event(:goal(_))) else return false
  parts[first..last].any(part => part is :score)
}

fn split_at_marks(text: Str, teams: Teams) -> List<Part> {
  var parts = List<Part>(), rest = text
  loop {
    (prose, opened) = rest.cut('{')
    if prose.has('}') { fail Problem { message: "a \"}\" closes no mark" } }
    if not prose.is_empty() { parts.push(:prose(prose)) }
    some(from_mark) = opened else return parts
    (mark, closed) = from_mark.cut('}')
    if closed is some(after) and not mark.has('{') {
      parts.push(read_mark(mark, teams))
      rest = after
    } else {
      fail Problem { message: "a mark has no closing \"}\"" }
    }
  }
}

// A mark has keywords, and after a colon, the players that it's about.
fn read_mark(mark: Str, teams: Teams) -> Part {
  (head, body) = mark.cut(':')
  lowered = head.lower_ascii()
  part_of(lowered.words().list(), body?.trim(), teams)
    else fail Problem { message: "\{{mark}} isn't a mark" }
}

fn part_of(keywords: [Str], body: Str?, teams: Teams) -> Part? {
  match (keywords, body) {
    (["score"], none) => :score
    (_, some(who)) => :event(try read_event(keywords, who, teams))
    else => none
  }
}

fn read_event(keywords: [Str], who: Str, teams: Teams) -> Event? {
  match keywords {
    ["goal"] => :goal(Goal { scorer: teams.resolve(who), is_own_goal: false })
    ["own", "goal"] => :goal(Goal { scorer: teams.resolve(who), is_own_goal: true })
    ["yellow"] => :card(:yellow, teams.resolve(who))
    ["red"] => :card(:red, teams.resolve(who))
    ["sub"] => read_substitution(who, teams)
    else => none
  }
}

// Each name has to be clear by itself, and isn't narrowed down by the other player's team.
fn read_substitution(who: Str, teams: Teams) -> Event {
  (on_name, some(off_name)) = who.cut_text(" for ")
    else fail Problem { message: "a substitution is written \{sub: PLAYER ON for PLAYER OFF}" }

  on = teams.resolve(on_name)
  off = teams.resolve(off_name)
  if on.side != off.side or on == off {
    fail Problem { message: "{teams.describe(on)} can't come on for {teams.describe(off)}" }
  }

  :substitution(on, off)
}
