// What the corrections have to do to the goals, for the claims in corrections.stet. It follows the
// goals of one time through the entries, in the order of their typing.
import ./events { Credit, Event }
import ./input { Entry }
import ./lines { Line, Part }
import ./marks { Correction, GoalReference, Piece }
import ./match_time { MatchTime }

// What has been decided about a goal.
pub data Ruling { credit: Credit, canceled_at: MatchTime? }

// The part's goal, if it is one.
pub spec fn goal_in(part: Part) -> [Ruling] {
  :event(Event { action: :goal(credit), canceled_at, .. }) = part else return []
  [Ruling { credit, canceled_at }]
}

pub spec fn goals_in(parts: [Part]) -> [Ruling] { parts.flat_map(part => goal_in(part)) }

pub spec fn goals_on(line: Line, time: MatchTime) -> [Ruling] {
  if line.time == time { goals_in(line.parts) } else { [] }
}

// The goals that the lines show at this time.
pub spec fn goals_at(lines: [Line], time: MatchTime) -> [Ruling] {
  lines.flat_map(line => goals_on(line, time))
}

// The index of the goal that a reference names, among those of its time, if that goal still stands.
pub spec fn named(goals: [Ruling], reference: GoalReference) -> Int? {
  if reference.number is none and goals.size != 1 { return none }
  at = (reference.number else 1) - 1
  if at < goals.size and goals[at].canceled_at is none { at } else { none }
}

// The goals of `time` after a piece of an entry at `now`, or none if the piece has to be refused.
pub spec fn after_piece(
  goals: [Ruling],
  time: MatchTime,
  piece: Piece,
  now: MatchTime,
) -> [Ruling]? {
  match piece {
    :part(part) if now == time => goals + goal_in(part)
    :correction(:add(when, action)) if when == time => goals + goal_in(:event(Event { action }))
    :correction(:cancel(reference)) if reference.time == time => {
      at = try named(goals, reference)
      goals.with_item_at(at, Ruling { credit: goals[at].credit, canceled_at: now })
    }
    :correction(:change(reference, credit)) if reference.time == time => {
      at = try named(goals, reference)
      if goals[at].credit == credit { return none }
      goals.with_item_at(at, Ruling { credit, canceled_at: none })
    }
    else => goals
  }
}

pub spec fn after_pieces(
  goals: [Ruling]?,
  time: MatchTime,
  pieces: [Piece],
  now: MatchTime,
) -> [Ruling]? {
  last = pieces.last() else return goals
  after_piece(try after_pieces(goals, time, pieces[..pieces.size - 1], now), time, last, now)
}

// The goals that the entries leave at `time`, or none if a correction to them has to be refused.
pub spec fn after_entries(entries: [Entry], time: MatchTime) -> [Ruling]? {
  last = entries.last() else return []
  after_pieces(after_entries(entries[..entries.size - 1], time), time, last.pieces, last.time)
}

// A correction that's accepted always shows, never touches another goal, and never revives one.
pub proof fn only_the_named_goal_changes(
  goals: [Ruling],
  time: MatchTime,
  correction: Correction,
  now: MatchTime,
) {
  claim if correction is :cancel(reference) | :change(reference, _)
      and after_piece(goals, time, :correction(correction), now) is some(corrected) {
    corrected.size == goals.size and every at, goal in goals {
      is_named = time == reference.time and (reference.number is none or reference.number == at + 1)
      (corrected[at] != goal) == is_named and (goal.canceled_at is none or corrected[at] == goal)
    }
  }
}
