// A line of the account, as it stands once the corrections are applied.
import ./events { Action, Event }
import ./match_time { MatchTime }
import ./teams { Player }

pub type Part =
  | prose(Text)     // The reporter's own words.
  | verbatim(Text)  // Words that stand in for a mark, which aren't searched for names.
  | score
  | event(Box<Event>)  // Most parts are words, which would take as much room as an unboxed event.

// The part for an event as it was first reported.
pub fn Part.reporting(action: Action) -> Part { :event(Box.of(Event { action })) }

pub data Line {
  time: MatchTime,
  parts: List<Part>,
  added_at: MatchTime? = none,  // A line that a correction added has just the missed event.
  corrected_players: List<Player> = [],  // Those that this line's corrections are about.
}

pub fn Line.events(self) -> List<Event> {
  @parts.filter_map(part => if part is :event(event) { event } else { none })
}
