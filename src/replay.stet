// What the corrections have to do to the events, for the claims in corrections.stet. It follows one
// series through the entries, in the order of their typing.
import ./events { Action, Kind, Series }
import ./input { Entry }
import ./lines { Line, Part }
import ./marks { Correction, Piece, EventReference }
import ./match_time { MatchTime }

// What has been decided about an event.
pub data Ruling { action: Action, canceled_at: MatchTime? }

pub spec fn is_of_kind(part: Part, kind: Kind) -> Bool {
  part is :event(event) and event.action.kind() == kind
}

// The part's event, if it is one of this kind.
pub spec fn event_in(part: Part, kind: Kind) -> [Ruling] {
  :event(event) = part else return []
  if event.action.kind() != kind { return [] }
  [Ruling { action: event.action, canceled_at: event.canceled_at }]
}

pub spec fn events_in(parts: [Part], kind: Kind) -> [Ruling] {
  parts.flat_map(part => event_in(part, kind))
}

pub spec fn events_on(line: Line, series: Series) -> [Ruling] {
  if line.time == series.time { events_in(line.parts, series.kind) } else { [] }
}

// The events that the lines show in this series.
pub spec fn events_of(lines: [Line], series: Series) -> [Ruling] {
  lines.flat_map(line => events_on(line, series))
}

// The index of the event that a reference names, among those of its series, if it still stands.
pub spec fn named(rulings: [Ruling], reference: EventReference) -> Int? {
  if reference.number is none and rulings.size != 1 { return none }
  at = (reference.number else 1) - 1
  if at < rulings.size and rulings[at].canceled_at is none { at } else { none }
}

// A series after a piece of an entry at `now`, or none if the piece has to be refused.
pub spec fn after_piece(
  rulings: [Ruling],
  series: Series,
  piece: Piece,
  now: MatchTime,
) -> [Ruling]? {
  match piece {
    :part(part) if now == series.time => rulings + event_in(part, series.kind)
    :correction(correction) if correction.series() == series => match correction {
      :add(_, action) => rulings + [Ruling { action, canceled_at: none }]
      :cancel(_, reference) => {
        at = try named(rulings, reference)
        rulings.with_item_at(at, Ruling { action: rulings[at].action, canceled_at: now })
      }
      :change(reference, action) => {
        at = try named(rulings, reference)
        if rulings[at].action == action { return none }
        rulings.with_item_at(at, Ruling { action, canceled_at: none })
      }
    }
    else => rulings
  }
}

pub spec fn after_pieces(
  rulings: [Ruling]?,
  series: Series,
  pieces: [Piece],
  now: MatchTime,
) -> [Ruling]? {
  last = pieces.last() else return rulings
  after_piece(try after_pieces(rulings, series, pieces[..pieces.size - 1], now), series, last, now)
}

// The series that the entries leave, or none if a correction to it has to be refused.
pub spec fn after_entries(entries: [Entry], series: Series) -> [Ruling]? {
  last = entries.last() else return []
  after_pieces(after_entries(entries[..entries.size - 1], series), series, last.pieces, last.time)
}

// A correction that's accepted always shows, never touches another event, and never revives one.
pub proof fn only_the_named_event_changes(
  rulings: [Ruling],
  series: Series,
  correction: Correction,
  now: MatchTime,
) {
  claim if correction is :cancel(_, reference) | :change(reference, _)
      and after_piece(rulings, series, :correction(correction), now) is some(corrected) {
    corrected.size == rulings.size and every at, ruling in rulings {
      is_named =
        series == correction.series() and (reference.number is none or reference.number == at + 1)
      (corrected[at] != ruling) == is_named
        and (ruling.canceled_at is none or corrected[at] == ruling)
    }
  }
}
