// Which lines the entries have to become, for the claims in corrections.stet. An outline has what
// no correction may alter, so it has only an event's kind, and not its players or whether it
// stands.
import ./events { Kind }
import ./input { Entry }
import ./lines { Line, Part }
import ./marks { Piece }
import ./match_time { MatchTime }

pub spec type Shape = event(Kind) | verbatim | exactly(Part)
pub spec data Outline { time: MatchTime, added_at: MatchTime?, shapes: List<Shape> }

pub spec fn shape_of(part: Part) -> Shape {
  match part {
    :event(event) => :event(event.action.kind())
    :verbatim(_) => :verbatim
    else => :exactly(part)
  }
}

pub spec fn of_line(line: Line) -> Outline {
  Outline {
    time: line.time,
    added_at: line.added_at,
    shapes: line.parts.map(part => shape_of(part)),
  }
}

pub spec fn of_lines(lines: [Line]) -> [Outline] { lines.map(line => of_line(line)) }

// Words are printed in place of a correction.
pub spec fn shape_for(piece: Piece) -> Shape {
  if piece is :part(part) { shape_of(part) } else { :verbatim }
}

// The line that a piece adds, if it adds one.
pub spec fn added_by(piece: Piece, now: MatchTime) -> [Outline] {
  :correction(:add(time, action)) = piece else return []
  [Outline { time, added_at: now, shapes: [:event(action.kind())] }]
}

// An entry becomes a line with all of its pieces, and then a line for each event that it adds.
pub spec fn for_entry(pieces: [Piece], now: MatchTime) -> [Outline] {
  [Outline { time: now, added_at: none, shapes: pieces.map(piece => shape_for(piece)) }]
    + pieces.flat_map(piece => added_by(piece, now))
}

pub spec fn for_entries(entries: [Entry]) -> [Outline] {
  entries.flat_map(entry => for_entry(entry.pieces, entry.time))
}
