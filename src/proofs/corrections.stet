// Shows that each edit keeps a draft's `places` in step with its lines, so that editing the
// event at a place is the same as editing the event with that number in replay.stet.
part of corrections

// How many events of this series come before the place.
spec fn rank(lines: [Line], place: Place, series: Series) -> Int {
  if place.line >= lines.size or place.part > lines[place.line].parts.size { return 0 }
  events_of(lines[..place.line], series).size
    + events_in(lines[place.line].parts[..place.part], series.kind).size
}

// Whether the place holds the event that has this index among the events of the series.
spec fn holds_event(lines: [Line], place: Place, series: Series, index: Int) -> Bool {
  place.line < lines.size
    and lines[place.line].time == series.time
    and place.part < lines[place.line].parts.size
    and is_of_kind(lines[place.line].parts[place.part], series.kind)
    and rank(lines, place, series) == index
}

spec fn lists_events(places: [Place], lines: [Line], series: Series) -> Bool {
  opaque
  places.size == events_of(lines, series).size
    and every index, place in places { holds_event(lines, place, series, index) }
}

spec fn Draft.places_of(self, series: Series) -> [Place] { @places.get(series) else [] }

// `places` has the place of every event, in order, and nothing else.
spec fn Draft.is_indexed(self) -> Bool {
  every series: Series { lists_events(@places_of(series), @lines, series) }
}

// The lists differ in that line at most, and it has the same time in both.
spec fn differ_at(before: [Line], after: [Line], line: Int) -> Bool {
  0 <= line < before.size
    and after.size == before.size
    and after == before.with_item_at(line, after[line])
    and after[line].time == before[line].time
}

proof fn split_lines(lines: [Line], at: Int, series: Series) {
  require 0 <= at < lines.size
  claim events_of(lines, series)
    == events_of(lines[..at], series)
      + events_on(lines[at], series)
      + events_of(lines[at + 1..], series)
}

proof fn split_parts(parts: [Part], at: Int, kind: Kind) {
  require 0 <= at < parts.size
  claim events_in(parts, kind)
    == events_in(parts[..at], kind) + event_in(parts[at], kind) + events_in(parts[at + 1..], kind)
}

// An edit to one line keeps an event's index, unless it adds or removes an event before that one.
proof fn keeps_event(
  before: [Line],
  after: [Line],
  line: Int,
  place: Place,
  series: Series,
  index: Int,
) {
  require differ_at(before, after, line), holds_event(before, place, series, index)
  require if line < place.line {
    events_on(after[line], series).size == events_on(before[line], series).size
  }

  require if line == place.line {
    place.part < after[line].parts.size
      and is_of_kind(after[line].parts[place.part], series.kind)
      and events_in(after[line].parts[..place.part], series.kind).size
        == events_in(before[line].parts[..place.part], series.kind).size
  }

  claim holds_event(after, place, series, index)

  if line < place.line { split_lines(after[..place.line], line, series) }
}

proof fn editing_a_line(before: [Line], after: [Line], line: Int, series: Series) {
  require differ_at(before, after, line)
  claim events_of(before, series)
    == events_of(before[..line], series)
      + events_on(before[line], series)
      + events_of(before[line + 1..], series)
  claim events_of(after, series)
    == events_of(before[..line], series)
      + events_on(after[line], series)
      + events_of(before[line + 1..], series)
}

proof fn adding_a_part(
  before: [Line],
  after: [Line],
  line: Int,
  part: Part,
  places: [Place],
  series: Series,
) {
  require differ_at(before, after, line), after[line].parts == before[line].parts + [part]
  require is_latest(before, line), lists_events(places, before, series)
  claim events_of(after, series)
    == events_of(before, series)
      + if before[line].time == series.time { event_in(part, series.kind) } else { [] }
  claim every index, place in places { holds_event(after, place, series, index) }
  claim if before[line].time == series.time {
    events_of(after[..line], series).size + events_in(before[line].parts, series.kind).size
      == places.size
  }

  editing_a_line(before, after, line, series)
  if before[line].time == series.time { no_events(before[line + 1..], series) }
  prove every index, place in places { holds_event(after, place, series, index) } by {
    keeps_event(before, after, line, place, series, index)
  }
}

proof fn no_events(lines: [Line], series: Series) {
  require every line in lines { line.time != series.time }
  claim events_of(lines, series).size == 0
}

// No later line has this one's time.
spec fn is_latest(lines: [Line], line: Int) -> Bool {
  0 <= line < lines.size
    and every later in line + 1..lines.size { lines[later].time != lines[line].time }
}

proof fn replacing_a_part(parts: [Part], at: Int, part: Part, kind: Kind) {
  require 0 <= at < parts.size
  claim events_in(parts, kind)
    == events_in(parts[..at], kind) + event_in(parts[at], kind) + events_in(parts[at + 1..], kind)
  claim events_in(parts.with_item_at(at, part), kind)
    == events_in(parts[..at], kind) + event_in(part, kind) + events_in(parts[at + 1..], kind)

  split_parts(parts.with_item_at(at, part), at, kind)
}

// The lists differ only in the event at this place, which keeps its kind.
spec fn differ_in_event(before: [Line], after: [Line], place: Place) -> Bool {
  differ_at(before, after, place.line)
    and place.part < before[place.line].parts.size
    and after[place.line].parts.size == before[place.line].parts.size
    and before[place.line].parts[place.part] is :event(event)
    and is_of_kind(after[place.line].parts[place.part], event.action.kind())
    and after[place.line].parts
      == before[place.line].parts.with_item_at(place.part, after[place.line].parts[place.part])
}

proof fn editing_keeps_the_places(
  before: [Line],
  after: [Line],
  edited: Place,
  places: [Place],
  series: Series,
) {
  require differ_in_event(before, after, edited), lists_events(places, before, series)
  claim lists_events(places, after, series)
  claim if before[edited.line].time != series.time
      or not is_of_kind(before[edited.line].parts[edited.part], series.kind) {
    events_of(after, series) == events_of(before, series)
  }

  parts = before[edited.line].parts
  part = after[edited.line].parts[edited.part]
  editing_a_line(before, after, edited.line, series)
  replacing_a_part(parts, edited.part, part, series.kind)
  prove every index, place in places { holds_event(after, place, series, index) } by {
    keeps_event(before, after, edited.line, place, series, index)
  }
}

proof fn editing_an_event(before: [Line], after: [Line], place: Place, series: Series, index: Int) {
  require differ_in_event(before, after, place), holds_event(before, place, series, index)
  claim 0 <= index < events_of(before, series).size
    and events_of(after, series) == events_of(before, series)
      .with_item_at(index, event_in(after[place.line].parts[place.part], series.kind)[0])

  parts = before[place.line].parts
  part = after[place.line].parts[place.part]
  editing_a_line(before, after, place.line, series)
  replacing_a_part(parts, place.part, part, series.kind)
}

proof fn reading_an_event(lines: [Line], place: Place, series: Series, index: Int) {
  require holds_event(lines, place, series, index)
  claim 0 <= index < events_of(lines, series).size
    and events_of(lines, series)[index]
      == event_in(lines[place.line].parts[place.part], series.kind)[0]

  split_lines(lines, place.line, series)
}

proof fn reading_the_events(lines: [Line], places: [Place], series: Series) {
  require lists_events(places, lines, series)
  claim places.size == events_of(lines, series).size
  claim every index, place in places {
    holds_event(lines, place, series, index)
      and [events_of(lines, series)[index]]
        == event_in(lines[place.line].parts[place.part], series.kind)
  } by {
    reading_an_event(lines, place, series, index)
  }
}

spec fn have_same_times(before: [Line], after: [Line]) -> Bool {
  after.size == before.size and every at, line in after { line.time == before[at].time }
}

// Each line adds as many goals to each side's score in both lists.
spec fn have_same_scores(before: [Line], after: [Line]) -> Bool {
  after.size == before.size and every at, line in after {
    every side: Side {
      scoring.goals_in(line.parts, side) == scoring.goals_in(before[at].parts, side)
    }
  }
}

// What the events of the series have to be after a correction that's written in this line.
spec fn Draft.corrected(
  self,
  line: Int,
  correction: Correction,
  series: Series,
) -> [replay.Ruling]? {
  after_piece(
    events_of(@lines, series),
    series,
    :correction(correction),
    (try @lines.get(line)).time,
  )
}

// Whether a correction was made, or else refused, as the replay says that it has to be.
spec fn is_outcome(
  before: Draft,
  after: Draft,
  correction: Correction,
  now: MatchTime,
  is_made: Bool,
) -> Bool {
  piece = marks.Piece.correction(correction)
  after.is_indexed()
    and have_same_times(before.lines, after.lines)
    and if is_made {
      every series: Series {
        after_piece(events_of(before.lines, series), series, piece, now)
          == events_of(after.lines, series)
      }
    } else {
      after_piece(events_of(before.lines, correction.series()), correction.series(), piece, now)
        is none
    }
}

proof fn part_was_added(before: Draft, after: Draft, line: Int, part: Part) {
  require before.is_indexed(),
    is_latest(before.lines, line),
    differ_at(before.lines, after.lines, line)
  require after.lines[line].parts == before.lines[line].parts + [part]
  require every series: Series {
    after.places_of(series)
      == before.places_of(series)
        + if series.time == before.lines[line].time and is_of_kind(part, series.kind) {
          [Place { line, part: before.lines[line].parts.size }]
        } else {
          []
        }
  }

  claim every series: Series {
    lists_events(after.places_of(series), after.lines, series)
      and events_of(after.lines, series)
        == events_of(before.lines, series)
          + if series.time == before.lines[line].time { event_in(part, series.kind) } else { [] }
  } by {
    adding_a_part(before.lines, after.lines, line, part, before.places_of(series), series)
  }
}

proof fn parts_were_kept(before: Draft, after: Draft, line: Int) {
  require before.is_indexed(), differ_at(before.lines, after.lines, line)
  require after.lines[line].parts == before.lines[line].parts
  claim every series: Series {
    lists_events(before.places_of(series), after.lines, series)
      and events_of(after.lines, series) == events_of(before.lines, series)
  } by {
    reading_the_events(before.lines, before.places_of(series), series)
  }
}

proof fn event_was_edited(
  before: Draft,
  after: Draft,
  place: Place,
  kind: Kind,
  reference: EventReference,
) {
  spec edited = Series { kind, time: reference.time }
  spec index = (reference.number else 1) - 1

  require before.is_indexed(), differ_in_event(before.lines, after.lines, place)
  require holds_event(before.lines, place, edited, index)

  claim every series: Series {
    lists_events(before.places_of(series), after.lines, series)
      and (series == edited or events_of(after.lines, series) == events_of(before.lines, series))
  } by {
    editing_keeps_the_places(before.lines, after.lines, place, before.places_of(series), series)
  }

  claim index < events_of(before.lines, edited).size
    and events_of(after.lines, edited) == events_of(before.lines, edited)
      .with_item_at(index, event_in(after.lines[place.line].parts[place.part], kind)[0])

  editing_an_event(before.lines, after.lines, place, edited, index)
}

// The events of the series after some entries, and some pieces of the next one.
spec fn partway(entries: [Entry], done: Int, pieces: Int, series: Series) -> [replay.Ruling]? {
  entry = try entries.get(done)
  if not 0 <= pieces <= entry.pieces.size { return none }
  after_pieces(after_entries(entries[..done], series), series, entry.pieces[..pieces], entry.time)
}

proof fn next_piece(entries: [Entry], done: Int, at: Int) {
  require 0 <= done < entries.size, 0 <= at < entries[done].pieces.size
  claim every series: Series {
    partway(entries, done, at + 1, series)
      == if partway(entries, done, at, series) is some(rulings) {
        after_piece(rulings, series, entries[done].pieces[at], entries[done].time)
      } else {
        none
      }
  }
}

proof fn next_entry(entries: [Entry], done: Int) {
  require 0 <= done < entries.size
  claim every series: Series {
    after_entries(entries[..done + 1], series)
      == partway(entries, done, entries[done].pieces.size, series)
  }
}

spec fn Draft.outline(self) -> [Outline] { outlines.of_lines(@lines) }

// Adds a shape to the end of one line.
spec fn with_shape(lines: [Outline], at: Int, shape: Shape) -> [Outline] {
  line = lines.get(at) else return lines
  lines.with_item_at(at, Outline { ..line, shapes: line.shapes + [shape] })
}

proof fn next_shape(earlier: [Outline], pieces: [marks.Piece], at: Int, now: MatchTime) {
  require 0 <= at < pieces.size
  claim earlier + outlines.for_entry(pieces[..at + 1], now)
    == with_shape(
      earlier + outlines.for_entry(pieces[..at], now),
      earlier.size,
      outlines.shape_for(pieces[at]),
    ) + outlines.added_by(pieces[at], now)
}
