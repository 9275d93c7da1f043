// Applies the corrections, in the order in which they were typed.
part proofs/corrections

import ./events { Action, Change, Event, Kind, Series }
import ./input { Entry }
import ./lines { Line, Part }
import ./marks { Correction, EventReference }
import ./match_time { MatchTime }
import ./mistakes { Mistake, Problem, refuse_any }
import ./outlines { Outline, Shape }
import ./replay {
  after_entries, after_piece, after_pieces, event_in, events_of, events_in, events_on, is_of_kind,
  named,
}
import ./scoring
import ./teams { Player, Side }

data Place { line: Size, part: Size }

data Draft {
  lines: List<Line> = [],
  places: Map<Series, List<Place>> = Map(),  // Canceled events keep their places here.
}

// Returns the lines in the order in which they were typed.
pub fn apply(entries: [Entry]) -> List<Line> {
  // No entry is lost or repeated, and nor are its words or events, including the missed ones.
  claim if succeeds { outlines.of_lines(result) == outlines.for_entries(entries) }

  // Every correction is made to the event that it names, and the file is refused only if one can't
  // be.
  claim if succeeds {
    every series: Series { after_entries(entries, series) == events_of(result, series) }
  }

  claim if fails {
    any series: Series { after_entries(entries, series) is none }
  }

  var draft = Draft {}, found = List<Mistake>()

  // Once a mistake is found, this is the series that the first refused correction names.
  spec var refused = Series { kind: :goal, time: :full_time }
  for done, entry in entries {
    invariant draft.is_indexed()
    invariant if found.is_empty() { draft.outline() == outlines.for_entries(entries[..done]) }
    invariant if found.is_empty() {
      every series: Series {
        after_entries(entries[..done], series) == events_of(draft.lines, series)
      }
    } else {
      after_entries(entries[..done], refused) is none
    }

    spec earlier = draft.outline()
    line = draft.start_line(Line { time: entry.time, parts: [] })
    for at, piece in entry.pieces {
      invariant draft.is_indexed() and is_latest(draft.lines, line)
      invariant draft.lines[line].time == entry.time
      invariant if found.is_empty() {
        draft.outline() == earlier + outlines.for_entry(entry.pieces[..at], entry.time)
      }

      invariant if found.is_empty() {
        every series: Series {
          partway(entries, done, at, series) == events_of(draft.lines, series)
        }
      } else {
        partway(entries, done, at, refused) is none
      }

      proof next_piece(entries, done, at)
      proof next_shape(earlier, entry.pieces, at, entry.time)
      match piece {
        :part(part) => draft.add_part(line, part)
        :correction(correction) => draft.correct(line, correction) catch problem {
          spec refused = if found.is_empty() { correction.series() } else { refused }
          found.push(problem.at(entry.line_number))
        }
      }
    }

    proof next_entry(entries, done)
  }

  refuse_any(found)
  draft.lines
}

fn Draft.start_line(edit self, take line: Line) -> Size {
  proved require @is_indexed() and line.parts.is_empty()
  claim @is_indexed() and result == (old @lines).size and @lines == old @lines + [old line]
  claim every series: Series { events_of(@lines, series) == events_of(old @lines, series) }

  index = @lines.size
  @lines.push(line)
  index
}

fn Draft.add_part(edit self, index: Size, take part: Part) {
  proved require @is_indexed() and is_latest(@lines, index)
  claim @is_indexed() and differ_at(old @lines, @lines, index)
  claim @outline() == with_shape((old self).outline(), index, outlines.shape_of(old part))
  claim every series: Series {
    events_of(@lines, series)
      == events_of(old @lines, series)
        + if series.time == @lines[index].time { event_in(old part, series.kind) } else { [] }
  }

  edit line = @lines[index]
  if part is :event(event) {
    series = Series { kind: event.action.kind(), time: line.time }
    @places.get_or_insert(series, []).push(Place { line: index, part: line.parts.size })
  }

  line.parts.push(part)
  proof part_was_added(old self, self, index, old part)
}

// `line` is the one that the correction is written in.
fn Draft.correct(edit self, line: Size, correction: Correction) {
  proved require @is_indexed() and is_latest(@lines, line)
  proved require marks.looks_back(:correction(correction), @lines[line].time)
  claim @is_indexed() and is_latest(@lines, line) and @lines[line].time == (old @lines)[line].time
  claim if succeeds {
    @outline()
      == with_shape((old self).outline(), line, :verbatim)
        + outlines.added_by(:correction(correction), @lines[line].time)
  }

  claim if succeeds {
    every series: Series {
      (old self).corrected(line, correction, series) == events_of(@lines, series)
    }
  }

  claim if fails {
    (old self).corrected(line, correction, correction.series()) is none
  }

  // Only a correction to a goal changes what any line adds to the score.
  claim if correction is not :add(_, _) and correction.series().kind != :goal {
    have_same_scores(old @lines, @lines)
  }

  now = @lines[line].time
  match correction {
    :cancel(kind, reference) => {
      action = @cancel(kind, reference, now)
      @add_words(line, "{action}", action.players())
    }
    :change(reference, action) => {
      former = @change(reference, action, now)
      @add_words(line, action.player_names(), former.players() + action.players())
    }
    :add(time, action) => {
      added = @start_line(Line { time, parts: [], added_at: now })
      @add_part(added, Part.reporting(action))
      @add_words(line, action.player_names(), action.players())
    }
  }
}

// Adds the words that are printed in place of a correction about these players.
fn Draft.add_words(edit self, line: Size, words: Str, players: [Player]) {
  proved require @is_indexed() and is_latest(@lines, line)
  claim @is_indexed() and have_same_times(old @lines, @lines)
  claim @outline() == with_shape((old self).outline(), line, :verbatim)
  claim every series: Series { events_of(@lines, series) == events_of(old @lines, series) }
  claim have_same_scores(old @lines, @lines)

  @add_part(line, :verbatim(words))
  spec before = self
  @lines[line].corrected_players.extend(players)
  proof parts_were_kept(before, self, line)
}

// Returns what was canceled.
fn Draft.cancel(edit self, kind: Kind, reference: EventReference, now: MatchTime) -> Action {
  proved require @is_indexed()
  claim is_outcome(old self, self, :cancel(kind, reference), now, succeeds)
  claim kind == :goal or have_same_scores(old @lines, @lines)
  claim @outline() == (old self).outline()

  place = @standing_event(kind, reference)
  edit event = @event_at(place)
  event.canceled_at = now
  action = event.action
  proof event_was_edited(old self, self, place, kind, reference)
  action
}

// Returns what the event was before.
fn Draft.change(edit self, reference: EventReference, action: Action, now: MatchTime) -> Action {
  proved require @is_indexed()
  claim is_outcome(old self, self, :change(reference, action), now, succeeds)
  claim action is :goal(_) or have_same_scores(old @lines, @lines)
  claim @outline() == (old self).outline()

  place = @standing_event(action.kind(), reference)
  edit event = @event_at(place)
  if event.action == action { fail Problem { message: "that's already {action}" } }
  former = event.action
  event.changes.push(Change { time: now, from: former, to: action })
  event.action = action
  proof event_was_edited(old self, self, place, action.kind(), reference)
  former
}

fn Draft.standing_event(self, kind: Kind, reference: EventReference) -> Place {
  spec wanted = Series { kind, time: reference.time }

  proved require @is_indexed()
  claim match named(events_of(@lines, wanted), reference) {
    some(index) => succeeds
      and holds_event(@lines, result, wanted, index)
      and [events_of(@lines, wanted)[index]]
        == event_in(@lines[result.line].parts[result.part], kind)
    none => fails
  }

  proof reading_the_events(@lines, @places_of(wanted), wanted)
  places = @places.get(Series { kind, time: reference.time })
    else fail Problem { message: "no {kind.name} at {reference.time} has been reported so far" }

  place = @choose(places, kind, reference)
  if @event_at(place).canceled_at is some(time) {
    fail Problem { message: "the {kind.name} at {reference.time} was already canceled at {time}" }
  }

  place
}

fn Draft.event_at(self, place: Place) -> edit Event {
  :event(event) = edit @lines[place.line].parts[place.part] else panic("an event keeps its place")
  event
}

// Picks one of the events of this kind that were reported at the reference's time.
fn Draft.choose(self, places: [Place], kind: Kind, reference: EventReference) -> Place {
  claim match reference.number {
    some(number) => if number <= places.size {
      succeeds and result == places[number - 1]
    } else {
      fails
    }
    none => if places.size == 1 { succeeds and result == places[0] } else { fails }
  }

  number = reference.number else {
    if places.size == 1 { return places[0] }
    fail Problem {
      message: "{places.size} {kind.name}s were reported at {reference.time}, "
        + "so say which, as in {reference.time}#2: {@numbered(places)}",
    }
  }

  places.get(number - 1) else fail Problem {
    message: "no {kind.name} at {reference.time}#{number} has been reported so far",
  }
}

// Lists a series' events as they now are, for the reporter to choose from.
fn Draft.numbered(self, places: [Place]) -> Text {
  var items = List<Text>()
  for at, place in places {
    event = @event_at(place)
    suffix = if event.canceled_at is none { "" } else { " (canceled)" }
    items.push("#{at + 1} is {event.action}{suffix}")
  }

  items.join(", ")
}
