// Shows that each edit keeps a draft's `goals_by_time` in step with its lines, so that editing the
// goal at a place is the same as editing the goal with that number in replay.stet.
part of corrections

// How many goals of this time come before the place.
spec fn rank(lines: [Line], place: Place, time: MatchTime) -> Int {
  if place.line >= lines.size or place.part > lines[place.line].parts.size { return 0 }
  goals_at(lines[..place.line], time).size + goals_in(lines[place.line].parts[..place.part]).size
}

// Whether the place holds the goal that has this index among the goals of `time`.
spec fn holds_goal(lines: [Line], place: Place, time: MatchTime, index: Int) -> Bool {
  place.line < lines.size
    and lines[place.line].time == time
    and place.part < lines[place.line].parts.size
    and lines[place.line].parts[place.part] is :event(Event { action: :goal(_), .. })
    and rank(lines, place, time) == index
}

spec fn lists_goals(places: [Place], lines: [Line], time: MatchTime) -> Bool {
  opaque
  places.size == goals_at(lines, time).size
    and every index, place in places { holds_goal(lines, place, time, index) }
}

spec fn Draft.places_at(self, time: MatchTime) -> [Place] { @goals_by_time.get(time) else [] }

// `goals_by_time` has the place of every goal, in order, and nothing else.
spec fn Draft.is_indexed(self) -> Bool {
  every time: MatchTime { lists_goals(@places_at(time), @lines, time) }
}

// The lists differ in that line at most, and it has the same time in both.
spec fn differ_at(before: [Line], after: [Line], line: Int) -> Bool {
  0 <= line < before.size
    and after.size == before.size
    and after == before.with_item_at(line, after[line])
    and after[line].time == before[line].time
}

proof fn split_lines(lines: [Line], at: Int, time: MatchTime) {
  require 0 <= at < lines.size
  claim goals_at(lines, time)
    == goals_at(lines[..at], time) + goals_on(lines[at], time) + goals_at(lines[at + 1..], time)
}

proof fn split_parts(parts: [Part], at: Int) {
  require 0 <= at < parts.size
  claim goals_in(parts) == goals_in(parts[..at]) + goal_in(parts[at]) + goals_in(parts[at + 1..])
}

// An edit to one line keeps a goal's index, unless it adds or removes a goal before that one.
proof fn keeps_goal(
  before: [Line],
  after: [Line],
  line: Int,
  place: Place,
  time: MatchTime,
  index: Int,
) {
  require differ_at(before, after, line), holds_goal(before, place, time, index)
  require if line < place.line {
    goals_on(after[line], time).size == goals_on(before[line], time).size
  }

  require if line == place.line {
    place.part < after[line].parts.size
      and after[line].parts[place.part] is :event(Event { action: :goal(_), .. })
      and goals_in(after[line].parts[..place.part]).size
        == goals_in(before[line].parts[..place.part]).size
  }

  claim holds_goal(after, place, time, index)

  if line < place.line { split_lines(after[..place.line], line, time) }
}

proof fn editing_a_line(before: [Line], after: [Line], line: Int, time: MatchTime) {
  require differ_at(before, after, line)
  claim goals_at(before, time)
    == goals_at(before[..line], time)
      + goals_on(before[line], time)
      + goals_at(before[line + 1..], time)
  claim goals_at(after, time)
    == goals_at(before[..line], time)
      + goals_on(after[line], time)
      + goals_at(before[line + 1..], time)
}

proof fn adding_a_part(
  before: [Line],
  after: [Line],
  line: Int,
  part: Part,
  places: [Place],
  time: MatchTime,
) {
  require differ_at(before, after, line), after[line].parts == before[line].parts + [part]
  require is_latest(before, line), lists_goals(places, before, time)
  claim goals_at(after, time)
    == goals_at(before, time) + if before[line].time == time { goal_in(part) } else { [] }
  claim every index, place in places { holds_goal(after, place, time, index) }
  claim if before[line].time == time {
    goals_at(after[..line], time).size + goals_in(before[line].parts).size == places.size
  }

  editing_a_line(before, after, line, time)
  if before[line].time == time { no_goals(before[line + 1..], time) }
  prove every index, place in places { holds_goal(after, place, time, index) } by {
    keeps_goal(before, after, line, place, time, index)
  }
}

proof fn no_goals(lines: [Line], time: MatchTime) {
  require every line in lines { line.time != time }
  claim goals_at(lines, time).size == 0
}

// No later line has this one's time.
spec fn is_latest(lines: [Line], line: Int) -> Bool {
  0 <= line < lines.size
    and every later in line + 1..lines.size { lines[later].time != lines[line].time }
}

proof fn replacing_a_part(parts: [Part], at: Int, part: Part) {
  require 0 <= at < parts.size
  claim goals_in(parts) == goals_in(parts[..at]) + goal_in(parts[at]) + goals_in(parts[at + 1..])
  claim goals_in(parts.with_item_at(at, part))
    == goals_in(parts[..at]) + goal_in(part) + goals_in(parts[at + 1..])

  split_parts(parts.with_item_at(at, part), at)
}

// The lists differ only in the goal at this place.
spec fn differ_in_goal(before: [Line], after: [Line], place: Place) -> Bool {
  differ_at(before, after, place.line)
    and place.part < before[place.line].parts.size
    and after[place.line].parts.size == before[place.line].parts.size
    and before[place.line].parts[place.part] is :event(Event { action: :goal(_), .. })
    and after[place.line].parts[place.part] is :event(Event { action: :goal(_), .. })
    and after[place.line].parts
      == before[place.line].parts.with_item_at(place.part, after[place.line].parts[place.part])
}

proof fn editing_keeps_the_places(
  before: [Line],
  after: [Line],
  edited: Place,
  places: [Place],
  time: MatchTime,
) {
  require differ_in_goal(before, after, edited), lists_goals(places, before, time)
  claim lists_goals(places, after, time)
  claim if before[edited.line].time != time { goals_at(after, time) == goals_at(before, time) }

  parts = before[edited.line].parts
  part = after[edited.line].parts[edited.part]
  editing_a_line(before, after, edited.line, time)
  replacing_a_part(parts, edited.part, part)
  prove goals_on(after[edited.line], time).size == goals_on(before[edited.line], time).size
  prove every index, place in places { holds_goal(after, place, time, index) } by {
    keeps_goal(before, after, edited.line, place, time, index)
  }
}

proof fn editing_a_goal(before: [Line], after: [Line], place: Place, time: MatchTime, index: Int) {
  require differ_in_goal(before, after, place), holds_goal(before, place, time, index)
  claim 0 <= index < goals_at(before, time).size
    and goals_at(after, time)
      == goals_at(before, time).with_item_at(index, goal_in(after[place.line].parts[place.part])[0])

  parts = before[place.line].parts
  part = after[place.line].parts[place.part]
  editing_a_line(before, after, place.line, time)
  replacing_a_part(parts, place.part, part)
}

proof fn reading_a_goal(lines: [Line], place: Place, time: MatchTime, index: Int) {
  require holds_goal(lines, place, time, index)
  claim 0 <= index < goals_at(lines, time).size
    and goals_at(lines, time)[index] == goal_in(lines[place.line].parts[place.part])[0]

  split_lines(lines, place.line, time)
}

proof fn reading_the_goals(lines: [Line], places: [Place], time: MatchTime) {
  require lists_goals(places, lines, time)
  claim places.size == goals_at(lines, time).size
  claim every index, place in places {
    holds_goal(lines, place, time, index)
      and [goals_at(lines, time)[index]] == goal_in(lines[place.line].parts[place.part])
  } by {
    reading_a_goal(lines, place, time, index)
  }
}

spec fn have_same_times(before: [Line], after: [Line]) -> Bool {
  after.size == before.size and every at, line in after { line.time == before[at].time }
}

// What the goals of `time` have to be after a correction that's written in this line.
spec fn Draft.corrected(
  self,
  line: Int,
  correction: Correction,
  time: MatchTime,
) -> [replay.Ruling]? {
  after_piece(goals_at(@lines, time), time, :correction(correction), (try @lines.get(line)).time)
}

// Whether a correction was made, or else refused, as the replay says that it has to be.
spec fn is_outcome(
  before: Draft,
  after: Draft,
  correction: Correction,
  now: MatchTime,
  is_made: Bool,
) -> Bool {
  piece = marks.Piece.correction(correction)
  after.is_indexed()
    and have_same_times(before.lines, after.lines)
    and if is_made {
      every time: MatchTime {
        after_piece(goals_at(before.lines, time), time, piece, now) == goals_at(after.lines, time)
      }
    } else {
      after_piece(goals_at(before.lines, correction.time()), correction.time(), piece, now) is none
    }
}

proof fn part_was_added(before: Draft, after: Draft, line: Int, part: Part) {
  require before.is_indexed(),
    is_latest(before.lines, line),
    differ_at(before.lines, after.lines, line)
  require after.lines[line].parts == before.lines[line].parts + [part]
  require every time: MatchTime {
    after.places_at(time)
      == before.places_at(time)
        + if time == before.lines[line].time and part is :event(Event { action: :goal(_), .. }) {
          [Place { line, part: before.lines[line].parts.size }]
        } else {
          []
        }
  }

  claim every time: MatchTime {
    lists_goals(after.places_at(time), after.lines, time)
      and goals_at(after.lines, time)
        == goals_at(before.lines, time)
          + if time == before.lines[line].time { goal_in(part) } else { [] }
  } by {
    adding_a_part(before.lines, after.lines, line, part, before.places_at(time), time)
  }
}

proof fn parts_were_kept(before: Draft, after: Draft, line: Int) {
  require before.is_indexed(), differ_at(before.lines, after.lines, line)
  require after.lines[line].parts == before.lines[line].parts
  claim every time: MatchTime {
    lists_goals(before.places_at(time), after.lines, time)
      and goals_at(after.lines, time) == goals_at(before.lines, time)
  } by {
    reading_the_goals(before.lines, before.places_at(time), time)
  }
}

proof fn goal_was_edited(before: Draft, after: Draft, place: Place, reference: GoalReference) {
  spec index = (reference.number else 1) - 1

  require before.is_indexed(), differ_in_goal(before.lines, after.lines, place)
  require holds_goal(before.lines, place, reference.time, index)

  claim every time: MatchTime {
    lists_goals(before.places_at(time), after.lines, time)
      and (time == reference.time or goals_at(after.lines, time) == goals_at(before.lines, time))
  } by {
    editing_keeps_the_places(before.lines, after.lines, place, before.places_at(time), time)
  }

  claim index < goals_at(before.lines, reference.time).size
    and goals_at(after.lines, reference.time)
      == goals_at(before.lines, reference.time)
        .with_item_at(index, goal_in(after.lines[place.line].parts[place.part])[0])

  editing_a_goal(before.lines, after.lines, place, reference.time, index)
}

// The goals of `time` after some entries, and some pieces of the next one.
spec fn partway(entries: [Entry], done: Int, pieces: Int, time: MatchTime) -> [replay.Ruling]? {
  entry = try entries.get(done)
  if not 0 <= pieces <= entry.pieces.size { return none }
  after_pieces(after_entries(entries[..done], time), time, entry.pieces[..pieces], entry.time)
}

proof fn next_piece(entries: [Entry], done: Int, at: Int) {
  require 0 <= done < entries.size, 0 <= at < entries[done].pieces.size
  claim every time: MatchTime {
    partway(entries, done, at + 1, time)
      == if partway(entries, done, at, time) is some(goals) {
        after_piece(goals, time, entries[done].pieces[at], entries[done].time)
      } else {
        none
      }
  }
}

proof fn next_entry(entries: [Entry], done: Int) {
  require 0 <= done < entries.size
  claim every time: MatchTime {
    after_entries(entries[..done + 1], time)
      == partway(entries, done, entries[done].pieces.size, time)
  }
}

spec fn Draft.outline(self) -> [Outline] { outlines.of_lines(@lines) }

// Adds a shape to the end of one line.
spec fn with_shape(lines: [Outline], at: Int, shape: Shape) -> [Outline] {
  line = lines.get(at) else return lines
  lines.with_item_at(at, Outline { ..line, shapes: line.shapes + [shape] })
}

proof fn next_shape(earlier: [Outline], pieces: [marks.Piece], at: Int, now: MatchTime) {
  require 0 <= at < pieces.size
  claim earlier + outlines.for_entry(pieces[..at + 1], now)
    == with_shape(
      earlier + outlines.for_entry(pieces[..at], now),
      earlier.size,
      outlines.shape_for(pieces[at]),
    ) + outlines.added_by(pieces[at], now)
}
