// Applies the corrections, in the order in which they were typed.
part proofs/corrections

import ./events { Action, Change, Credit, Event }
import ./input { Entry }
import ./lines { Line, Part }
import ./marks { Correction, GoalReference }
import ./match_time { MatchTime }
import ./mistakes { Mistake, Problem, refuse_any }
import ./outlines { Outline, Shape }
import ./replay {
  after_entries, after_piece, after_pieces, goal_in, goals_at, goals_in, goals_on, named,
}
import ./teams { Player }

data Place { line: Size, part: Size }

data Draft {
  lines: List<Line> = [],
  goals_by_time: Map<MatchTime, List<Place>> = Map(),  // Canceled goals keep their places here.
}

// Returns the lines in the order in which they were typed.
pub fn apply(entries: [Entry]) -> List<Line> {
  // No entry is lost or repeated, and nor are its words, cards, substitutions or missed events.
  claim if succeeds { outlines.of_lines(result) == outlines.for_entries(entries) }

  // Every correction is made to the goal that it names, and the file is refused only if one can't
  // be.
  claim if succeeds {
    every time: MatchTime { after_entries(entries, time) == goals_at(result, time) }
  }

  claim if fails {
    any time: MatchTime { after_entries(entries, time) is none }
  }

  var draft = Draft {}, found = List<Mistake>()

  // Once a mistake is found, this is the time that the first refused correction names.
  spec var refused: MatchTime = :full_time
  for done, entry in entries {
    invariant draft.is_indexed()
    invariant if found.is_empty() { draft.outline() == outlines.for_entries(entries[..done]) }
    invariant if found.is_empty() {
      every time: MatchTime {
        after_entries(entries[..done], time) == goals_at(draft.lines, time)
      }
    } else {
      after_entries(entries[..done], refused) is none
    }

    spec earlier = draft.outline()
    line = draft.start_line(Line { time: entry.time, parts: [] })
    for at, piece in entry.pieces {
      invariant draft.is_indexed() and is_latest(draft.lines, line)
      invariant draft.lines[line].time == entry.time
      invariant if found.is_empty() {
        draft.outline() == earlier + outlines.for_entry(entry.pieces[..at], entry.time)
      }

      invariant if found.is_empty() {
        every time: MatchTime {
          partway(entries, done, at, time) == goals_at(draft.lines, time)
        }
      } else {
        partway(entries, done, at, refused) is none
      }

      proof next_piece(entries, done, at)
      proof next_shape(earlier, entry.pieces, at, entry.time)
      match piece {
        :part(part) => draft.add_part(line, part)
        :correction(correction) => draft.correct(line, correction) catch problem {
          spec refused = if found.is_empty() { correction.time() } else { refused }
          found.push(problem.at(entry.line_number))
        }
      }
    }

    proof next_entry(entries, done)
  }

  refuse_any(found)
  draft.lines
}

fn Draft.start_line(edit self, take line: Line) -> Size {
  proved require @is_indexed() and line.parts.is_empty()
  claim @is_indexed() and result == (old @lines).size and @lines == old @lines + [old line]
  claim every time: MatchTime { goals_at(@lines, time) == goals_at(old @lines, time) }

  index = @lines.size
  @lines.push(line)
  index
}

fn Draft.add_part(edit self, index: Size, take part: Part) {
  proved require @is_indexed() and is_latest(@lines, index)
  claim @is_indexed() and differ_at(old @lines, @lines, index)
  claim @outline() == with_shape((old self).outline(), index, outlines.shape_of(old part))
  claim every time: MatchTime {
    goals_at(@lines, time)
      == goals_at(old @lines, time)
        + if time == @lines[index].time { goal_in(old part) } else { [] }
  }

  edit line = @lines[index]
  if part is :event(Event { action: :goal(_), .. }) {
    @goals_by_time.get_or_insert(line.time, []).push(Place { line: index, part: line.parts.size })
  }

  line.parts.push(part)
  proof part_was_added(old self, self, index, old part)
}

// `line` is the one that the correction is written in.
fn Draft.correct(edit self, line: Size, correction: Correction) {
  proved require @is_indexed() and is_latest(@lines, line)
  proved require marks.looks_back(:correction(correction), @lines[line].time)
  claim @is_indexed() and is_latest(@lines, line) and @lines[line].time == (old @lines)[line].time
  claim if succeeds {
    @outline()
      == with_shape((old self).outline(), line, :verbatim)
        + outlines.added_by(:correction(correction), @lines[line].time)
  }

  claim if succeeds {
    every time: MatchTime {
      (old self).corrected(line, correction, time) == goals_at(@lines, time)
    }
  }

  claim if fails {
    (old self).corrected(line, correction, correction.time()) is none
  }

  now = @lines[line].time
  match correction {
    :cancel(reference) => {
      action = @cancel(reference, now)
      @add_words(line, "{action}", action.players())
    }
    :change(reference, credit) => {
      former = @change(reference, credit, now)
      @add_words(line, credit.scorer.name.text, former.players() + [credit.scorer])
    }
    :add(time, action) => {
      added = @start_line(Line { time, parts: [], added_at: now })
      @add_part(added, :event(Event { action }))
      @add_words(line, action.player_names(), action.players())
    }
  }
}

// Adds the words that are printed in place of a correction about these players.
fn Draft.add_words(edit self, line: Size, words: Str, players: [Player]) {
  proved require @is_indexed() and is_latest(@lines, line)
  claim @is_indexed() and have_same_times(old @lines, @lines)
  claim @outline() == with_shape((old self).outline(), line, :verbatim)
  claim every time: MatchTime { goals_at(@lines, time) == goals_at(old @lines, time) }

  @add_part(line, :verbatim(words))
  spec before = self
  @lines[line].corrected_players.extend(players)
  proof parts_were_kept(before, self, line)
}

// Returns what was canceled.
fn Draft.cancel(edit self, reference: GoalReference, now: MatchTime) -> Action {
  proved require @is_indexed()
  claim is_outcome(old self, self, :cancel(reference), now, succeeds)
  claim @outline() == (old self).outline()

  place = @standing_goal(reference)
  edit goal = @goal_at(place)
  goal.canceled_at = now
  action = goal.action
  proof goal_was_edited(old self, self, place, reference)
  action
}

// Returns what it was before.
fn Draft.change(edit self, reference: GoalReference, credit: Credit, now: MatchTime) -> Action {
  proved require @is_indexed()
  claim is_outcome(old self, self, :change(reference, credit), now, succeeds)
  claim @outline() == (old self).outline()

  place = @standing_goal(reference)
  edit goal = @goal_at(place)
  action = Action.goal(credit)
  if goal.action == action { fail Problem { message: "that's already {action}" } }
  former = goal.action
  goal.changes.push(Change { time: now, from: former, to: action })
  goal.action = action
  proof goal_was_edited(old self, self, place, reference)
  former
}

fn Draft.standing_goal(self, reference: GoalReference) -> Place {
  proved require @is_indexed()
  claim match named(goals_at(@lines, reference.time), reference) {
    some(index) => succeeds
      and holds_goal(@lines, result, reference.time, index)
      and [goals_at(@lines, reference.time)[index]]
        == goal_in(@lines[result.line].parts[result.part])
    none => fails
  }

  proof reading_the_goals(@lines, @places_at(reference.time), reference.time)
  places = @goals_by_time.get(reference.time)
    else fail Problem { message: "no goal at {reference.time} has been reported so far" }

  place = choose(places, reference)
  if @goal_at(place).canceled_at is some(time) {
    fail Problem { message: "the goal at {reference.time} was already canceled at {time}" }
  }

  place
}

fn Draft.goal_at(self, place: Place) -> edit Event {
  :event(goal) = edit @lines[place.line].parts[place.part] else panic("a goal keeps its place")
  goal
}

// Picks one of the goals that were reported in the reference's minute.
fn choose(places: [Place], reference: GoalReference) -> Place {
  claim match reference.number {
    some(number) => if number <= places.size {
      succeeds and result == places[number - 1]
    } else {
      fails
    }
    none => if places.size == 1 { succeeds and result == places[0] } else { fails }
  }

  number = reference.number else {
    if places.size == 1 { return places[0] }
    fail Problem {
      message: "{places.size} goals were reported at {reference.time}, "
        + "so say which, as in {reference.time}#2",
    }
  }

  places.get(number - 1)
    else fail Problem { message: "no goal at {reference.time}#{number} has been reported so far" }
}
