// Applies the corrections, in the order in which they were typed.
import ./events { Change, Credit, Goal }
import ./input { Entry }
import ./lines { Line, Part }
import ./marks { Correction, GoalReference }
import ./match_time { MatchTime }
import ./mistakes { Mistake, Problem, refuse_any }
import ./teams { Player }

data Place { line: Size, part: Size }

data Draft {
  lines: List<Line> = [],
  goals_by_time: Map<MatchTime, List<Place>> = Map(),  // Canceled goals keep their places here.
}

// Returns the lines in the order in which they were typed.
pub fn apply(entries: [Entry]) -> List<Line> {
  var draft = Draft {}, found = List<Mistake>()
  for entry in entries {
    line = draft.start_line(Line { time: entry.time, parts: [] })
    for piece in entry.pieces {
      match piece {
        :part(part) => draft.add_part(line, part)
        :correction(correction) => draft.correct(line, correction) catch problem {
          found.push(problem.at(entry.line_number))
        }
      }
    }
  }

  refuse_any(found)
  draft.lines
}

fn Draft.start_line(edit self, take line: Line) -> Size {
  index = @lines.size
  @lines.push(line)
  index
}

fn Draft.add_part(edit self, index: Size, take part: Part) {
  edit line = @lines[index]
  if part is :event(:goal(_)) {
    @goals_by_time.get_or_insert(line.time, []).push(Place { line: index, part: line.parts.size })
  }

  line.parts.push(part)
}

// `line` is the one that the correction is written in.
fn Draft.correct(edit self, line: Size, correction: Correction) {
  now = @lines[line].time
  match correction {
    :cancel(reference) => {
      edit goal = @standing_goal(reference)
      goal.canceled_at = now
      credit = goal.credit
      @add_words(line, "{credit}", [credit.scorer])
    }
    :change(reference, credit) => {
      edit goal = @standing_goal(reference)
      former_scorer = goal.credit.scorer
      change_credit(edit goal, credit, now)
      @add_words(line, credit.scorer.name.text, [former_scorer, credit.scorer])
    }
    :add(time, event) => {
      added = @start_line(Line { time, parts: [], added_at: now })
      @add_part(added, :event(event))
      @add_words(line, event.player_names(), event.players())
    }
  }
}

// Adds the words that are printed in place of a correction about these players.
fn Draft.add_words(edit self, line: Size, words: Str, players: [Player]) {
  @add_part(line, :verbatim(words))
  @lines[line].corrected_players.extend(players)
}

fn change_credit(edit goal: Goal, credit: Credit, now: MatchTime) {
  if goal.credit == credit { fail Problem { message: "that's already {credit}" } }
  goal.changes.push(Change { time: now, from: goal.credit, to: credit })
  goal.credit = credit
}

fn Draft.standing_goal(edit self, reference: GoalReference) -> edit Goal fails Problem {
  places = @goals_by_time.get(reference.time)
    else fail Problem { message: "no goal at {reference.time} has been reported so far" }

  place = choose(places, reference)
  :event(:goal(goal)) =
    edit @lines[place.line].parts[place.part] else panic("a goal keeps its place")
  if goal.canceled_at is some(time) {
    fail Problem { message: "the goal at {reference.time} was already canceled at {time}" }
  }

  goal
}

// Picks one of the goals that were reported in the reference's minute.
fn choose(places: [Place], reference: GoalReference) -> Place {
  claim match reference.number {
    some(number) => if number <= places.size {
      succeeds and result == places[number - 1]
    } else {
      fails
    }
    none => if places.size == 1 { succeeds and result == places[0] } else { fails }
  }

  number = reference.number else {
    if places.size == 1 { return places[0] }
    fail Problem {
      message: "{places.size} goals were reported at {reference.time}, "
        + "so say which, as in {reference.time}#2",
    }
  }

  places.get(number - 1)
    else fail Problem { message: "no goal at {reference.time}#{number} has been reported so far" }
}
