// The score at each line of the commentary.
import ./events { Credit, Event }
import ./lines { Line, Part }
import ./teams { Side }

pub data Score { home: Int = 0, away: Int = 0 }

pub Score is Shown {
  fn text(self) -> Text { "{@home}-{@away}" }
}

// A goal that stands is a side's if its own player scored it, or if an opponent scored an own goal.
spec fn is_goal_for(part: Part, side: Side) -> Bool {
  part is :event(Event { action: :goal(credit), canceled_at: none, .. })
    and if credit.is_own_goal { credit.scorer.side != side } else { credit.scorer.side == side }
}

pub spec fn goals_in(parts: [Part], side: Side) -> Int {
  parts.count(part => is_goal_for(part, side))
}

pub spec fn goals_for(lines: [Line], side: Side) -> Int {
  lines.sum(line => goals_in(line.parts, side))
}

pub spec fn is_score_of(score: Score, lines: [Line]) -> Bool {
  score.home == goals_for(lines, :home) and score.away == goals_for(lines, :away)
}

pub fn credited_side(credit: Credit) -> Side {
  if credit.is_own_goal { credit.scorer.side.opponent } else { credit.scorer.side }
}

// A line's score includes the goals on that line.
pub fn running_scores(lines: [Line]) -> List<Score> {
  claim result.size == lines.size
  claim every at, score in result { is_score_of(score, lines[..at + 1]) }

  // Neither side ever loses a goal from one line to the next.
  claim every at in 1..result.size {
    result[at - 1].home <= result[at].home and result[at - 1].away <= result[at].away
  }

  var scores = List<Score>(), score = Score {}
  for at, line in lines {
    invariant is_score_of(score, lines[..at])

    score = score.after(line.parts)
    scores.push(score)
  }

  scores
}

fn Score.after(self, parts: [Part]) -> Score {
  claim result.home == @home + goals_in(parts, :home)
  claim result.away == @away + goals_in(parts, :away)

  var score = self
  for part in parts {
    :event(Event { action: :goal(credit), canceled_at: none, .. }) = part else continue
    match credited_side(credit) {
      :home => score.home += 1
      :away => score.away += 1
    }
  }

  score
}
