// The account of a match: its lines in the order in which they happened, with the score at each.
import ./lines { Line }
import ./match_time { MatchTime }
import ./scoring { Score }

pub type Account { pub readonly lines: List<Line>, pub readonly scores: List<Score> }
  claim every later in 0..@lines.size {
    every earlier in 0..later { not @lines[later].time.is_before(@lines[earlier].time) }
  }
  claim @scores.size == @lines.size
  claim every at, score in @scores { scoring.is_score_of(score, @lines[..at + 1]) }

// Lines with the same time stay in the order in which they were typed.
pub fn Account.new(as_typed: [Line]) -> Account {
  claim is_permutation(result.lines, as_typed)

  lines = as_typed.sorted_by(line => line.time.sort_key())
  scores = scoring.running_scores(lines)
  Account { lines, scores }
}

pub fn Account.latest_score(self) -> Score {
  claim scoring.is_score_of(result, @lines)

  @score_before(@lines.size)
}

// Returns none while the first half is still being played.
pub fn Account.half_time_score(self) -> Score? {
  if @lines.all(line => line.time.is_before(:half_time)) { return none }
  second_half = @lines.find_where(line => MatchTime.half_time.is_before(line.time))
  @score_before(second_half else @lines.size)
}

fn Account.score_before(self, line: Size) -> Score {
  require line <= @lines.size
  claim scoring.is_score_of(result, @lines[..line])

  if line == 0 { Score {} } else { @scores[line - 1] }
}
