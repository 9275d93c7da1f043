// The account of a match: its lines in the order in which they happened, with the score at each.
import ./lines { Line }
import ./scoring { Score }

pub type Account { pub readonly lines: List<Line>, pub readonly scores: List<Score> }
  claim every later in 0..@lines.size {
    every earlier in 0..later { not @lines[later].time.is_before(@lines[earlier].time) }
  }
  claim @scores.size == @lines.size
  claim every at, score in @scores { scoring.is_score_of(score, @lines[..at + 1]) }

// Lines with the same time stay in the order in which they were typed.
pub fn Account.new(as_typed: [Line]) -> Account {
  claim is_permutation(result.lines, as_typed)

  lines = as_typed.sorted_by(line => line.time.sort_key())
  scores = scoring.running_scores(lines)
  Account { lines, scores }
}
