// The account of a match: its lines in the order in which they happened, with the score at each.
import ./lines { Line }
import ./match_time { MatchTime }
import ./scoring { Score }

pub type Account { pub readonly lines: List<Line>, pub readonly scores: List<Score> }
  claim every later in 0..@lines.size {
    every earlier in 0..later { not @lines[later].time.is_before(@lines[earlier].time) }
  }
  claim @scores.size == @lines.size
  claim every at, score in @scores { scoring.is_score_of(score, @lines[..at + 1]) }

// Lines with the same time stay in the order in which they were typed.
pub fn Account.new(as_typed: [Line]) -> Account {
  claim is_permutation(result.lines, as_typed)
  claim keeps_ties(result.lines, as_typed, (a, b) => a.time.is_before(b.time))

  lines = as_typed.sorted_by(line => line.time.sort_key())
  scores = scoring.running_scores(lines)
  Account { lines, scores }
}

pub fn Account.latest_score(self) -> Score {
  claim scoring.is_score_of(result, @lines)

  @score_before(@lines.size)
}

// The last line at a break, or at any other time, has the goals up to and including that time.
pub proof fn score_stops_at_its_time(account: Account, at: Size, time: MatchTime) {
  require account.lines.find_last_where(line => line.time == time) == at
  claim scoring.is_score_of(
    account.scores[at],
    account.lines.filter(line => not time.is_before(line.time)),
  )

  lines = account.lines
  prove lines.filter(line => not time.is_before(line.time)) == lines[..at + 1] by {
    // The lines are in match order, so all of them count as far as this one, and none after it.
    filter_all(lines[..at + 1], line => not time.is_before(line.time))
    filter_none(lines[at + 1..], line => not time.is_before(line.time))
  }
}

spec fn is_in_first_half(time: MatchTime) -> Bool { time is :play(minute, _) and minute <= 45 }

spec fn counts_at_half_time(line: Line) -> Bool {
  is_in_first_half(line.time) or line.time == :half_time
}

// Returns none while the first half is still being played.
pub fn Account.half_time_score(self) -> Score? {
  claim (result is none) == every line in @lines { is_in_first_half(line.time) }
  claim if result is some(score) {
    scoring.is_score_of(score, @lines.filter(line => counts_at_half_time(line)))
  }

  if @lines.all(line => line.time.is_before(:half_time)) { return none }
  second_half = @lines.find_where(line => MatchTime.half_time.is_before(line.time)) else @lines.size
  prove @lines.filter(line => counts_at_half_time(line)) == @lines[..second_half] by {
    filter_all(@lines[..second_half], line => counts_at_half_time(line))
    filter_none(@lines[second_half..], line => counts_at_half_time(line))
  }

  @score_before(second_half)
}

fn Account.score_before(self, line: Size) -> Score {
  require line <= @lines.size
  claim scoring.is_score_of(result, @lines[..line])

  if line == 0 { Score {} } else { @scores[line - 1] }
}
