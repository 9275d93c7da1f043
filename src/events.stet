// The things that happen in a match.
import ./match_time { MatchTime }
import ./teams { Player }

pub type Card = yellow | red

pub data Credit { scorer: Player, is_own_goal: Bool }

pub Credit is Shown {
  fn text(self) -> Text {
    "{@scorer.name.text}'s {if @is_own_goal { "own goal" } else { "goal" }}"
  }
}

pub data Change { time: MatchTime, from: Credit, to: Credit }

pub data Goal { credit: Credit, changes: List<Change> = [], canceled_at: MatchTime? = none }

pub type Event = goal(Goal) | card(Card, Player) | substitution(on: Player, off: Player)

pub fn Event.players(self) -> List<Player> {
  match self {
    :goal(goal) => [goal.credit.scorer]
    :card(_, player) => [player]
    :substitution(on, off) => [on, off]
  }
}

// What's printed in place of the event's mark. For a substitution, that's "Park for Ashby".
pub fn Event.player_names(self) -> Text { @players().map(player => player.name.text).join(" for ") }

pub fn Event.label(self) -> Str {
  match self {
    :goal(goal) => if goal.credit.is_own_goal { "Own goal" } else { "Goal" }
    :card(:yellow, _) => "Yellow card"
    :card(:red, _) => "Red card"
    :substitution(_, _) => "Substitution"
  }
}
