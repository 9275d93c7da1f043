// The things that happen in a match.
import ./match_time { MatchTime }
import ./teams { Player }

pub type Card = yellow | red

pub data Credit { scorer: Player, is_own_goal: Bool }

pub Credit is Shown {
  fn text(self) -> Text {
    "{@scorer.name.text}'s {if @is_own_goal { "own goal" } else { "goal" }}"
  }
}

pub data Change { time: MatchTime, from: Credit, to: Credit }

pub data Goal { credit: Credit, changes: List<Change> = [], canceled_at: MatchTime? = none }

pub type Event = goal(Goal) | card(Card, Player) | substitution(on: Player, off: Player)

// The players that an event involves, as they're printed in place of its mark.
pub fn Event.player_names(self) -> Text {
  match self {
    :goal(goal) => goal.credit.scorer.name.text
    :card(_, player) => player.name.text
    :substitution(on, off) => "{on.name.text} for {off.name.text}"
  }
}

pub fn Event.label(self) -> Str {
  match self {
    :goal(goal) => if goal.credit.is_own_goal { "Own goal" } else { "Goal" }
    :card(:yellow, _) => "Yellow card"
    :card(:red, _) => "Red card"
    :substitution(_, _) => "Substitution"
  }
}
