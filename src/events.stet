// The things that happen in a match.
import ./teams { Player }

pub type Card = yellow | red

pub data Goal { scorer: Player, is_own_goal: Bool }

pub type Event = goal(Goal) | card(Card, Player) | substitution(on: Player, off: Player)

// The players that an event involves, as they're printed in place of its mark.
pub fn Event.player_names(self) -> Text {
  match self {
    :goal(goal) => goal.scorer.name.text
    :card(_, player) => player.name.text
    :substitution(on, off) => "{on.name.text} for {off.name.text}"
  }
}
