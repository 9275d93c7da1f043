// The things that happen in a match.
import ./match_time { MatchTime }
import ./teams { Player }

pub type Card = yellow | red

pub data Credit { scorer: Player, is_own_goal: Bool }

pub type Action = goal(Credit) | card(Card, Player) | substitution(on: Player, off: Player)

pub type Kind = goal | card | substitution

// The events of one kind at one time, which are numbered together in the order of their typing.
pub data Series { kind: Kind, time: MatchTime }

pub data Change { time: MatchTime, from: Action, to: Action }

// `action` is what happened, as the corrections so far have left it.
pub data Event { action: Action, changes: List<Change> = [], canceled_at: MatchTime? = none }

pub Action is Shown {
  fn text(self) -> Text {
    if self is :substitution(_, _) { return @player_names() }
    "{@player_names()}'s {@label().lower_ascii()}"
  }
}

pub fn Action.kind(self) -> Kind {
  // The claims about corrections rely on this to keep the series apart.
  claim (result == :goal) == (self is :goal(_)) and (result == :card) == (self is :card(_, _))

  match self {
    :goal(_) => :goal
    :card(_, _) => :card
    :substitution(_, _) => :substitution
  }
}

pub fn Action.players(self) -> List<Player> {
  match self {
    :goal(credit) => [credit.scorer]
    :card(_, player) => [player]
    :substitution(on, off) => [on, off]
  }
}

// What's printed in place of the action's mark. For a substitution, that's "Park for Ashby".
pub fn Action.player_names(self) -> Text {
  @players().map(player => player.name.text).join(" for ")
}

pub fn Action.label(self) -> Str {
  match self {
    :goal(credit) => if credit.is_own_goal { "Own goal" } else { "Goal" }
    :card(:yellow, _) => "Yellow card"
    :card(:red, _) => "Red card"
    :substitution(_, _) => "Substitution"
  }
}
