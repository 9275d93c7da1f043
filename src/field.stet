// Who is on the field, as the events of a match change that.
import ./events { Card, Event }
import ./match_time { MatchTime }
import ./teams { Player }

pub type Presence = on_field | on_bench | substituted(MatchTime) | sent_off(MatchTime)

pub data Status { presence: Presence, is_booked: Bool = false }

// What an event does to one of its players.
pub type Role = scores | is_shown(Card) | comes_on | goes_off

pub fn roles(event: Event) -> List<(Player, Role)> {
  match event {
    :goal(goal) => [(goal.credit.scorer, :scores)]
    :card(card, player) => [(player, :is_shown(card))]
    :substitution(on, off) => [(on, :comes_on), (off, :goes_off)]
  }
}

pub fn Status.after(self, role: Role, time: MatchTime) -> Status {
  // A player who is sent off never comes back.
  claim if @presence is :sent_off(_) { result.presence == @presence }

  // Only a substitution brings a player on, and only that or a card takes one off.
  claim if result.presence == :on_field { @presence == :on_field or role == :comes_on }
  claim if role == :scores { result == self }
  claim if role == :goes_off or role == :is_shown(:red) { result.presence != :on_field }
  claim if role == :is_shown(:yellow) {
    result.is_booked
      and if @is_booked { result.presence is :sent_off(_) } else { result.presence == @presence }
  }

  presence: Presence = match (@presence, role) {
    (:sent_off(_), _) => @presence
    (_, :is_shown(card)) if card == :red or @is_booked => :sent_off(time)
    (_, :comes_on) => :on_field
    (:on_field, :goes_off) => :substituted(time)
    else => @presence
  }

  Status { presence, is_booked: @is_booked or role == :is_shown(:yellow) }
}

// Whether a player with this status is in the wrong place to have this role.
pub fn Status.is_out_of_place(self, role: Role, time: MatchTime) -> Bool {
  claim if role is :scores | :goes_off | :is_shown(:yellow) { result == (@presence != :on_field) }
  claim if @presence == :on_field { result == (role == :comes_on) }

  match (role, @presence) {
    (:comes_on, presence) => presence != :on_bench

    // Reporters often mark both a second yellow card and the red one that follows it.
    (:is_shown(:red), :sent_off(when)) => not (when == time and @is_booked)
    (_, presence) => presence != :on_field
  }
}

pub type Field { statuses: Map<Player, Status> }

pub fn Field.at_kickoff(players: [Player]) -> Field {
  Field {
    statuses: Map.of(players, player => {
      (player, Status { presence: if player.is_starter { :on_field } else { :on_bench } })
    }),
  }
}

pub fn Field.status(self, player: Player) -> Status {
  @statuses.get(player) else panic("every player is from the team sheets")
}

pub fn Field.apply(edit self, player: Player, role: Role, time: MatchTime) {
  @statuses[player] = @status(player).after(role, time)
}
