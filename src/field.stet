// Who is on the field, as the events of a match change that.
import ./events { Action, Card }
import ./lines { Line, Part }
import ./match_time { MatchTime }
import ./teams { Player }

pub type Presence = on_field | on_bench | substituted(MatchTime) | sent_off(MatchTime)

pub data Status { presence: Presence, is_booked: Bool = false }

// What an event does to one of its players.
pub type Role = scores | is_shown(Card) | comes_on | goes_off

// A player's role in one event. If that was canceled, the role is still checked, but has no effect.
pub data Involvement { player: Player, role: Role, stands: Bool }

pub spec fn roles_in(part: Part) -> [Involvement] {
  :event(event) = part else return []
  roles_for(event.action, stands: event.canceled_at is none)
}

spec fn roles_for(action: Action, stands: Bool) -> [Involvement] {
  match action {
    :goal(credit) => [Involvement { player: credit.scorer, role: :scores, stands }]
    :card(card, player) => [Involvement { player, role: :is_shown(card), stands }]
    :substitution(on, off) => [
      Involvement { player: on, role: :comes_on, stands },
      Involvement { player: off, role: :goes_off, stands },
    ]
  }
}

pub spec fn roles_on(line: Line) -> [Involvement] { line.parts.flat_map(part => roles_in(part)) }

// The players in a line's events, in order.
pub fn roles(line: Line) -> List<Involvement> {
  claim result == roles_on(line)

  var found = List<Involvement>()
  for part in line.parts {
    :event(event) = part else continue
    stands = event.canceled_at is none
    match event.action {
      :goal(credit) => found.push(Involvement { player: credit.scorer, role: :scores, stands })
      :card(card, player) => found.push(Involvement { player, role: :is_shown(card), stands })
      :substitution(on, off) => {
        found.push(Involvement { player: on, role: :comes_on, stands })
        found.push(Involvement { player: off, role: :goes_off, stands })
      }
    }
  }

  found
}

pub fn Status.after(self, role: Role, time: MatchTime) -> Status {
  // A player who is sent off never comes back.
  claim if @presence is :sent_off(_) { result.presence == @presence }

  // Only a substitution brings a player on, and only that or a card takes one off.
  claim if result.presence == :on_field { @presence == :on_field or role == :comes_on }
  claim if role == :scores { result == self }
  claim if role == :goes_off or role == :is_shown(:red) { result.presence != :on_field }
  claim if role == :is_shown(:yellow) {
    result.is_booked
      and if @is_booked { result.presence is :sent_off(_) } else { result.presence == @presence }
  }

  // A substitute does come on, a red card is for good, and a booking is never forgotten.
  claim if role == :comes_on and @presence is not :sent_off(_) { result.presence == :on_field }
  claim if role == :is_shown(:red) { result.presence is :sent_off(_) }
  claim result.is_booked == (@is_booked or role == :is_shown(:yellow))
  claim if role == :goes_off {
    result.presence == if @presence == :on_field { :substituted(time) } else { @presence }
  }

  // A dismissal has the time of its card, which decides whether a red card may repeat it.
  claim if result.presence is :sent_off(when) { when == time or result.presence == @presence }

  presence: Presence = match (@presence, role) {
    (:sent_off(_), _) => @presence
    (_, :is_shown(card)) if card == :red or @is_second_yellow(card) => :sent_off(time)
    (_, :comes_on) => :on_field
    (:on_field, :goes_off) => :substituted(time)
    else => @presence
  }

  Status { presence, is_booked: @is_booked or role == :is_shown(:yellow) }
}

// Whether this card is the yellow one that sends the player off.
pub fn Status.is_second_yellow(self, card: Card) -> Bool {
  card == :yellow and @is_booked and @presence is not :sent_off(_)
}

// Reporters often mark both a second yellow card and the red one that follows it.
pub fn Status.is_same_dismissal(self, card: Card, time: MatchTime) -> Bool {
  card == :red and @is_booked and @presence == :sent_off(time)
}

// Whether a player with this status is in the wrong place to have this role.
pub fn Status.is_out_of_place(self, role: Role, time: MatchTime) -> Bool {
  claim if role is :scores | :goes_off | :is_shown(:yellow) { result == (@presence != :on_field) }
  claim if @presence == :on_field { result == (role == :comes_on) }
  claim if role == :comes_on { result == (@presence != :on_bench) }

  // For a player who is off the field, any other event is excused exactly if it repeats a
  // dismissal.
  claim if role != :comes_on and @presence != :on_field {
    result != (role == :is_shown(:red) and @is_booked and @presence == :sent_off(time))
  }

  match role {
    :comes_on => @presence != :on_bench
    :is_shown(card) if @is_same_dismissal(card, time) => false
    else => @presence != :on_field
  }
}

pub spec fn status_at_kickoff(player: Player) -> Status {
  Status { presence: if player.is_starter { :on_field } else { :on_bench } }
}

pub spec fn Status.after_roles(
  self,
  player: Player,
  played: [Involvement],
  time: MatchTime,
) -> Status {
  last = played.last() else return self
  status = @after_roles(player, played[..played.size - 1], time)
  if last.player == player and last.stands { status.after(last.role, time) } else { status }
}

// Follows one player from the kickoff through these lines.
pub spec fn status_after(player: Player, lines: [Line]) -> Status {
  last = lines.last() else return status_at_kickoff(player)
  status_after(player, lines[..lines.size - 1]).after_roles(player, roles_on(last), last.time)
}

// What a reporter who got everything right at first would have marked in place of this part.
spec fn standing_action(part: Part) -> [Action] {
  if part is :event(event) and event.canceled_at is none { [event.action] } else { [] }
}

spec fn standing_actions(line: Line) -> [Action] {
  line.parts.flat_map(part => standing_action(part))
}

// Who is on the field and who is booked depends on the standing events alone, as they now are. So
// it's the same if the lines are retyped without the canceled ones, and with no history of changes.
pub proof fn corrections_leave_no_trace(player: Player, lines: [Line], retyped: [Line]) {
  require retyped.size == lines.size
  require every at, line in lines {
    retyped[at].time == line.time and standing_actions(retyped[at]) == standing_actions(line)
  }

  claim status_after(player, lines) == status_after(player, retyped)

  if lines.size > 0 {
    last = lines.size - 1
    corrections_leave_no_trace(player, lines[..last], retyped[..last])
    before = status_after(player, lines[..last])
    canceled_roles_do_nothing(before, player, roles_on(lines[last]), lines[last].time)
    standing_roles_follow_from_actions(lines[last].parts)

    // The retyped line comes down to the same standing actions, by the same two steps.
    canceled_roles_do_nothing(before, player, roles_on(retyped[last]), lines[last].time)
    standing_roles_follow_from_actions(retyped[last].parts)  // So both have the same roles.
  }
}

proof fn canceled_roles_do_nothing(
  status: Status,
  player: Player,
  played: [Involvement],
  time: MatchTime,
) {
  claim status.after_roles(player, played, time)
    == status.after_roles(player, played.filter(each => each.stands), time)

  if played.size > 0 {
    canceled_roles_do_nothing(status, player, played[..played.size - 1], time)
  }
}

proof fn standing_roles_follow_from_actions(parts: [Part]) {
  claim parts.flat_map(part => roles_in(part)).filter(each => each.stands)
    == parts.flat_map(part => standing_action(part)).flat_map(action => roles_for(action, true))

  if parts.size > 0 { standing_roles_follow_from_actions(parts[..parts.size - 1]) }
}

pub type Field { statuses: Map<Player, Status> }

pub spec fn Field.recorded(self, player: Player) -> Status {
  @statuses.get(player) else status_at_kickoff(player)
}

pub fn Field.at_kickoff(players: [Player]) -> Field {
  claim every player: Player { result.recorded(player) == status_at_kickoff(player) }

  Field {
    statuses: Map.of(players, player => {
      (player, Status { presence: if player.is_starter { :on_field } else { :on_bench } })
    }),
  }
}

pub fn Field.status(self, player: Player) -> Status {
  claim result == @recorded(player)

  @statuses.get(player) else panic("every player is from the team sheets")
}

pub fn Field.apply(edit self, player: Player, role: Role, time: MatchTime) {
  claim @recorded(player) == (old self).recorded(player).after(role, time)
  claim every other: Player {
    other == player or @recorded(other) == (old self).recorded(other)
  }

  edit status = @statuses.get(player) else panic("every player is from the team sheets")
  status = status.after(role, time)
}
