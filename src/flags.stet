// Finds the lines that involve a player who wasn't on the field at the time.
import ./field { Field, Involvement, Presence, status_after }
import ./lines { Line, Part }
import ./mentions { Mention }
import ./teams { Player, Teams }

// Here and below, `above` is the lines that come before this one.
pub spec fn needs_flag(line: Line, above: [Line], teams: Teams) -> Bool {
  opaque
  has_misplaced_player(line, above)
    or any part in line.parts { names_absent_player(part, line, above, teams) }
}

// Whether one of the line's events has a player who is out of place.
spec fn has_misplaced_player(line: Line, above: [Line]) -> Bool {
  any at in 0..field.roles_on(line).size { is_misplaced(line, above, at) }
}

spec fn is_misplaced(line: Line, above: [Line], at: Int) -> Bool {
  roles = field.roles_on(line)
  Involvement { player, role, .. } = roles.get(at) else return false
  status_after(player, above)
    .after_roles(player, roles[..at], line.time)
    .is_out_of_place(role, line.time)
}

// Whether the player was off the field, and isn't in any of the line's marks.
spec fn is_absent(player: Player, line: Line, above: [Line]) -> Bool {
  status_after(player, above).presence != :on_field
    and not line.corrected_players.has(player)
    and every role in field.roles_on(line) { role.player != player }
}

spec fn names_absent_player(part: Part, line: Line, above: [Line], teams: Teams) -> Bool {
  part is :prose(prose) and any mention in mentions.find(prose, teams) {
    any player in mention.players { is_absent(player, line, above) }
  }
}

// Returns the flags for each line. The lines have to be in match order.
pub fn find(lines: [Line], teams: Teams) -> List<List<Text>> {
  claim result.size == lines.size
  claim every at, line in lines {
    result[at].is_empty() != needs_flag(line, lines[..at], teams)
  }

  var state = Field.at_kickoff(teams.players), flags = List<List<Text>>()
  for at, line in lines {
    // The field is as the lines above this one have left it.
    invariant every player: Player { state.recorded(player) == status_after(player, lines[..at]) }
    invariant flags.size == at
    invariant every done in 0..at {
      flags[done].is_empty() != needs_flag(lines[done], lines[..done], teams)
    }

    of_prose = check_prose(line, teams, state, proof_only(lines[..at]))
    of_events = play_events(line, teams, edit state, proof_only(lines[..at]))
    flags.push(of_events + of_prose)
  }

  flags
}

// An event that's flagged still takes effect as far as it can, since the commentary reports it.
// One that was canceled is checked as if it were about to happen, and then takes no effect.
fn play_events(
  line: Line,
  teams: Teams,
  edit state: Field,
  above: ProofOnly<[Line]>,
) -> List<Text> {
  proved require every player: Player { state.recorded(player) == status_after(player, above) }
  claim every player: Player {
    state.recorded(player)
      == status_after(player, above).after_roles(player, field.roles_on(line), line.time)
  }

  claim result.is_empty() != has_misplaced_player(line, above)

  var flags = List<Text>()
  for involved in field.roles(line) {
    Involvement { player, role, stands } = involved
    status = state.status(player)
    if status.is_out_of_place(role, line.time) {
      flags.push_unique("{whereabouts(player, status.presence, teams)}.")
    }

    if stands { state.apply(player, role, line.time) }
  }

  flags
}

// A line may speak freely of the players in its own marks, who are checked at their events' times.
fn check_prose(line: Line, teams: Teams, state: Field, above: ProofOnly<[Line]>) -> List<Text> {
  proved require every player: Player { state.recorded(player) == status_after(player, above) }
  claim result.is_empty()
    != any part in line.parts { names_absent_player(part, line, above, teams) }

  marked = marked_players(line)
  var flags = List<Text>()
  for part in line.parts {
    :prose(prose) = part else continue
    flag_mentions(edit flags, mentions.find(prose, teams), marked, state, teams)
  }

  flags
}

fn marked_players(line: Line) -> Set<Player> {
  claim every player: Player {
    result.has(player)
      == (line.corrected_players.has(player)
        or any role in field.roles_on(line) { role.player == player })
  }

  var marked = Set.of(line.corrected_players)
  for involved in field.roles(line) { marked.add(involved.player) }
  marked
}

fn flag_mentions(
  edit flags: List<Text>,
  found: [Mention],
  marked: Set<Player>,
  state: Field,
  teams: Teams,
) {
  claim flags.is_empty()
    == ((old flags).is_empty() and every mention in found {
      every player in mention.players {
        marked.has(player) or state.recorded(player).presence == :on_field
      }
    })

  for mention in found {
    for player in mention.players {
      presence = state.status(player).presence
      if presence == :on_field or marked.has(player) { continue }
      flags.push_unique("{doubt(mention)}{whereabouts(player, presence, teams)}.")
    }
  }
}

// To say nothing because one of the players was on the field would be to guess that one.
fn doubt(mention: Mention) -> Text {
  if mention.players.size == 1 { return "" }
  "\"{mention.text}\" fits {mention.players.size} players, and "
}

fn whereabouts(player: Player, presence: Presence, teams: Teams) -> Text {
  place = match presence {
    :on_field => "was already on the field"
    :on_bench => "was on the bench"
    :substituted(time) => "had been substituted at {time}"
    :sent_off(time) => "had been sent off at {time}"
  }

  "{teams.describe(player)} {place}"
}
