// Finds the lines that involve a player who wasn't on the field at the time.
import ./field { Field, Presence }
import ./lines { Line }
import ./mentions { Mention }
import ./teams { Player, Teams }

// Returns the flags for each line. The lines have to be in match order.
pub fn find(lines: [Line], teams: Teams) -> List<List<Text>> {
  var state = Field.at_kickoff(teams.players), flags = List<List<Text>>()
  for line in lines {
    of_events = play_events(line, teams, edit state)
    flags.push(of_events + check_prose(line, teams, state))
  }

  flags
}

// An event that's flagged still takes effect as far as it can, since the commentary reports it.
fn play_events(line: Line, teams: Teams, edit state: Field) -> List<Text> {
  var flags = List<Text>()
  for event in line.events() {
    for (player, role) in field.roles(event) {
      status = state.status(player)
      if status.is_out_of_place(role, line.time) {
        flags.push_unique("{whereabouts(player, status.presence, teams)}.")
      }

      state.apply(player, role, line.time)
    }
  }

  flags
}

// A line may speak freely of the players in its own marks, who are checked at their events' times.
fn check_prose(line: Line, teams: Teams, state: Field) -> List<Text> {
  var marked = Set.of(line.corrected_players), flags = List<Text>()
  for event in line.events() { marked.extend(event.players()) }
  for part in line.parts {
    :prose(prose) = part else continue
    for mention in mentions.find(prose, teams) {
      for player in mention.players {
        presence = state.status(player).presence
        if presence == :on_field or marked.has(player) { continue }
        flags.push_unique("{doubt(mention)}{whereabouts(player, presence, teams)}.")
      }
    }
  }

  flags
}

// To say nothing because one of the players was on the field would be to guess that one.
fn doubt(mention: Mention) -> Text {
  if mention.players.size == 1 { return "" }
  "\"{mention.text}\" fits {mention.players.size} players, and "
}

fn whereabouts(player: Player, presence: Presence, teams: Teams) -> Text {
  place = match presence {
    :on_field => "was already on the field"
    :on_bench => "was on the bench"
    :substituted(time) => "had been substituted at {time}"
    :sent_off(time) => "had been sent off at {time}"
  }

  "{teams.describe(player)} {place}"
}
