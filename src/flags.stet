// Finds the lines that involve a player who wasn't on the field at the time.
import ./field { Field, Presence }
import ./lines { Line }
import ./teams { Player, Teams }

// Returns the flags for each line. The lines have to be in match order.
pub fn find(lines: [Line], teams: Teams) -> List<List<Text>> {
  var state = Field.at_kickoff(teams.players), flags = List<List<Text>>()
  for line in lines { flags.push(play_events(line, teams, edit state)) }
  flags
}

// An event that's flagged still takes effect as far as it can, since the commentary reports it.
fn play_events(line: Line, teams: Teams, edit state: Field) -> List<Text> {
  var flags = List<Text>()
  for event in line.events() {
    for (player, role) in field.roles(event) {
      status = state.status(player)
      if status.is_out_of_place(role, line.time) {
        flags.push_unique("{whereabouts(player, status.presence, teams)}.")
      }

      state.apply(player, role, line.time)
    }
  }

  flags
}

fn whereabouts(player: Player, presence: Presence, teams: Teams) -> Text {
  place = match presence {
    :on_field => "was already on the field"
    :on_bench => "was on the bench"
    :substituted(time) => "had been substituted at {time}"
    :sent_off(time) => "had been sent off at {time}"
  }

  "{teams.describe(player)} {place}"
}
