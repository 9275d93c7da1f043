// The match summary that follows the commentary.
import unicode
import ./account { Account }
import ./events { Card, Goal }
import ./match_time { MatchTime }
import ./scoring
import ./teams { Player, Side, Teams }

data Row { time: MatchTime, side: Side, text: Text }

data Sections {
  goals: List<Row> = [],
  canceled_goals: List<Row> = [],
  cards: List<Row> = [],
  substitutions: List<Row> = [],
  booked: Set<Player> = Set(),
  sent_off: Set<Player> = Set(),
}

// `flagged` has the time of each line that has a flag.
pub fn write(account: Account, teams: Teams, flagged: [MatchTime]) -> List<Text> {
  var rows: List<Text> = [result_line(account, teams)]
  sections = sort_into_sections(account)
  rows += section("Goals", sections.goals, teams)
  rows += section("Canceled goals", sections.canceled_goals, teams)
  rows += section("Cards", sections.cards, teams)
  rows += section("Substitutions", sections.substitutions, teams)
  if not flagged.is_empty() {
    rows += ["", "Flagged lines: {flagged.map(time => "{time}").join(", ")}"]
  }

  rows
}

fn result_line(account: Account, teams: Teams) -> Text {
  line = "Summary: {teams.home.text} {account.latest_score()} {teams.away.text}"
  if account.half_time_score() is some(score) { "{line} (half-time {score})" } else { line }
}

fn sort_into_sections(account: Account) -> Sections {
  var sections = Sections {}
  for line in account.lines {
    for event in line.events() {
      match event {
        :goal(goal) => sections.add_goal(line.time, goal)
        :card(card, player) => sections.add_card(line.time, card, player)
        :substitution(on, _) => {
          sections.substitutions.push(Row {
            time: line.time,
            side: on.side,
            text: event.player_names(),
          })
        }
      }
    }
  }

  sections
}

fn Sections.add_goal(edit self, time: MatchTime, goal: Goal) {
  suffix = if goal.credit.is_own_goal { " (own goal)" } else { "" }
  text = goal.credit.scorer.name.text + suffix
  row = Row { time, side: scoring.credited_side(goal.credit), text }
  if goal.canceled_at is none { @goals.push(row) } else { @canceled_goals.push(row) }
}

fn Sections.add_card(edit self, time: MatchTime, card: Card, player: Player) {
  is_second_yellow = card == :yellow and not @booked.add(player) and not @sent_off.has(player)
  if card == :red or is_second_yellow { @sent_off.add(player) }
  kind = if is_second_yellow { "second yellow, sent off" } else { card.name }
  @cards.push(Row { time, side: player.side, text: "{player.name.text} ({kind})" })
}

fn section(title: Str, rows: [Row], teams: Teams) -> List<Text> {
  if rows.is_empty() { return [] }
  width = max(unicode.display_width(teams.home.text), unicode.display_width(teams.away.text))
  var lines: List<Text> = ["", title]
  for row in rows {
    team = unicode.pad_end(teams.name_of(row.side).text, width)
    lines.push("{row.time.in_margin()}  {team}  {row.text}")
  }

  lines
}
