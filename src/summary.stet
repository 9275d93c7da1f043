// The match summary that follows the commentary.
import unicode
import ./account { Account }
import ./events { Card, Credit, Event }
import ./field { Field, Status, status_after }
import ./flags
import ./lines { Line, Part }
import ./match_time { MatchTime }
import ./scoring
import ./teams { Player, Side, Teams }

data Row { time: MatchTime, side: Side, text: Text }

data Sections {
  goals: List<Row> = [],
  canceled_goals: List<Row> = [],
  cards: List<Row> = [],
  canceled_cards: List<Row> = [],
  substitutions: List<Row> = [],
  canceled_substitutions: List<Row> = [],
}

// `flagged` has the time of each line that has a flag.
pub fn write(account: Account, teams: Teams, flagged: [MatchTime]) -> List<Text> {
  var rows: List<Text> = [result_line(account, teams)]
  sections = sort_into_sections(account, teams)
  rows += section("Goals", sections.goals, teams)
  rows += section("Canceled goals", sections.canceled_goals, teams)
  rows += section("Cards", sections.cards, teams)
  rows += section("Canceled cards", sections.canceled_cards, teams)
  rows += section("Substitutions", sections.substitutions, teams)
  rows += section("Canceled substitutions", sections.canceled_substitutions, teams)
  if not flagged.is_empty() {
    rows += ["", "Flagged lines: {flagged.map(time => "{time}").join(", ")}"]
  }

  rows
}

fn result_line(account: Account, teams: Teams) -> Text {
  line = "Summary: {teams.home.text} {account.latest_score()} {teams.away.text}"
  if account.half_time_score() is some(score) { "{line} (half-time {score})" } else { line }
}

spec type Section =
  | goals
  | canceled_goals
  | cards
  | canceled_cards
  | substitutions
  | canceled_substitutions

// The section and the team that a part of a line has to be listed under.
spec fn heading_for(part: Part) -> (Section, Side)? {
  :event(event) = part else return none
  stands = event.canceled_at is none
  match event.action {
    :goal(credit) => {
      is_for_home = (credit.scorer.side == :home) != credit.is_own_goal
      side: Side = if is_for_home { :home } else { :away }
      (if stands { :goals } else { :canceled_goals }, side)
    }
    :card(_, player) => (if stands { :cards } else { :canceled_cards }, player.side)
    :substitution(on, _) => (if stands { :substitutions } else { :canceled_substitutions }, on.side)
  }
}

spec fn rows_for(part: Part, time: MatchTime, wanted: Section) -> [(MatchTime, Side)] {
  if heading_for(part) is some((kind, side)) and kind == wanted { [(time, side)] } else { [] }
}

// Here and below, `above` is the lines before a line, and `earlier` is its parts before this one.
spec fn status_at(player: Player, earlier: [Part], time: MatchTime, above: [Line]) -> Status {
  status_after(player, above)
    .after_roles(player, earlier.flat_map(part => field.roles_in(part)), time)
}

// Whether this is a standing red card for a booked player who was already sent off at this time.
spec fn repeats_dismissal(part: Part, earlier: [Part], time: MatchTime, above: [Line]) -> Bool {
  :event(Event { action: :card(:red, player), canceled_at: none, .. }) = part else return false
  status_at(player, earlier, time, above) == Status { presence: :sent_off(time), is_booked: true }
}

spec fn rows_for_parts(
  parts: [Part],
  time: MatchTime,
  above: [Line],
  wanted: Section,
) -> [(MatchTime, Side)] {
  last = parts.last() else return []
  earlier = parts[..parts.size - 1]
  rows_for_parts(earlier, time, above, wanted)
    + if repeats_dismissal(last, earlier, time, above) { [] } else { rows_for(last, time, wanted) }
}

spec fn rows_for_lines(lines: [Line], wanted: Section) -> [(MatchTime, Side)] {
  last = lines.last() else return []
  above = lines[..lines.size - 1]
  rows_for_lines(above, wanted) + rows_for_parts(last.parts, last.time, above, wanted)
}

// A red card for a player who was already sent off either has no row, or is on a flagged line.
pub proof fn second_dismissal_is_flagged(line: Line, at: Size, above: [Line], teams: Teams) {
  require at < line.parts.size
  claim if line.parts[at] is :event(Event { action: :card(:red, player), canceled_at: none, .. })
      and status_at(player, line.parts[..at], line.time, above).presence is :sent_off(_) {
    repeats_dismissal(line.parts[at], line.parts[..at], line.time, above)
      or flags.needs_flag(line, above, teams)
  }

  // The flags go by a line's roles, where the card follows those of the earlier parts.
  before = line.parts[..at].flat_map(part => field.roles_in(part))
  prove field.roles_on(line)[..before.size] == before
}

spec fn Sections.listed(self, wanted: Section) -> [(MatchTime, Side)] {
  rows = match wanted {
    :goals => @goals
    :canceled_goals => @canceled_goals
    :cards => @cards
    :canceled_cards => @canceled_cards
    :substitutions => @substitutions
    :canceled_substitutions => @canceled_substitutions
  }

  rows.map(row => (row.time, row.side))
}

spec fn Sections.goals_for(self, side: Side) -> Int { @goals.count(row => row.side == side) }

fn sort_into_sections(account: Account, teams: Teams) -> Sections {
  // Each event but a repeated dismissal has one row, in the commentary's order, with its time and
  // its team.
  claim every kind: Section { result.listed(kind) == rows_for_lines(account.lines, kind) }

  // So a reader who counts the goals that are listed gets the result.
  claim every side: Side {
    result.goals_for(side) == scoring.goals_for(account.lines, side)
  }

  var sections = Sections {}, state = Field.at_kickoff(teams.players)
  for at, line in account.lines {
    // The sections have the rows for the lines above this one.
    invariant every kind: Section {
      sections.listed(kind) == rows_for_lines(account.lines[..at], kind)
    }

    sections.add_line(line, edit state, proof_only(account.lines[..at]))
  }

  sections
}

fn Sections.add_line(edit self, line: Line, edit state: Field, above: ProofOnly<[Line]>) {
  proved require every player: Player { state.recorded(player) == status_after(player, above) }
  claim every player: Player {
    state.recorded(player) == status_at(player, line.parts, line.time, above)
  }

  claim every kind: Section {
    @listed(kind) == (old self).listed(kind) + rows_for_parts(line.parts, line.time, above, kind)
  }

  claim every side: Side {
    @goals_for(side) == (old self).goals_for(side) + scoring.goals_in(line.parts, side)
  }

  for at, part in line.parts {
    invariant every kind: Section {
      @listed(kind)
        == (old self).listed(kind) + rows_for_parts(line.parts[..at], line.time, above, kind)
    }

    invariant every player: Player {
      state.recorded(player) == status_at(player, line.parts[..at], line.time, above)
    }

    invariant every side: Side {
      @goals_for(side) == (old self).goals_for(side) + scoring.goals_in(line.parts[..at], side)
    }

    :event(event) = part else continue
    stands = event.canceled_at is none
    match event.action {
      :goal(credit) => @add_goal(line.time, credit, stands)
      :card(card, player) if stands => {
        @add_card(line.time, card, player, state.status(player))
        state.apply(player, :is_shown(card), line.time)
      }
      :card(card, player) => @canceled_cards.push(card_row(line.time, player, card.name))
      :substitution(on, off) => {
        row = Row { time: line.time, side: on.side, text: event.action.player_names() }
        if stands {
          @substitutions.push(row)
          state.apply(on, :comes_on, line.time)
          state.apply(off, :goes_off, line.time)
        } else {
          @canceled_substitutions.push(row)
        }
      }
    }
  }
}

fn Sections.add_goal(edit self, time: MatchTime, credit: Credit, stands: Bool) {
  suffix = if credit.is_own_goal { " (own goal)" } else { "" }
  text = credit.scorer.name.text + suffix
  row = Row { time, side: scoring.credited_side(credit), text }
  if stands { @goals.push(row) } else { @canceled_goals.push(row) }
}

// `before` is the player's status as the card is shown.
fn Sections.add_card(edit self, time: MatchTime, card: Card, player: Player, before: Status) {
  if before.is_same_dismissal(card, time) { return }
  kind = if before.is_second_yellow(card) { "second yellow, sent off" } else { card.name }
  @cards.push(card_row(time, player, kind))
}

fn card_row(time: MatchTime, player: Player, kind: Str) -> Row {
  Row { time, side: player.side, text: "{player.name.text} ({kind})" }
}

fn section(title: Str, rows: [Row], teams: Teams) -> List<Text> {
  if rows.is_empty() { return [] }
  width = max(unicode.display_width(teams.home.text), unicode.display_width(teams.away.text))
  var lines: List<Text> = ["", title]
  for row in rows {
    team = unicode.pad_end(teams.name_of(row.side).text, width)
    lines.push("{row.time.in_margin()}  {team}  {row.text}")
  }

  lines
}
