// The team sheets and the helpers that several files of tests use.
import random { Rng }
import ./nicknames
import ./report
import ./teams { Name, Player, Side }

// This takes up six lines, so the first entry is on line 7.
pub const team_sheets = """
  home: Town
  starting: 4 Tom Ashby = Tank, 7 Ben Okafor, 9 Marco Silva = Zé
  bench: 12 Jin Park = Sparky, 14 Luuk de Jong
  away: Park Rovers
  starting: 5 Ed Novak = Bull, 8 Jan Müller, 9 Rui Silva
  bench: 15 Sean O'Neil
  """

// These have no nicknames, and no name fits two players. The first entry is on line 6.
pub const plain_sheets = """
  home: Town
  starting: 4 Tom Ashby, 7 Ben Okafor
  bench: 12 Jin Park, 14 Leo Brandt
  away: Rovers
  starting: 5 Ed Novak, 9 Rui Silva
  """

// These two add a line of players to the last team on the sheets, which is always the away team. So
// the entries start one line later.
pub fn with_away_starters(players: Str, sheets: Str = team_sheets) -> Text {
  "{sheets}\nstarting: {players}"
}

pub fn with_away_bench(players: Str, sheets: Str = team_sheets) -> Text {
  "{sheets}\nbench: {players}"
}

pub const early_full_time: Text =
  "FT is the end of the whole match, but an entry in extra time follows: "
    + "write ET for the break before extra time, and stoppage time like 90+3"

pub const late_half_time: Text =
  "HT is the break after 45 minutes, but this follows an entry in extra time: "
    + "write ETHT, or move the entry up if it's a late one for the first break"

fn match_file(entries: [Str], sheets: Str) -> Text { "{sheets}\n{entries.join("\n")}" }

pub fn report_on(entries: [Str], sheets: Str = team_sheets) -> Text {
  report.write(match_file(entries, sheets))
}

// The lines of commentary that are printed for these entries, without their indentation.
pub fn printed(entries: [Str], sheets: Str = team_sheets) -> List<Text> {
  output = report_on(entries, sheets)
  commentary = output.split_text("\n\n").get(1) else panic("the commentary follows the heading")
  commentary.lines().map(line => Text(line.trim()))
}

pub fn mistakes_in(entries: [Str], sheets: Str = team_sheets) -> List<Text> {
  mistakes_in_file(match_file(entries, sheets))
}

// Each mistake, after the number of its line.
pub fn mistakes_in_file(file: [u8]) -> List<Text> {
  _ = report.write(file) catch refusal {
    return refusal.mistakes.map(mistake => "{mistake.line_number}: {mistake.message}")
  }

  []
}

pub fn summary_of(entries: [Str]) -> Text {
  output = report_on(entries)
  "Summary:{output.cut_text("\nSummary:").1 else panic("every report has a summary")}"
}

pub fn starter(side: Side, number: Int, name: Str, nickname: Str = "") -> Player {
  Player {
    side,
    number,
    name: Frozen.of(Name(name)),
    nickname: nicknames.read(nickname),
    is_starter: true,
  }
}

pub fn pick<T: Copy>(edit rng: Rng, choices: [T]) -> T { choices[rng.below(choices.size)] }
