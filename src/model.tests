// Compares all that's printed for generated matches with a slow, plain model, which calls none of
// the code.
import random { Rng }
import ./helpers { early_full_time, late_half_time, mistakes_in, pick, report_on }

// These are in match order.
table When        | text: Str {
  early           | "9'"
  added           | "45+2'"
  added_later     | "45+10'"
  half_time       | "HT"
  second_half     | "46'"
  late            | "90+2'"
  extra_time      | "ET"
  extra_early     | "91'"
  extra_added     | "105+3'"
  extra_half_time | "ETHT"
  extra_restart   | "106'"
  extra_late      | "120+1'"
  full_time       | "FT"
}

fn When.is_in_extra_time(self) -> Bool { Int(self) >= Int(When.extra_time) and self != :full_time }

table Who | full_name: Str | typed: Str   | number: Int | is_home: Bool | starts: Bool {
  ashby   | "Tom Ashby"    | "ashby"      | 4           | true          | true
  marco   | "Marco Silva"  | "M. Silva"   | 9           | true          | true
  park    | "Jin Park"     | "Park"       | 12          | true          | false
  novak   | "Ed Novak"     | "5"          | 5           | false         | true
  rui     | "Rui Silva"    | "9 (Rovers)" | 9           | false         | true
  oneil   | "Sean O'Neil"  | "oneil"      | 15          | false         | false
}

// The ways to call a player by nickname, with or without a mark.
table by_nickname(who: Who) -> List<Text> {
  :ashby         => ["Tank", "Tank Tom Ashby"]
  :marco         => ["Zé", "Ze Silva"]
  :park          => ["SPARKY", "Sparky Park"]
  :novak         => ["Bull", "Bull E. Novak"]
  :rui or :oneil => []
}

// How one entry's marks name each player.
type Spellings = Map<Who, Text>

fn team(is_home: Bool) -> Text {
  if is_home { "Town" } else { "Park Rovers" }
}

fn Who.described(self) -> Text { "{@full_name} ({team(@is_home)} {@number})" }

type Act = goal | own_goal | yellow | red | replaces(Who)
data Deed { act: Act, who: Who }

fn Deed.is_goal(self) -> Bool { @act is :goal | :own_goal }

// What a message calls each kind of deed, and the words that a cancellation may name it by.
table Sort | noun: Str      | keywords: List<Text> {
  goal     | "goal"         | ["", "goal "]
  card     | "card"         | ["card "]
  sub      | "substitution" | ["sub "]
}

table sort_of(act: Act) -> Sort {
  :goal or :own_goal => :goal
  :yellow or :red    => :card
  :replaces(_)       => :sub
}

fn Deed.is_for_home(self) -> Bool { @who.is_home != (@act == :own_goal) }

fn Deed.players(self) -> List<Who> {
  if @act is :replaces(off) { [@who, off] } else { [@who] }
}

fn Deed.names(self) -> Text { @players().map(who => Text(who.full_name)).join(" for ") }

table wording(act: Act) -> (Str, Str) {
  :goal        => ("goal", "Goal")
  :own_goal    => ("own goal", "Own goal")
  :yellow      => ("yellow", "Yellow card")
  :red         => ("red", "Red card")
  :replaces(_) => ("sub", "Substitution")
}

fn Deed.mark(self, spellings: Spellings) -> Text {
  "{wording(@act).0}: {@players().map(who => spellings[who]).join(" for ")}"
}

fn Deed.credit(self) -> Text {
  match sort_of(@act) {
    :goal => "{@who.full_name}'s {wording(@act).0}"
    :card => "{@who.full_name}'s {wording(@act).0} card"
    :sub => @names()
  }
}

data Target { when: When, number: Int? }

fn Target.text(self) -> Text {
  if @number is some(n) { "{@when.text}#{n}" } else { @when.text }
}

// A piece of a sentence.
type Phrase =
  | score
  | mention(Who, words: Text)
  | mention_of_silva
  | text_mark(Who)
  | report(Deed)
  | add(When, Deed)
  | cancel(Sort, keyword: Text, Target)
  | change(Target, Deed)
  | mark_on_silva(Text)  // This holds all of the mark that comes before the name.

fn Phrase.typed(self, spellings: Spellings) -> Text {
  match self {
    :score => "\{score}"
    :mention(_, words) => words
    :mention_of_silva => "Silva"
    :text_mark(who) => "\{text: {who.full_name}}"
    :report(deed) => "\{{deed.mark(spellings)}}"
    :add(when, deed) => "\{add {when.text} {deed.mark(spellings)}}"
    :cancel(_, keyword, target) => "\{cancel {keyword}{target.text()}}"
    :change(target, deed) => "\{change {target.text()} to {deed.mark(spellings)}}"
    :mark_on_silva(start) => "\{{start} Silva}"
  }
}

fn entry(when: When, phrases: [Phrase], spellings: Spellings) -> Text {
  "{when.text} Now{phrases.map(phrase => ", {phrase.typed(spellings)}").join("")}"
}

// An event as it stands, and the index of the row that it's printed on.
data Fact { row: Int, when: When, deed: Deed, canceled_at: When? = none, notes: List<Text> = [] }

type Item = words(Text) | score | fact(Int)

data Row {
  when: When,
  items: List<Item> = [],
  added_at: When? = none,
  mentions: List<List<Who>> = [],
  corrected: List<Who> = [],
}

// Both lists are in the order of their typing.
data Model { rows: List<Row> = [], facts: List<Fact> = [] }

type Refused = unreadable(Text) | inapplicable(Text)

// A phrase that's refused changes nothing.
fn Model.type_in(edit self, row: Int, phrase: Phrase) {
  now = @rows[row].when
  match phrase {
    :score => @rows[row].items.push(:score)
    :mention(who, words) => @mention(row, words, [who])
    :mention_of_silva => @mention(row, "Silva", [:marco, :rui])
    :text_mark(who) => @rows[row].items.push(:words(who.full_name))
    :report(deed) => @report(row, deed)
    :add(when, deed) if when == now => @report(row, deed)
    :add(when, deed) => {
      check_is_past(when, now)
      @rows.push(Row { when, added_at: now })
      @report(@rows.size - 1, deed)
      @note_correction(row, deed.names(), deed.players())
    }
    :cancel(sort, _, target) => {
      at = @standing_fact(sort, target, now)
      deed = @facts[at].deed
      @facts[at].canceled_at = now
      @facts[at].notes.push("{deed.credit()} was canceled at {now.text}.")
      @note_correction(row, deed.credit(), deed.players())
    }
    :change(target, deed) => {
      at = @standing_fact(sort_of(deed.act), target, now)
      former = @facts[at].deed
      if deed == former { fail Refused.inapplicable("that's already {deed.credit()}") }
      @facts[at].deed = deed
      @facts[at].notes.push("Changed at {now.text} from {former.credit()} to {deed.credit()}.")
      @note_correction(row, deed.names(), former.players() + deed.players())
    }
    :mark_on_silva(_) => {
      fail Refused.unreadable(`"Silva" could be Marco Silva (Town 9) or Rui Silva (Park Rovers 9)`)
    }
  }
}

fn Model.mention(edit self, row: Int, words: Str, players: [Who]) {
  @rows[row].items.push(:words(words))
  @rows[row].mentions.push(players)
}

fn Model.note_correction(edit self, row: Int, words: Str, players: [Who]) {
  @rows[row].items.push(:words(words))
  @rows[row].corrected.extend(players)
}

fn Model.report(edit self, row: Int, deed: Deed) {
  items = @rows[row].items
  first_goal = items.find_where(item => item is :fact(at) and @facts[at].deed.is_goal())
  if deed.is_goal() and first_goal is some(start) and items[start..].has(:score) {
    fail Refused.unreadable(`{score} is between two goals, so give each goal an entry of its own`)
  }

  @rows[row].items.push(:fact(@facts.size))
  @facts.push(Fact { row, when: @rows[row].when, deed })
}

fn check_is_past(when: When, now: When) {
  if Int(when) > Int(now) {
    fail Refused.unreadable("an entry at {now.text} can't correct {when.text}, which is later")
  }
}

// `times` has each entry's own time, in the order of their typing.
fn break_mistake(times: [When], at: Int) -> Text? {
  has_begun = times[..at].any(when => when.is_in_extra_time())
  is_to_come = times[at..].any(when => when.is_in_extra_time())
  match times[at] {
    :full_time if is_to_come and not has_begun => early_full_time
    :half_time if has_begun => late_half_time
    else => none
  }
}

fn Model.standing_fact(self, sort: Sort, target: Target, now: When) -> Int {
  check_is_past(target.when, now)
  time = target.when.text
  var reported = List<Int>()
  for at, fact in @facts {
    if fact.when == target.when and sort_of(fact.deed.act) == sort { reported.push(at) }
  }

  if reported.is_empty() {
    fail Refused.inapplicable("no {sort.noun} at {time} has been reported so far")
  }

  if reported.size > 1 and target.number is none {
    var list = ""
    for index, at in reported {
      list.add("{if index == 0 { ":" } else { "," }} #{index + 1} is {@facts[at].deed.credit()}")
      if @facts[at].canceled_at is not none { list.add(" (canceled)") }
    }

    fail Refused.inapplicable(
      "{reported.size} {sort.noun}s were reported at {time}, so say which, as in {time}#2{list}"
    )
  }

  found = reported.get((target.number else 1) - 1)
    else fail Refused.inapplicable("no {sort.noun} at {target.text()} has been reported so far")
  if @facts[found].canceled_at is some(when) {
    fail Refused.inapplicable("the {sort.noun} at {time} was already canceled at {when.text}")
  }

  found
}

// What was canceled is as if it had never been typed, for everything that comes after it.
fn standing(facts: [Fact]) -> List<Fact> { facts.filter(fact => fact.canceled_at is none) }

fn score_after(facts: [Fact]) -> Text {
  goals = standing(facts).filter(fact => fact.deed.is_goal())
  home = goals.count(goal => goal.deed.is_for_home())
  "{home}-{goals.size - home}"
}

fn count_of(act: Act, who: Who, past: [Fact]) -> Int {
  past.count(fact => fact.deed == Deed { act, who })
}

fn sent_off_at(who: Who, past: [Fact]) -> When? {
  for at, fact in past {
    so_far = past[..at + 1]
    if count_of(:red, who, so_far) == 1 or count_of(:yellow, who, so_far) == 2 { return fact.when }
  }

  none
}

// A red card may be marked again in the minute when a booked player was sent off.
fn is_same_dismissal(fact: Fact, past: [Fact]) -> Bool {
  Deed { act, who } = fact.deed
  act == :red and sent_off_at(who, past) == fact.when and count_of(:yellow, who, past) > 0
}

const on_field = "was already on the field"
const on_bench = "was on the bench"

fn whereabouts(who: Who, past: [Fact]) -> Text {
  if sent_off_at(who, past) is some(when) { return "had been sent off at {when.text}" }
  came_on = past.find_last_where(fact => fact.deed.who == who and fact.deed.act is :replaces(_))
  if came_on is none and not who.starts { return on_bench }
  went_off = past[(came_on else 0)..].first_where(fact => fact.deed.act == :replaces(who))
  if went_off is some(fact) { "had been substituted at {fact.when.text}" } else { on_field }
}

fn flag_unless(expected: Str, who: Who, past: [Fact]) -> List<Text> {
  actual = whereabouts(who, past)
  if actual == expected { [] } else { ["{who.described()} {actual}."] }
}

fn flags_for(fact: Fact, past: [Fact]) -> List<Text> {
  who = fact.deed.who
  match fact.deed.act {
    :replaces(off) => flag_unless(on_bench, who, past) + flag_unless(on_field, off, past)
    :red if is_same_dismissal(fact, past) => []
    else => flag_unless(on_field, who, past)
  }
}

// `own` has the row's facts, and `past` the standing ones of the rows above it.
fn Row.flags(self, own: [Fact], past: [Fact]) -> List<Text> {
  var flags = Set<Text>()
  for at, fact in own { flags.extend(flags_for(fact, past + standing(own[..at]))) }
  for players in @mentions {
    doubt = if players.size == 2 { `"Silva" fits 2 players, and ` } else { "" }
    for who in players {
      if @corrected.has(who) or own.any(fact => fact.deed.players().has(who)) { continue }
      flags.extend(flag_unless(on_field, who, past).map(flag => "{doubt}{flag}"))
    }
  }

  flags.keys()
}

fn Model.sentence(self, row: Row, score: Str) -> Text {
  if row.added_at is not none and row.items[0] is :fact(at) {
    return "{wording(@facts[at].deed.act).1}: {@facts[at].deed.names()}."
  }

  "Now"
    + row.items
      .map(item => match item {
        :words(words) => ", {words}"
        :score => ", {score}"
        :fact(at) => ", {@facts[at].deed.names()}"
      })
      .join("")
}

fn Model.printed(self) -> Text {
  var output = "Town v Park Rovers\n\n", past = List<Fact>(), flagged = List<Text>()
  for when in When.all {
    for at, row in @rows {
      if row.when != when { continue }
      own = @facts.filter(fact => fact.row == at)
      flags = row.flags(own, standing(past))
      past.extend(own)

      margin = "{when.text.pad_start(7)}  {score_after(past)}  "
      indent = " ".repeat(margin.size)
      output.add("{margin}{@sentence(row, score_after(past))}\n")
      if row.added_at is some(time) { output.add("{indent}* Added at {time.text}.\n") }
      for note in own.flat_map(fact => fact.notes) { output.add("{indent}* {note}\n") }
      for flag in flags { output.add("{indent}! {flag}\n") }
      if not flags.is_empty() { flagged.push(when.text) }
    }
  }

  output + (if @rows.is_empty() { "" } else { "\n" }) + summary(past, flagged, @has_had_half_time())
}

fn Model.has_had_half_time(self) -> Bool { @rows.any(row => Int(row.when) >= Int(When.half_time)) }

const titles: List<Text> = [
  "Goals",
  "Canceled goals",
  "Cards",
  "Canceled cards",
  "Substitutions",
  "Canceled substitutions",
]

fn summary(facts: [Fact], flagged: [Text], has_had_half_time: Bool) -> Text {
  first_half = facts.filter(fact => Int(fact.when) <= Int(When.half_time))
  var output = "Summary: Town {score_after(facts)} Park Rovers"
  output.add(if has_had_half_time { " (half-time {score_after(first_half)})\n" } else { "\n" })
  for title in titles {
    var rows = ""
    for at, fact in facts {
      past = standing(facts[..at])
      if fact.canceled_at is none and is_same_dismissal(fact, past) { continue }
      (section, suffix) = listing(fact, past)
      name = team(fact.deed.is_for_home()).pad_end(11)
      if section == title {
        rows.add("{fact.when.text.pad_start(7)}  {name}  {fact.deed.names()}{suffix}\n")
      }
    }

    if not rows.is_empty() { output.add("\n{title}\n{rows}") }
  }

  if not flagged.is_empty() { output.add("\nFlagged lines: {flagged.join(", ")}\n") }
  output
}

// The section of the summary that a fact is in, and what follows its names there.
fn listing(fact: Fact, past: [Fact]) -> (Text, Text) {
  stands = fact.canceled_at is none
  goals = if stands { "Goals" } else { "Canceled goals" }
  cards = if stands { "Cards" } else { "Canceled cards" }
  who = fact.deed.who
  match fact.deed.act {
    :goal => (goals, "")
    :own_goal => (goals, " (own goal)")
    :yellow if stands and count_of(:yellow, who, past) == 1 and sent_off_at(who, past) is none => {
      ("Cards", " (second yellow, sent off)")
    }
    :yellow => (cards, " (yellow)")
    :red => (cards, " (red)")
    :replaces(_) => (if stands { "Substitutions" } else { "Canceled substitutions" }, "")
  }
}

fn any_spellings(edit rng: Rng) -> Spellings {
  var spellings: Spellings = Map()
  for who in Who.all {
    spellings[who] = pick(edit rng, by_nickname(who) + [Text(who.typed)])
  }

  spellings
}

fn any_deed(edit rng: Rng) -> Deed {
  who = pick(edit rng, Who.all)
  teammate = pick(edit rng, Who.all.filter(other => other.is_home == who.is_home and other != who))
  acts = [Act.goal, :goal, :own_goal, :yellow, :red, :replaces(teammate), :replaces(teammate)]
  Deed { act: pick(edit rng, acts), who }
}

// This is usually a time that has such a deed, since most corrections would be refused otherwise.
fn any_target(edit rng: Rng, model: Model, sort: Sort) -> Target {
  times = model.facts.filter(fact => sort_of(fact.deed.act) == sort).map(fact => fact.when)
  any_time = pick(edit rng, When.all)
  when = pick(edit rng, times + [any_time])
  number = rng.below(times.count(time => time == when) + 2)
  Target { when, number: if number == 0 { none } else { number } }
}

fn any_phrase(edit rng: Rng, model: Model) -> Phrase {
  starts: List<Text> = [
    "goal:",
    "own goal:",
    "yellow:",
    "red:",
    "sub: Park for",
    "add 9 goal:",
    "change 9 to goal:",
    "change 9 to red:",
    "change 9 to sub: Park for",
  ]
  match rng.below(19) {
    0 => :score
    1 | 2 => {
      who = pick(edit rng, Who.all)
      :mention(who, pick(edit rng, by_nickname(who) + [Text(who.full_name)]))
    }
    3 => :mention_of_silva
    4 => :text_mark(pick(edit rng, Who.all))
    5 | 6 => :add(pick(edit rng, When.all), any_deed(edit rng))
    7..=9 => {
      sort = pick(edit rng, Sort.all)
      :cancel(sort, pick(edit rng, sort.keywords), any_target(edit rng, model, sort))
    }
    10..=13 => {
      deed = any_deed(edit rng)
      :change(any_target(edit rng, model, sort_of(deed.act)), deed)
    }
    14 => :mark_on_silva(pick(edit rng, starts))
    else => :report(any_deed(edit rng))
  }
}

// A file with mistakes, and what has to be said of them.
data Faulty { entries: List<Text> = [], mistakes: List<Text> = [] }

// One match is typed four times: with only what the model accepts, with the phrases that can't be
// applied too, with the misplaced breaks too, and with the phrases that can't be read too.
fn check_match(edit rng: Rng, choices: [When], size: Int) {
  times = List.filled_by(size, _ => pick(edit rng, choices))
  var model = Model {}, valid = List<Text>()
  var inapplicable = Faulty {}, misplaced = Faulty {}, unreadable = Faulty {}
  for at, when in times {
    spellings = any_spellings(edit rng)
    if break_mistake(times, at) is some(message) {
      misplaced.expect_next(message)
      misplaced.entries.push(entry(when, [:score], spellings))
      unreadable.entries.push(entry(when, [:score], spellings))
      continue
    }

    row = model.rows.size
    model.rows.push(Row { when })
    var accepted = List<Phrase>(), readable = List<Phrase>()
    for _ in 0..=rng.below(5) {
      phrase = any_phrase(edit rng, model)
      model.type_in(row, phrase) catch refused {
        match refused {
          :inapplicable(message) => {
            inapplicable.expect_next(message)
            readable.push(phrase)
          }
          :unreadable(message) => {
            unreadable.expect_next(message)
            unreadable.entries.push(entry(when, readable + [phrase], spellings))
          }
        }

        continue
      }

      accepted.push(phrase)
      readable.push(phrase)
    }

    valid.push(entry(when, accepted, spellings))
    inapplicable.entries.push(entry(when, readable, spellings))
    misplaced.entries.push(entry(when, readable, spellings))
    unreadable.entries.push(entry(when, readable, spellings))
  }

  expect report_on(valid.map(text => text[..])) == model.printed()

  // The breaks are only looked at once every entry has been read, and the corrections after that.
  if misplaced.mistakes.is_empty() { misplaced.mistakes = inapplicable.mistakes }
  if unreadable.mistakes.is_empty() { unreadable.mistakes = misplaced.mistakes }
  for file in [inapplicable, misplaced, unreadable] {
    expect mistakes_in(file.entries.map(text => text[..])) == file.mistakes
  }
}

// Expects a mistake in the entry that's added next. The first entry is on line 7.
fn Faulty.expect_next(edit self, message: Str) { @mistakes.push("{@entries.size + 7}: {message}") }

// The short matches come first, so that a failure is shown on a short one if it can be.
test "the account, the summary and the mistakes match the model" (seed: u64) {
  var rng = random.new(seed)
  without_extra_time = When.all.filter(when => not when.is_in_extra_time())
  for size in [0, 1, 2, 3, 5, 8, 13, 21, 40] {
    check_match(edit rng, without_extra_time, size)
    check_match(edit rng, When.all, size)
  }
}
