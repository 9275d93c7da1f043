// Compares the report on generated matches with a slow, plain model, which calls none of the code.
import ./helpers { mistakes_in, printed, summary_of, team_sheets }

// These are in match order.
table When    | text: Str {
  early       | "9'"
  added       | "45+10'"
  half_time   | "HT"
  second_half | "46'"
  late        | "90+2'"
}

table Who | full_name: Str | is_home: Bool | starts: Bool {
  ashby   | "Tom Ashby"    | true          | true
  park    | "Jin Park"     | true          | false
  novak   | "Ed Novak"     | false         | true
  oneil   | "Sean O'Neil"  | false         | false
}

fn teammate(who: Who) -> Who {
  match who {
    :ashby => :park
    :park => :ashby
    :novak => :oneil
    :oneil => :novak
  }
}

type Act = goal | own_goal | yellow | red | comes_on | is_mentioned

// A correction's number picks one of the goals that stand when it's typed.
type Step =
  | report(When, Act, Who)
  | add(When, Act, Who)
  | cancel(u8)
  | change(u8, is_own_goal: Bool, Who)

data Fact { when: When, act: Act, who: Who, is_canceled: Bool = false }

fn Fact.is_goal(self) -> Bool { @act is :goal | :own_goal }

fn Fact.mark(self) -> Text {
  match @act {
    :goal => "goal: {@who.name}"
    :own_goal => "own goal: {@who.name}"
    :yellow | :red => "{@act.name}: {@who.name}"
    :comes_on => "sub: {@who.name} for {teammate(@who).name}"
    :is_mentioned => panic("a mention has no mark")
  }
}

// The facts as they stand, in the order of their typing, and the entries that were typed.
data Model { facts: List<Fact> = [], entries: List<Text> = [], corrections: Int = 0 }

fn Model.take_step(edit self, step: Step) {
  match step {
    :report(when, act, who) | :add(when, act, who) => {
      fact = Fact { when, act, who }
      @facts.push(fact)
      if act == :is_mentioned {
        @entries.push("{when.text} {who.full_name} runs.")
      } else if step is :add(_, _, _) {
        @correct("add {when.text} {fact.mark()}")
      } else {
        @entries.push("{when.text} \{{fact.mark()}}")
      }
    }
    :cancel(pick) => {
      at = @standing_goal(pick) else return
      @facts[at].is_canceled = true
      @correct("cancel {@reference(at)}")
    }
    :change(pick, is_own_goal, who) => {
      at = @standing_goal(pick) else return
      changed = Fact { ..@facts[at], act: if is_own_goal { :own_goal } else { :goal }, who }
      if changed == @facts[at] { return }
      @facts[at] = changed
      @correct("change {@reference(at)} to {changed.mark()}")
    }
  }
}

fn Model.correct(edit self, mark: Str) {
  @entries.push("FT \{{mark}}")
  @corrections += 1
}

fn Model.standing_goal(self, pick: u8) -> Int? {
  var standing = List<Int>()
  for at, fact in @facts {
    if fact.is_goal() and not fact.is_canceled { standing.push(at) }
  }

  if standing.is_empty() { none } else { standing[Int(pick) % standing.size] }
}

fn Model.reference(self, at: Int) -> Text {
  when = @facts[at].when
  "{when.text}#{@facts[..at + 1].count(fact => fact.is_goal() and fact.when == when)}"
}

fn score_after(facts: [Fact]) -> Text {
  goals = facts.filter(fact => fact.is_goal() and not fact.is_canceled)
  home = goals.count(goal => goal.who.is_home == (goal.act == :goal))
  "{home}-{goals.size - home}"
}

fn is_sent_off(who: Who, past: [Fact]) -> Bool {
  past.any(fact => fact.who == who and fact.act == :red)
    or past.count(fact => fact.who == who and fact.act == :yellow) >= 2
}

// With two players on a team, each substitution brings one on and takes the other off.
fn is_on_field(who: Who, past: [Fact]) -> Bool {
  latest = past.last_where(fact => fact.act == :comes_on and fact.who.is_home == who.is_home)
  not is_sent_off(who, past) and if latest is some(sub) { sub.who == who } else { who.starts }
}

fn is_flagged(fact: Fact, past: [Fact]) -> Bool {
  who = fact.who
  if fact.act == :comes_on {
    has_played = who.starts or past.any(each => each.who == who and each.act == :comes_on)
    return has_played or is_sent_off(who, past) or not is_on_field(teammate(who), past)
  }

  // A red card may be marked again in the minute when a booked player was sent off.
  repeats_dismissal = fact.act == :red
    and is_sent_off(who, past)
    and not is_sent_off(who, past.filter(each => each.when != fact.when))
    and past.any(each => each.who == who and each.act == :yellow)
  not is_on_field(who, past) and not repeats_dismissal
}

test "times, scores, players, flags and the summary match the model" (steps: List<Step>) {
  var model = Model {}
  for step in steps { model.take_step(step) }
  facts = When.all.flat_map(when => model.facts.filter(fact => fact.when == when))
  entries: List<Str> = model.entries.map(entry => entry[..])

  var lines = List<Text>(), flagged = Set<Int>()
  for row in printed(["0 Kick-off."] + entries)[1..] {
    if row.starts_with("! ") {
      flagged.add(lines.size - 1)
    } else if not row.starts_with("* ") {
      lines.push(row)
    }
  }

  expect lines.size == facts.size + model.corrections
  for at, fact in facts {
    expect lines[at].starts_with("{fact.when.text}  {score_after(facts[..at + 1])}  ")
    expect lines[at].contains(fact.who.full_name)
    expect flagged.has(at) == is_flagged(fact, facts[..at])
  }

  for at in facts.size..lines.size {
    expect lines[at].starts_with("FT  {score_after(facts)}  ") and not flagged.has(at)
  }

  summary = summary_of(entries)
  expect summary.starts_with("Summary: Town {score_after(facts)} Park Rovers")
  goal_rows =
    summary.split_text("\n\n").first_where(part => part.starts_with("Goals\n")) else "Goals"
  goals = facts.filter(fact => fact.is_goal() and not fact.is_canceled)
  expect goal_rows.lines().size == goals.size + 1
  expect goal_rows.count("  Town  ") == goals.count(goal => goal.who.is_home == (goal.act == :goal))
}

const every_mark = """
  3' De Jong’s up at \{text: Park Lane}. \{goal: M. Silva}, \{score}.
  45+2 \{own goal: 9 (Rovers)} \{yellow: Müller} \{red: 5}
  HT \{sub: Park for Ashby}
  50 \{change 3#1 to own goal: Novak} \{cancel 45+2} \{add 30 goal: Okafor}
  """

test "damaged input gives a report or a refusal" (edits: List<(u16, u8)>, removed: u16) {
  var input = copy "{team_sheets}\n{every_mark}".bytes
  _ = write(input)
  for (position, byte) in edits.first_items(3) { input[Int(position) % input.size] = byte }
  _ = input.remove(Int(removed) % input.size)
  _ = write(input) catch refusal {
    expect not refusal.mistakes.is_empty()
    return
  }
}

test "any words may stand in a sentence or a name" (text: Text) {
  _ = mistakes_in(["1 {text}"])
  _ = mistakes_in(["2 \{goal: {text}}"])
  _ = write("home: {text}\nbench: 1 {text}\naway: B\n1 {text}") catch _ { return }
}

test "control characters don't reach the terminal" {
  expect printed(["1 a\u{1b}[2Jb"]) == ["1'  0-0  a�[2Jb"]
}
