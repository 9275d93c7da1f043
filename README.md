# commentary

`commentary` is a command for a league's soccer reporters. You type running commentary into a file,
mark the goals, cards and substitutions, and correct them in later entries. It prints one consistent
account, in match order and with the right score on every line, and then a summary. It also flags
any sentence that involves a player who wasn't on the field.

The rules for the order, the scores, the corrections and which lines are flagged are proved. Reading
the file, finding the names in sentences and printing the text are mostly only tested. The
[last section](#whats-proved-and-whats-tested) says exactly which is which.

## Your first match

Save this as `match.txt`.

```
home: Town
starting: 4 Tom Ashby, 7 Ben Okafor, 9 Marco Silva
bench: 12 Jin Park
away: Rovers
starting: 5 Ed Novak, 9 Rui Silva

12' {goal: Okafor} heads in, and it's {score}.
46' {goal: Rui Silva} scores from the restart!
45+2' {own goal: Ashby} slices it in: {score}.
48' Offside, so {cancel 46} is ruled out.
60' It's {sub: Park for Ashby}.
68' Ashby clears.
FT It ends {score}.
```

Then build the program and run it, from the top of this project.

```
stet build
tmp/main match.txt
```

The second command prints this.

```
Town v Rovers

    12'  1-0  Ben Okafor heads in, and it's 1-0.
  45+2'  1-1  Tom Ashby slices it in: 1-1.
    46'  1-1  Rui Silva scores from the restart!
              * Rui Silva's goal was canceled at 48'.
    48'  1-1  Offside, so Rui Silva's goal is ruled out.
    60'  1-1  It's Jin Park for Tom Ashby.
    68'  1-1  Ashby clears.
              ! Tom Ashby (Town 4) had been substituted at 60'.
     FT  1-1  It ends 1-1.

Summary: Town 1-1 Rovers (half-time 1-1)

Goals
    12'  Town    Ben Okafor
  45+2'  Rovers  Tom Ashby (own goal)

Canceled goals
    46'  Rovers  Rui Silva

Substitutions
    60'  Town    Jin Park for Tom Ashby

Flagged lines: 68'
```

The own goal was typed late, but it's printed in its place. A `*` notes a correction, and a `!`
flags a player who wasn't on the field. During a match, run the command again as the file grows. If
the file has mistakes, it lists them by line number and prints no account.

There's a longer match in [examples/derby.txt](examples/derby.txt), and its account is in
[examples/derby.out](examples/derby.out).

## Writing a match file

The two team sheets come first. Each player has a shirt number that no teammate has, and a name. You
may repeat `starting:` and `bench:` for a long list.

After the sheets, each line is an entry, which is a time and then your words. A time is a minute
from `0` to `120`, added time such as `45+2` or `90+4`, or a break such as `HT` or `FT`. The
apostrophe is optional. Blank lines, and lines that start with `#`, are ignored.

Marks go in braces, anywhere in your words.

| Mark | Means | Prints |
|-|-|-|
| `{score}` | the score, with this line's goals | 1-0 |
| `{goal: Okafor}`, `{own goal: Ashby}` | a goal | the player's full name |
| `{yellow: Novak}`, `{red: Novak}` | a card | the player's full name |
| `{sub: Park for Ashby}` | Park comes on, and Ashby goes off | Jin Park for Tom Ashby |
| `{cancel 12}`, `{cancel goal 12}` | the goal at 12' never counted | Ben Okafor's goal |
| `{cancel card 40}` | the card at 40' books or dismisses nobody | Tom Ashby's red card |
| `{cancel sub 61}` | the substitution at 61' never happened | Jin Park for Tom Ashby |
| `{change 12 to goal: Ashby}`, `{change 12 to own goal: Novak}` | the goal has another scorer | the new scorer |
| `{change 40 to yellow: Ashby}`, `{change 40 to red: Novak}` | the card has another color or player | the new player |
| `{change 61 to sub: Park for Okafor}` | the substitution has other players | Jin Park for Ben Okafor |
| `{add 38 yellow: Novak}` | a goal, card or substitution at 38' was missed | the names, and a new line at 38' |
| `{text: Victoria Park}` | these words aren't a player's name | Victoria Park |

Name a player by any words of their name (`Okafor`, `Marco Silva`, `M. Silva`) or by a shirt number.
Case and accents don't matter. A marked name that fits two players is a mistake, so add the team if
you need to, as in `Silva (Rovers)` or `9 (home)`.

Names without a mark are left as you typed them, and are flagged if any player that they fit was off
the field. A word in lower case, such as `park`, is no name, except in Georgian, which doesn't
capitalize names.

If you missed a whole entry, type it late, with its own time.

That's enough for most matches. The rest of this page is for when you need it.

## The rules in detail

### The command

The command reads standard input if you name no file. It exits with 0 if it printed the account,
even with flags, and with 1 if the file has mistakes. It exits with 2 if the file can't be read or
the command line is wrong, and with 3 if the output was lost. A closed pipe, as with `| head`, ends
it quietly with 141.

### Breaks and added time

A break may be in upper or lower case, and none is required.

| Break | Is | Comes after |
|-|-|-|
| `HT` | half-time, whose score the summary gives | 45 and all its added time |
| `ET` | the break before extra time | 90 and all its added time |
| `ETHT` | half-time in extra time | 105 and all its added time |
| `FT` | the end of the whole match | everything, including any extra time |

Only minutes 45, 90, 105 and 120 have added time. It has no spaces, so `90 +3` is a mistake, as is
any entry at one of those plain minutes whose words start with `+`. If the sentence really does,
write `90 {text: +4} is shown.`

### Extra time

An entry is in extra time if its own time is `ET` or later, and isn't `FT`. A time inside a mark
doesn't count. If there's such an entry, these are mistakes, at the `FT` or `HT` entry's line:
- An `FT` entry is typed before the first of them. Write `ET` for that break, and write stoppage
  time like `90+3`, since a plain `93` is in extra time.
- An `HT` entry is typed after one of them. Write `ETHT`, or move the entry up if it's a late one
  for the first break.

### Marks and corrections

A mark's keywords may be in any case, as in `{SUB: Park FOR Ashby}`. A line has one score, so
`{score}` between two goals of one entry is a mistake.

Corrections apply in the order of their typing. One can only name an event that's typed before it,
and a time that isn't later than its own entry's. It's a mistake to correct a canceled event, or to
change an event to what it already is.

At each time, goals, cards and substitutions are numbered separately, in the order of their typing,
so `{cancel sub 61#2}` names the second substitution at 61'. Yellows and reds count together. Added
events get numbers, and canceled ones keep theirs. If a time has several of a kind, leaving out the
number is a mistake, whose message lists them.

A correction holds from the event's own time, so flags and second yellows can come or go on earlier
lines. The summary lists canceled goals, cards and substitutions in sections of their own.

### A red card that repeats a dismissal

A standing red card for a booked player who has already been sent off at that same time is the same
dismissal, as when a second yellow is also marked as a red. It's printed without a flag and keeps
its number, but has no row under Cards. It has a row again if a correction makes it the dismissal.

### Notes on a team sheet

Notes in parentheses at the end of a player's name, as in `1 Alan Frost (GK) (c)`, are no part of
it. They're never printed, and no name fits them. A player with notes but no name is a mistake. A
comma always ends a player, so a note can't have one, and a player whose parentheses don't pair up
is a mistake. A team's name keeps its parentheses.

### The team in a mark

The parentheses at the end of a marked name give a team only if they hold one of these:
- `home` or `away`.
- The team's whole name as its sheet has it, even with parentheses of its own or of just one letter,
  as in `Silva (Town (W))` or `9 (B)`. Case and accents don't matter.
- Words of its name, in order, of which at least one has two or more letters. Digits aren't letters.

Anything else is a mistake, so `(c)` doesn't name Town A.F.C., and `(96)` doesn't name Hannover 96.
A team that fits both sides rules nobody out.

### Nicknames

A player on a sheet may have one nickname, after `=`. It's one word that begins with a letter, and
anything else there, apart from notes, is a mistake. A team has no nickname, so its name keeps any
`=`.

    starting: 4 Tom Ashby = Tank (c), 7 Ben Okafor, 9 Marco Silva=Zé

A nickname names its player in any mark, as in `{goal: Tank}` or `{goal: tank (Town)}`, and the mark
prints their full name. It may also come in front of their name, so `Zé Silva` is one name, with or
without a mark. An initial doesn't stand for it, so `Z. Silva` doesn't fit Marco Silva.

Without a mark, a nickname is left as it was typed, and is flagged as other names are, with the
player's full name. So `Tank's` can be flagged, and `tank` can't. A nickname that's also another
player's name or nickname fits them both.

## Limits

Some entries are accepted but may not mean what you intended.
- The rest of a wrapped entry is a new entry if it starts with a number, and a comment if it starts
  with `#9`.
- Only braces make a mark, so `[goal: Okafor]` is just words.
- An entry that's pasted twice counts twice.
- A shootout has no marks, and a goal that's marked at `FT` counts.
- A plain `47` is in the second half, so write `45+2` for first-half added time.

Corrections have these limits.
- Of two changes to one event, the one that's typed last wins, whatever their times.
- Each card is corrected by itself. If a second yellow was also marked as a red, canceling either
  yellow leaves that red standing, so cancel the red too.
- A missed event follows what was already typed for its minute. A goal by Park at 60 stays flagged
  after `{add 60 sub: Park for Ashby}`, so type that substitution above the goal instead.

Some names aren't read as you'd expect.
- Anything but a note or a nickname after a player on a sheet, such as `# was Park`, `[c]` or a
  final period, is part of the name.
- A name's words have to be in the sheet's order, so `M. Silva` doesn't fit `SILVA Marco`.
- An initial on a sheet doesn't stand for a first name, so `Rui` doesn't fit R. Silva.
- `Æ.` isn't an initial.
- An invisible character after a mark's team or number refuses the file.

A flag can be false, or be missed.
- "In", "He" or "I'm" is flagged if a player who's off the field has that word in their name.
- A name that's joined to the next word, as in `손흥민이`, is missed.
- An unmarked `Zé da Silva` isn't one name if the sheet has `Da`.
- A mark excuses its player in the whole entry. "{cancel 10} is off. Ashby clears." isn't flagged if
  the goal was Ashby's, even though he has since left the field.
- A letter that ends a sentence can be read as the next name's initial. "plan B. Silva shoots" means
  Bernardo Silva if there is one, and then no other Silva is flagged.

## What's proved and what's tested

Each proof is about one stage of the work, and holds for any input to that stage. The proofs don't
rule out a crash. Passing each stage's answer on to the next, the printed text, the mistakes'
messages and the exit codes are only tested.

### Reading the file

These are proved:
- No entry is accepted that corrects a later time, or has `{score}` between two of its goals.
- An `FT` or `HT` entry is misplaced exactly when it breaks the rule under "Extra time", and no
  file with such an entry is accepted.
- No two teammates have the same number.

All the rest of reading the file is only tested. That includes making an entry of every line,
reading times, marks, and a team sheet's notes and nicknames, and refusing a space in added time.

### Names in marks

These are proved, once a mark has been split into words, initials and a team:
- A name fits a player exactly when its words are in the player's name, in order, and aren't all
  initials. The player's nickname fits too, alone or in front of such a name.
- A name, nickname or number is accepted exactly when it fits one player, and then means that
  player. If it has a team, only players on a team that fits are counted.
- That player's number, with a team that fits only theirs, is accepted too and means the same
  player.

These are only tested:
- A mark is split rightly, and case, accents and invisible characters are ignored. This includes
  which "for" divides a substitution, and what counts as a team's whole name or as a word of two
  letters.
- A lone letter or a number in parentheses never picks between two players, unless it's a
  team's whole name. The splitting refuses such a mark, even if its words fit just one player.
- The file is refused if a name isn't accepted.
- The event gets the player who was meant, so a nickname and a number give the same account.
- The account has a nickname only where the reporter typed it.

### Corrections

These are proved:
- Each entry becomes one line, with its time, words, `{score}` marks and events in order. An event
  that's added at an earlier time gets a line there.
- A cancellation or change is made to the goal, card or substitution that it names, and no other.
- It's refused exactly when that event hasn't been typed yet or is already canceled, when it needs a
  `#` number and has none, or when it would change nothing.
- Canceling or changing a card or substitution never changes a score.

The words that are printed for a correction or `{text: …}`, and the `*` notes, are only tested.

### Order and scores

These are proved:
- The lines are put in match order, none is lost, and those with the same time keep their order.
- Each period, with all its added time, comes before the break that ends it, and that break before
  every later period.
- A line's score is the goals that still stand on it and above it, with own goals counted for the
  other side. It never goes down.
- The last line at a break counts the standing goals up to and including that break, and no others.
- The result counts every standing goal. The half-time score counts those up to and including `HT`,
  and is given exactly when there's a line at `HT` or later.

### Flags

These are proved:
- Who is on the field and who is booked follow from the standing cards and substitutions, as
  corrected. A red card or a second yellow sends a player off, and they never return.
- A line is flagged if one of its events, even a canceled one, has a player who was off the field,
  or brings on one who wasn't an unused substitute. The one exception is a red card for a booked
  player in the minute of their dismissal.
- A line is flagged if a player who was found in its unmarked words was off the field, unless one of
  its marks excuses that player.
- No other line is flagged.

These are only tested:
- The unmarked names and nicknames are found, with the players that they fit. The proofs about names
  in marks don't cover these.
- A correction excuses the right players, and a flag names the right ones.

### Summary

These are proved:
- Each event has one row, in match order, in the right section and with its time and team. The one
  exception is a standing red card for a booked player who was already sent off at that same time,
  which has none.
- If any other standing red card is for a player who was already sent off, its line is flagged.
- Each team has as many rows of goals as the result gives it.
- Each flagged line is listed once.

The sections' titles, and the names and notes in the rows, are only tested. That includes which
cards are second yellows.

### The tests

Besides examples, src/model.tests compares the whole account, the summary and the list of mistakes
with a plain model, on generated matches. Those have several marks and names on a line, corrections
of every kind at any time, nicknames, names that fit two players, and breaks and corrections that
have to be refused. test/large.sh runs three files of 60,000 entries through the built program. The
model's matches all have the same team sheets, so notes, shared nicknames and other spellings of
names are only tried in the other tests. test/run.sh checks the example at the top of this page.
