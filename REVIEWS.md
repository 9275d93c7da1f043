# Reviews

## 2027-01-08, at bc7266d

Two small bugs. Neither gives a wrong score or loses an entry.

### What was tried
- By hand: nicknames on sheets, in marks and in sentences, names in several scripts, teams with
  similar names, corrections of each kind, and the gaps that README.md and NOTES.md name.
- 10,000 generated matches against a separate model of the order, the scores and whom each line
  flags. Their sheets varied, with notes and shared names and nicknames. All agreed.
- 20,000 files with odd Unicode and punctuation, and examples/derby.txt cut at every byte. None
  caused a panic. Two matches in one file are refused, and so is the program's own output.
- 200,000 entries took 1.3 s, and one line with 100,000 marks took 0.4 s.

### Bugs

**1. A mark can't give a team's full name if that ends in parentheses.**

    home: Town (W)
    starting: 9 Mia Silva
    away: Rovers
    starting: 9 Eva Silva
    10 {goal: Silva (Town (W))} scores.

- Right answer: a goal for Mia Silva, and 1-0. README.md says that a team's name keeps its
  parentheses, and that adding the team tells two players apart.
- It prints no account and exits with 1, saying `line 5: "Silva (Town (W))" isn't on the team
  sheets`, though she is. A number or a nickname with that team is refused in the same way.
  `Silva (Town)` works, but with Atlético (MG) v Atlético (PR) the short name fits both teams.

**2. An unmarked nickname isn't joined to a name whose "da" or "de" has a capital on the sheet, so
another player is flagged.**

    home: Town
    starting: 9 Marco Da Silva = Zé
    away: Rovers
    starting: 5 Ed Novak
    bench: 19 Rui da Silva
    10 Zé da Silva shoots.

- Right answer: no flag. A nickname in front of a name that fits the same player is one name, "with
  or without a mark", and Marco is on the field. `Marco da Silva shoots.` gets no flag, and
  `{goal: Zé da Silva}` means Marco.
- It flags the line: `"da Silva" fits 2 players, and Rui da Silva (Rovers 19) was on the bench.`
  NOTES.md lets a name start in lower case only where the sheet has it so, but this name starts at
  `Zé`, and the flag itself says that `da Silva` fits Marco.

### For the owner to decide
These follow the rules as they're written, but could hurt a user. All were tried, and each exits
with 0.

A score that the reporter didn't mean, with no warning:
- With R. Silva for Town and Rui Costa for Rovers, `{goal: Rui}` goes to Rovers, even if R. stands
  for Rui. This comes close to guessing a name.
- First-half stoppage time that's typed as `47`, above the `HT` entry, sorts into the second half,
  so the half-time score misses its goal. Likewise a plain `93` sorts after `90+5`.
- An `FT` that's meant for the end of 90 minutes, but is typed after the first entry of extra time,
  is accepted and shows the final score.
- `It was {score} until {goal: Okafor} scored` prints the score after the goal.
- An entry that's pasted twice counts twice, so it doubles a goal, or makes a second yellow.
- A shootout kick that's marked as a goal at `FT` counts in the result.

A correction that doesn't end as the account reads:
- If a change at 80' is typed before a late entry that changes the same goal at 50', the 50' one
  wins, though the 80' one is printed last.
- If a second yellow was also marked as a red, canceling the yellow leaves the player sent off.

A flag that's missed:
- After Marco Silva's red card, `Checked by V.A.R. Silva shoots.` isn't flagged if Rui Silva is on
  the field, since it's read as `R. Silva`.
- After Ashby's red card, `{cancel 10} is off. Ashby clears.` isn't flagged if the goal was his.
- A booked player can get two red cards in one minute with no flag, and the summary lists both.
- A nickname that the sheet has in lower case, as in `= eddy`, is never found when it's typed so.

A flag that's false, or a name that's printed wrongly:
- `I'm` flags a substitute called Im, and `We're` one called Were, since names are compared without
  their apostrophes. Neither README.md nor NOTES.md says so.
- Park's goal at 60' stays flagged after `{add 60 sub: Park for Ashby}`.
- If a list of players ends with a period, as in `9 Marco Silva (c).`, his marks print
  `Marco Silva (c).`

## 2027-01-08, second review, at 9b81736

Four more bugs. The first gives a goal to the wrong team with no warning, and the others are small.
The code hasn't changed since the review above, so its two bugs are still open.

### What was tried
- By hand: other things in a mark's parentheses, teams with abbreviations, other styles of team
  sheet, wrapped lines, ordinary words that resemble names or times, and huge numbers.
- Each of 2,790 letters that have a case, in a marked name: in either case, decomposed, without its
  accent, and as an initial.
- 5,000 generated matches with chains of added, changed and canceled events, typed out of order,
  against a separate model of the whole output. That included the `*` notes, the flags' words and
  the summary's rows and second yellows. All agreed, byte for byte.
- The command: a link, a folder, a slow pipe, a file name that isn't UTF-8, an empty file, UTF-16,
  closed input or output, and a full disk. Each exits as README.md says.
- A sheet of 2,000 players, a line of 600,000 words, 100,000 changes to one goal, and 100,000
  mistakes. Each took under a second.

### Bugs

**1. A letter in a mark's parentheses, such as the captain's `(c)`, picks the team that has "F.C."
in its name. So a name that fits two players is guessed, and the score is wrong.**

    home: Town A.F.C.
    starting: 9 Marco Silva
    away: Rovers
    starting: 9 Rui Silva (c)
    10 {goal: Silva (c)} scores.

- Right answer: a mistake at line 5. `Silva` fits two players, README.md says that no name fits a
  note, and nobody calls Town "c". With `home: Town AFC`, it says `neither team is called "c"`.
- It exits with 0, prints `10'  1-0  Marco Silva scores.`, and gives Town the win. The only
  `Silva (c)` on the sheets plays for Rovers.
- `{goal: 9 (A)}`, with the usual short form of "away", also goes to the home team, while `(H)` is
  refused. With 1. FC Köln at home, `{red: Silva (1)}` sends off Köln's Silva, though it's the
  visitors' Silva who wears 1.

**2. An unmarked name or nickname in Georgian is never flagged.**

    home: Town
    starting: 7 ხვიჩა კვარაცხელია
    away: Rovers
    starting: 5 Ed Novak
    10 {red: 7} is off.
    20 ხვიჩა კვარაცხელია shoots.

- Right answer: a flag at 20', by rule 5 of NOTES.md. The name is typed just as it's listed.
  Unicode calls these letters lower case, but Georgian doesn't capitalize names, so this is the
  proper spelling. Names in Korean and Arabic are flagged.
- It exits with 0, and flags nothing.

**3. `Æ.` isn't read as an initial.**

    home: Town
    starting: 8 Ægir Jónsson
    away: Rovers
    starting: 5 Ed Novak
    bench: 12 Leo Jónsson
    10 {goal: Æ. Jónsson} scores.

- Right answer: a goal for Ægir, as with README.md's `M. Silva`. `Þ. Jónsson` works for Þórir.
- It exits with 1, saying `"Æ. Jónsson" isn't on the team sheets`. `Œ.` is refused too. Unmarked,
  `Æ. Jónsson shoots.` flags Leo for being on the bench.

**4. An invisible character after a mark's team refuses the file.** Here `<U+200B>` stands for a
zero-width space. A left-to-right mark, which pasted text can have, does the same.

    home: Town
    starting: 9 Marco Silva
    away: Rovers
    starting: 9 Rui Silva
    10 {goal: Silva (Rovers)<U+200B>} scores.

- Right answer: a goal for Rui. NOTES.md says that invisible characters in a name are ignored, and
  this one is ignored at every other place in `Silva (Rovers)`, and after a note on a sheet.
- It exits with 1, saying `"Silva (Rovers)" isn't on the team sheets`, so the reporter can't see
  what to mend. `{goal: 9<U+200B> (Town)}` is refused in the same way.

### For the owner to decide
These aren't in the list above. An owner could have wanted them, but they could hurt a user. All
were tried, and each exits with 0 unless it says that it's refused.

A score that the reporter didn't mean, with no warning:
- The rest of a wrapped entry is a new entry if it starts with a number. `70 A free kick from`, and
  then `25 yards, and {goal: Okafor} scores.`, puts the goal at 25' and into the half-time score.
  If it starts with a shirt number such as `#9`, it's a comment, and its goal is lost.
- `90 +3`, with a space, is minute 90, so its goal counts on a line at `90+1`.
- `[goal: Okafor]` and `(goal: Okafor)` are printed as words, and count for nothing.

A team sheet that's accepted, but misread:
- A comment after a player becomes part of the name. With `8 Leo Brandt # was Park`, `{goal: Park}`
  is accepted, and prints `Leo Brandt # was Park`. The extras in `7 Ben Okafor [c]`,
  `1 GK Al Frost` and `4 - Tom Ashby` are printed too.
- If a sheet has surnames first, as in `SILVA Marco`, then `{goal: M. Silva}` is refused, and an
  unmarked `Marco Silva` flags another Silva on the bench.
- Both teams may have the same name, which gives `Summary: Town 0-1 Town`.

Flags and printing:
- A sentence's first word is taken for a name. With Lee Kang-in, Nguyễn Thế Anh or He Chao on the
  bench, a sentence that starts with "In", "The" or "He" is flagged, which can bury the real flags.
- A name is missed where its language joins it to the next word, as in `武磊射门` or `손흥민이`.
- A left-to-right or right-to-left mark in a sentence prints as �.
- Case does matter for some rare letters, such as Cherokee's and `Ɐ`, so a mark with the other case
  is refused.
