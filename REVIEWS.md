# Reviews

## 2027-01-08, at bc7266d

Two small bugs. Neither gives a wrong score or loses an entry.

### What was tried
- By hand: nicknames on sheets, in marks and in sentences, names in several scripts, teams with
  similar names, corrections of each kind, and the gaps that README.md and NOTES.md name.
- 10,000 generated matches against a separate model of the order, the scores and whom each line
  flags. Their sheets varied, with notes and shared names and nicknames. All agreed.
- 20,000 files with odd Unicode and punctuation, and examples/derby.txt cut at every byte. None
  caused a panic. Two matches in one file are refused, and so is the program's own output.
- 200,000 entries took 1.3 s, and one line with 100,000 marks took 0.4 s.

### Bugs

**1. A mark can't give a team's full name if that ends in parentheses.**

    home: Town (W)
    starting: 9 Mia Silva
    away: Rovers
    starting: 9 Eva Silva
    10 {goal: Silva (Town (W))} scores.

- Right answer: a goal for Mia Silva, and 1-0. README.md says that a team's name keeps its
  parentheses, and that adding the team tells two players apart.
- It prints no account and exits with 1, saying `line 5: "Silva (Town (W))" isn't on the team
  sheets`, though she is. A number or a nickname with that team is refused in the same way.
  `Silva (Town)` works, but with Atlético (MG) v Atlético (PR) the short name fits both teams.

**2. An unmarked nickname isn't joined to a name whose "da" or "de" has a capital on the sheet, so
another player is flagged.**

    home: Town
    starting: 9 Marco Da Silva = Zé
    away: Rovers
    starting: 5 Ed Novak
    bench: 19 Rui da Silva
    10 Zé da Silva shoots.

- Right answer: no flag. A nickname in front of a name that fits the same player is one name, "with
  or without a mark", and Marco is on the field. `Marco da Silva shoots.` gets no flag, and
  `{goal: Zé da Silva}` means Marco.
- It flags the line: `"da Silva" fits 2 players, and Rui da Silva (Rovers 19) was on the bench.`
  NOTES.md lets a name start in lower case only where the sheet has it so, but this name starts at
  `Zé`, and the flag itself says that `da Silva` fits Marco.

### For the owner to decide
These follow the rules as they're written, but could hurt a user. All were tried, and each exits
with 0.

A score that the reporter didn't mean, with no warning:
- With R. Silva for Town and Rui Costa for Rovers, `{goal: Rui}` goes to Rovers, even if R. stands
  for Rui. This comes close to guessing a name.
- First-half stoppage time that's typed as `47`, above the `HT` entry, sorts into the second half,
  so the half-time score misses its goal. Likewise a plain `93` sorts after `90+5`.
- An `FT` that's meant for the end of 90 minutes, but is typed after the first entry of extra time,
  is accepted and shows the final score.
- `It was {score} until {goal: Okafor} scored` prints the score after the goal.
- An entry that's pasted twice counts twice, so it doubles a goal, or makes a second yellow.
- A shootout kick that's marked as a goal at `FT` counts in the result.

A correction that doesn't end as the account reads:
- If a change at 80' is typed before a late entry that changes the same goal at 50', the 50' one
  wins, though the 80' one is printed last.
- If a second yellow was also marked as a red, canceling the yellow leaves the player sent off.

A flag that's missed:
- After Marco Silva's red card, `Checked by V.A.R. Silva shoots.` isn't flagged if Rui Silva is on
  the field, since it's read as `R. Silva`.
- After Ashby's red card, `{cancel 10} is off. Ashby clears.` isn't flagged if the goal was his.
- A booked player can get two red cards in one minute with no flag, and the summary lists both.
- A nickname that the sheet has in lower case, as in `= eddy`, is never found when it's typed so.

A flag that's false, or a name that's printed wrongly:
- `I'm` flags a substitute called Im, and `We're` one called Were, since names are compared without
  their apostrophes. Neither README.md nor NOTES.md says so.
- Park's goal at 60' stays flagged after `{add 60 sub: Park for Ashby}`.
- If a list of players ends with a period, as in `9 Marco Silva (c).`, his marks print
  `Marco Silva (c).`
