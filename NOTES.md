# Notes

## Open questions
None.

## Rules that must always hold
1. Every printed score is the goals so far that still stand, and an own goal counts for the other
   side. The score at any break is the standing goals up to and including that break, and none after
   it. So canceling or changing a card or substitution never changes a score.
2. The commentary is in match order, and no entry is lost. Each period's added time sorts before the
   break that ends it, and that break before the next period.
3. A name that fits two players is never guessed. A lone letter or a number in a mark's parentheses
   never picks between them, unless it's a team's whole name.
4. A correction changes the event that it names and no other, and is never silently ignored. At
   every line, who is on the field and who is booked are as if the standing cards and substitutions
   had been typed right at first, and the canceled ones never.
5. A sentence that involves a player who wasn't on the field at the time is flagged. That includes a
   name that's typed just as the sheet has it, in a script that doesn't capitalize names.
6. The summary agrees with the commentary. It never shows a player sent off twice, unless the later
   card's line is flagged.
7. Adding notes in parentheses after the players' names on a team sheet never changes the account.
8. A mark that's accepted with a nickname gives the same account as one with that player's shirt
   number and team, so the account has a nickname only where the reporter's own words have it.

## Other rules

### The file
- A line ends at LF, CR LF, a lone CR, or any other line or page break that Unicode has.
- Braces are only for marks. Runs of whitespace become one space. Control characters, including
  left-to-right and right-to-left marks, print as �.
- `90 +3` is a mistake even with invisible characters before its `+`.
- Mistakes are listed a stage at a time: the encoding, the team sheets, the entries, any misplaced
  `FT` or `HT`, and then the corrections. Only the first is given for a line that can't be read.

### Team sheets
- Both teams may have the same name.
- A note may have parentheses of its own, and may stand before a nickname's `=` too. An `=` inside
  parentheses starts no nickname.
- A nickname has only letters, digits and apostrophes, so `CR7` is one. `Jay-Jay` is two words, as it
  is in a name, and is a mistake. So is `Tank.`, with its period.

### Names, with or without a mark
- Invisible characters inside a name are ignored, and so is which kind of apostrophe or hyphen it
  has. Case does matter for a few rare letters, such as `Ɐ`.
- Parentheses that don't end a name are part of it, on a sheet or in a mark. But if a marked name
  only comes to fit one player by a lone letter in them, as `Silva (c) (Town)` may fit Silva Costa,
  it's a mistake.
- A nickname joins only a name that fits by itself, so `Zé S.` is no name.

### Names in marks
- A name isn't narrowed down by who is on the field, by being one player's whole name, or by the
  other name in a substitution.
- A letter beside a longer word is an initial even with no period, as in `M Silva`. With the
  nickname `Z`, `Z Silva` fits by the nickname as well as by an initial, and `Z. Silva` only by an
  initial.
- `(home)` fits both teams if the away team's name has that word, as Home Farm's does.
- A team's letters are counted as they're typed, without any `'s`, so `Æ`, `U21` and `A's` have one.
- If a team's name has a `(` that's never closed, a mark has to leave that `(` out.
- If a substitution has "for" several times, it's cut at the first one in lower case, provided that
  leaves a name on each side. Otherwise every "for" that does so has to give the same two players.
- A substitution between two teams, or of a player for themselves, is a mistake.

### Names without a mark
- A word that's part of a longer team name is no player's name.
- A name is also found before one or two of `'s`, `'d`, `'ll`, `'ve`, `'re` and `'m`.
- A letter by itself is a name only if it's a nickname or a whole word of a name, as in Jae O. So
  "A corner" names a player who is listed as A Lund, but not as A. Lund.
- Words run on into one name past a space or an initial, and past a possessive or other punctuation
  only where the team sheet has it. Only a space joins a nickname to a name.
- A name starts in lower case only with a particle that the sheet has so, as in de Jong, and ends in
  lower case only after a hyphen, as in Min-jae. A nickname in lower case isn't found, even if the
  sheet has it so. No word in Georgian counts as lower case, even in a nickname or a team's name.
- A flag quotes a name or a nickname from the sentence if it fits several players.

### Events and flags
- Events with the same time happen in the order of their typing.
- A goal or a card for a player who is off the field counts, though it's flagged. A flagged
  substitution still takes effect, except that nobody who was sent off returns.
- The summary lists a yellow card for a player who was already sent off as a plain yellow.

### Corrections
- A changed event keeps its kind, its time and its place.
- `{add …}` restores a canceled event as a new one.
- The `#` number is needed even if only one of a time's events still stands. The message that asks
  for it lists each as it now is, with its number and any cancellation.
- A canceled event's mark is checked for flags as if the event were about to happen. It still
  excuses its players on that line, but a later event there finds them unmoved.
- A correcting entry excuses both the old and the new players of the event that it names.
- A line's notes are in the order of its events, and each event's in the order of their typing.
- The summary lists canceled cards and substitutions as they last were. A canceled card says just
  `(yellow)` or `(red)`.
