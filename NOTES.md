# Notes

## Open questions
- **Does a canceled goal count on the lines between the goal and its cancellation?** "The goals
  still standing at that point" can be read either way. Here it doesn't: corrections apply to the
  whole account, so the score never goes down, and the goal's own line says that it was canceled.
- **What should become of the rest of the commentary when a marked name fits two players?** Here
  nothing is printed but the mistakes, since an unknown scorer leaves every later score unknown.
- **Does a goal count if its scorer wasn't on the field?** Here it's flagged, and counts until a
  correction cancels it.
- **Should a mark excuse its player in the whole entry, or only in its own sentence?** Here it's the
  whole entry, so that "{sub: Park for Ashby}. Ashby waves." isn't flagged. But then nor is "{cancel
  10} is off. Ashby clears.", if the goal was Ashby's and he has since left the field.
- **Where in its minute does a missed event go?** Here it follows what was already typed for that
  minute. So a goal by Park at 60 stays flagged after `{add 60 sub: Park for Ashby}`.
- **Does extra time need breaks of its own?** Here `HT` is always the break after 45 minutes, and
  `FT` comes after extra time. So "FT It's {score}, and we go to extra time" prints last, with the
  final score. Such an entry has to be given a time like `90+5` or `105+2`.
- **Should a letter that ends a sentence count as the next name's initial?** Here it does, since it
  looks like one: "plan B. Silva shoots" means Bernardo Silva if there is one, and no other Silva is
  flagged. The alternative is to flag every "B. Silva" when another Silva is off the field.
- **May a team sheet have notes, or initials for first names?** Here a name is just what's listed.
  So "(GK)" is printed as part of it, and `{goal: Rui}` means Rui Costa even if there's an R. Silva.

## Rules that must always hold
1. Every printed score is the goals so far that still stand, and an own goal counts for the other
   side.
2. The commentary is in match order, with first-half added time before the second half, and no
   entry is lost.
3. A name that fits two players is never guessed.
4. A correction changes the goal that it names and no other, and is never silently ignored.
5. A sentence that involves a player who wasn't on the field at the time is flagged.
6. The summary agrees with the commentary.

## Other rules
- Entries with the same time stay in the order of their typing, and their events happen in that
  order. A line that `{add …}` makes takes its place by when the correction was typed.
- Only minutes 45, 90, 105 and 120 have added time. A plain `47` is in the second half, and a plain
  `93` is in extra time. A shootout has no marks.
- `{score}` between two goals of one entry is a mistake, since a line has one score.
- Corrections apply in the order of their typing. One can only name a goal that's typed before it,
  and a time that isn't later than its own entry's.
- It's a mistake to correct a canceled goal, or to change a goal to what it already is. A canceled
  goal keeps its `#` number, and `{add …}` restores it as a new goal.
- Only goals can be canceled or changed. A wrong card or substitution is mended in the file.
- A name isn't narrowed down by who is on the field, by being one player's whole name, or by the
  other name in a substitution. Shirt numbers are required, and are unique within a team.
- In a mark, a letter beside a longer word is an initial even with no period, as in `M Silva`.
- Invisible characters in a name are ignored, and so is which kind of apostrophe or hyphen it has.
- A team in parentheses that fits both teams rules nobody out. That includes `(home)` when the
  away team's name has that word, as Home Farm's does.
- A substitution between two teams, or of a player for themselves, is a mistake.
- A second yellow card sends a player off. A red card for a booked player in the minute of their
  dismissal isn't flagged. A card for a player on the bench is flagged, and counts. A yellow card
  for a player who was already sent off is flagged, and the summary lists it as a plain yellow.
- A substitution is flagged if the player who comes on wasn't an unused substitute, or the one who
  goes off wasn't on the field. It still takes effect, except that nobody who was sent off returns.
- An unmarked word is taken for a name unless it's in lower case or part of a longer team name. It
  isn't flagged if the player is in one of the line's own marks. A name is also found before one or
  two of `'s`, `'d`, `'ll`, `'ve`, `'re` and `'m`.
- An unmarked letter by itself is a name only if it's a whole word of one, as in Jae O. So "A corner"
  names a player who is listed as A Lund, but not as A. Lund.
- Unmarked words run on into one name past a space or an initial, and past a possessive or other
  punctuation only where the team sheet has it. A name starts in lower case only with a particle
  that the sheet has so, as in de Jong, and ends in lower case only after a hyphen, as in Min-jae.
- The summary gives the half-time score once there's an entry at HT or later.
- Mistakes are listed a stage at a time: the encoding, the team sheets, the entries, and then the
  corrections. Only the first is given for a line that can't be read.
- A line ends at LF, CR LF, a lone CR, or any other line or page break that Unicode has.
- Braces are only for marks. Runs of whitespace become one space, and control characters print as �.
