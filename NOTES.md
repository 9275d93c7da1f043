# Notes

## Open questions
None.

## Rules that must always hold
1. Every printed score is the goals so far that still stand, and an own goal counts for the other
   side. The score at any break is the standing goals up to and including that break, and none after
   it.
2. The commentary is in match order, and no entry is lost. Each period's added time sorts before the
   break that ends it, and that break before the next period.
3. A name that fits two players is never guessed.
4. A correction changes the event that it names and no other, and is never silently ignored.
5. A sentence that involves a player who wasn't on the field at the time is flagged.
6. The summary agrees with the commentary.
7. Adding notes in parentheses after the players' names on a team sheet never changes the account.
8. At every line, who is on the field and who is booked are as if the standing cards and
   substitutions had been typed right at first, and the canceled ones never.
9. Canceling or changing a card or substitution never changes a score.
10. A mark that's accepted with a nickname gives the same account as one with that player's shirt
    number and team.
11. The account has a nickname only where the reporter's own words have it.
12. A lone letter or a number in a mark's parentheses never picks between two players, unless it's a
    team's whole name.
13. The summary never shows a player sent off twice, unless the later card's line is flagged.
14. A player whose name is typed just as the sheet has it, in a script that doesn't capitalize
    names, is flagged as any other player would be.

## Other rules
- Entries with the same time stay in the order of their typing, and their events happen in that
  order. A line that `{add …}` makes takes its place by when the correction was typed, so a missed
  event follows what was already typed for its minute.
- If a break has several lines, each counts the goals so far, and the last has the break's score.
- Only minutes 45, 90, 105 and 120 have added time. A plain `47` is in the second half, and a plain
  `93` is in extra time. A shootout has no marks.
- `90 +3` is a mistake even with invisible characters before its `+`.
- `{score}` between two goals of one entry is a mistake, since a line has one score.
- Corrections apply in the order of their typing. One can only name an event that's typed before it,
  and a time that isn't later than its own entry's.
- A correction holds from the event's own time, even on lines before the correcting entry, so flags
  can appear as well as go. A changed event keeps its kind, its time and its place.
- It's a mistake to correct a canceled event, or to change an event to what it already is. A
  canceled event keeps its `#` number, and `{add …}` restores it as a new event.
- It's a mistake to leave out the number if the time has several events of that kind, even if only
  one still stands. The message lists each as it now is, with its number and any cancellation.
- A canceled event's own line is still checked for flags, as if the event were about to happen. Its
  mark still excuses its players there, but a later event on that line finds them unmoved.
- A correcting entry excuses both the old and the new players of the event that it names.
- A line's notes are in the order of its events, and each event's in the order of their typing.
- Second yellows follow from the standing cards as they now are.
- The summary lists canceled cards and substitutions as they last were, in sections of their own. A
  canceled card says just `(yellow)` or `(red)`.
- A marked name that fits two players refuses the file, so nothing is printed but the mistakes.
- An initial on a sheet doesn't stand for a first name, so `Rui` doesn't fit R. Silva.
- A name isn't narrowed down by who is on the field, by being one player's whole name, or by the
  other name in a substitution. Shirt numbers are required, and are unique within a team.
- A note on a sheet may have parentheses of its own. Those that are followed by anything visible
  but more notes are part of the name. A player whose parentheses don't pair up is a mistake.
- In a mark, a letter beside a longer word is an initial even with no period, as in `M Silva`.
- Invisible characters in a name are ignored, and so is which kind of apostrophe or hyphen it has.
- A nickname has only letters, digits and apostrophes, so `CR7` is one. `Jay-Jay` is two words, as it
  is in a name, and is a mistake. So is `Tank.`, with its period.
- Notes may stand before a nickname's `=` too. An `=` inside parentheses starts no nickname.
- A nickname may also be another player's nickname or name. It then fits both, so rule 3 refuses a
  mark that doesn't tell them apart. A flag quotes it from the sentence, as it does any shared name.
- A nickname joins only a name that fits by itself, so `Zé S.` is no name. Without a mark, only a
  space joins them, and a nickname in lower case is never found, even if the sheet has it so.
- With the nickname `Z`, a mark's `Z Silva` fits by the nickname as well as by an initial, and its
  `Z. Silva` only by an initial. Without a mark, `Z` is found as any name of one letter is.
- A team in parentheses that fits both teams rules nobody out. That includes `(home)` when the
  away team's name has that word, as Home Farm's does.
- A team's letters are counted as they're typed, without any `'s`, so `Æ`, `U21` and `A's` have one.
- If a team's name has a `(` that's never closed, a mark has to leave that `(` out.
- Parentheses that don't end a marked name are part of it. But if the name only comes to fit one
  player by a lone letter in them, as `Silva (c) (Town)` may fit Silva Costa, it's a mistake.
- If a substitution has "for" several times, it's cut at the first one in lower case, provided that
  leaves a name on each side. Otherwise every "for" that does so has to give the same two players.
- A substitution between two teams, or of a player for themselves, is a mistake.
- A goal by a player who is off the field is flagged, and counts.
- A second yellow card sends a player off. A card for a player on the bench is flagged, and counts.
  A yellow card for a player who was already sent off is flagged, and the summary lists it as a
  plain yellow.
- A substitution is flagged if the player who comes on wasn't an unused substitute, or the one who
  goes off wasn't on the field. It still takes effect, except that nobody who was sent off returns.
- An unmarked word is taken for a name unless it's in lower case or part of a longer team name. A
  name is also found before one or two of `'s`, `'d`, `'ll`, `'ve`, `'re` and `'m`.
- No word in Georgian counts as lower case, in a name, a nickname or a team's name.
- A mark excuses its player in the whole entry, so none of its unmarked names flags that player.
- A letter that ends a sentence can be read as the next name's initial, as in "plan B. Silva shoots".
- An unmarked letter by itself is a name only if it's a whole word of one, as in Jae O. So "A corner"
  names a player who is listed as A Lund, but not as A. Lund.
- Unmarked words run on into one name past a space or an initial, and past a possessive or other
  punctuation only where the team sheet has it. A name starts in lower case only with a particle
  that the sheet has so, as in de Jong, and ends in lower case only after a hyphen, as in Min-jae.
- The summary gives the half-time score once there's an entry at HT or later.
- Mistakes are listed a stage at a time: the encoding, the team sheets, the entries, any misplaced
  `FT` or `HT`, and then the corrections. Only the first is given for a line that can't be read.
- A line ends at LF, CR LF, a lone CR, or any other line or page break that Unicode has.
- Braces are only for marks. Runs of whitespace become one space, and control characters print as �.
