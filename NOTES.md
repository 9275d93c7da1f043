# Notes

## Open questions
- **Does a canceled goal count on the lines between the goal and its cancellation?** "The goals
  still standing at that point" can be read either way. Here it doesn't: corrections apply to the
  whole account, so the score never goes down, and the goal's own line says that it was canceled.
- **What should become of the rest of the commentary when a marked name fits two players?** Here
  nothing is printed but the mistakes, since an unknown scorer leaves every later score unknown.
- **Does a goal count if its scorer wasn't on the field?** Here it's flagged, and counts until a
  correction cancels it.

## Rules that must always hold
1. Every printed score is the goals so far that still stand, and an own goal counts for the other
   side.
2. The commentary is in match order, with first-half added time before the second half, and no
   entry is lost.
3. A name that fits two players is never guessed.
4. A correction changes the goal that it names and no other, and is never silently ignored.
5. A sentence that involves a player who wasn't on the field at the time is flagged.
6. The summary agrees with the commentary.
