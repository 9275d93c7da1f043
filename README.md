# commentary

Reads live soccer commentary with marked events and later corrections. It prints one consistent
account, in match order and with the right score on every line, and then a summary.

    stet build                     # writes tmp/main
    tmp/main examples/derby.txt    # or pipe the match in

That prints [examples/derby.out](examples/derby.out). During a match, run it again as the file grows.

It exits with 0 if it printed the account, even with flags. If the file has mistakes, it lists them
by line number, prints no account and exits with 1. It exits with 2 if the file can't be read or the
command line is wrong, and with 3 if the output was lost.

## A match file

The two team sheets come first, and then one entry on each line. Blank lines, and lines that start
with `#`, are ignored.

    home: Town
    starting: 4 Tom Ashby, 7 Ben Okafor, 9 Marco Silva
    bench: 12 Jin Park
    away: Rovers
    starting: 5 Ed Novak, 9 Rui Silva

    12' {goal: Okafor} heads in, and it's {score}.
    46' {goal: Rui Silva} scores from the restart!
    45+2' {own goal: Ashby} slices it in: {score}.
    48' Offside, so {cancel 46} is ruled out.
    60' It's {sub: Park for Ashby}.
    68' Ashby clears.

This prints the following, and then the summary. `*` notes a correction, and `!` flags a player who
wasn't on the field.

    Town v Rovers

        12'  1-0  Ben Okafor heads in, and it's 1-0.
      45+2'  1-1  Tom Ashby slices it in: 1-1.
        46'  1-1  Rui Silva scores from the restart!
                  * Rui Silva's goal was canceled at 48'.
        48'  1-1  Offside, so Rui Silva's goal is ruled out.
        60'  1-1  It's Jin Park for Tom Ashby.
        68'  1-1  Ashby clears.
                  ! Tom Ashby (Town 4) had been substituted at 60'.

A time is a minute from `0` to `120`, added time such as `45+2` or `90+4`, `HT` or `FT`. The
apostrophe is optional. `starting:` and `bench:` may be repeated for a long list.

| Mark | Means | Prints |
|-|-|-|
| `{score}` | the score, with this line's goals | 1-0 |
| `{goal: Okafor}`, `{own goal: Ashby}` | a goal | the player's full name |
| `{yellow: Novak}`, `{red: Novak}` | a card | the player's full name |
| `{sub: Park for Ashby}` | Park comes on, and Ashby goes off | Jin Park for Tom Ashby |
| `{cancel 12}` | the goal at 12' never counted | Ben Okafor's goal |
| `{change 12 to goal: Ashby}`, `{change 12 to own goal: Novak}` | it has another scorer | the new scorer |
| `{add 38 yellow: Novak}` | a goal, card or substitution at 38' was missed | the names, and a new line at 38' |
| `{text: Victoria Park}` | these words aren't a player's name | Victoria Park |

If a minute has several goals, `12#2` is the second one that was typed. An entry that was missed
altogether can simply be typed late, with its own time.

A player is named by any words of their name (`Okafor`, `Marco Silva`, `M. Silva`) or by a shirt
number, and case and accents don't matter. Add the team if that isn't enough: `Silva (Rovers)`,
`9 (home)`. A marked name that fits two players is a mistake. Names without a mark are left as they
were typed, and are flagged if any player that they fit was off the field.

## What's proved and what's tested

Proved, for any input on which the code returns:
- The score that's worked out for each line is the number of goals that still stand on that line and
  those above it, with own goals counted for the other side, and it never goes down. The summary's
  result counts all the lines.
- The lines are put in match order, and the sorting loses none. First-half added time comes before
  half-time and all of the second half.
- The choice of a player for a marked name succeeds exactly when one player fits, and gives that one.
- A correction without a `#` number picks a goal only if the minute's list of goals has just one.
- An event never brings back a player who was sent off, and a red card or a second yellow takes a
  player off. A player's status counts as wrong for a goal exactly when it isn't "on the field".

Only tested: reading the file, which players a name fits, refusing the file when no player is chosen,
finding and changing the goal that a correction names, keeping each player's status from line to
line, finding unmarked names, the rest of the summary, and the printed text. Besides examples,
generated matches are compared with a plain model, and test/large.sh runs 60,000 entries through the
built program.
