Harbour Town v Millbrook Rovers

     1'  0-0  We're under way.
    12'  1-0  Marco Silva heads in Tanaka's corner, and it's 1-0.
              * Changed at 50' from Ben Okafor's goal to Marco Silva's goal.
    27'  1-0  Rui Silva taps in at the far post!
              * Rui Silva's goal was canceled at 29'.
    29'  1-0  The flag is up, and Rui Silva's goal is ruled out. It stays 1-0.
    38'  1-0  Yellow card: Omar Haddad.
              * Added at 52'.
    41'  1-0  Ed Novak is booked for a late tackle on Marco Silva.
  45+2'  1-1  Tom Ashby slices a cross into his own net: 1-1.
     HT  1-1  The teams go in at 1-1.
    46'  1-1  Rovers restart.
    50'  1-1  Replays show that Marco Silva got the last touch on the opener.
    52'  1-1  We missed a booking for Omar Haddad in the first half.
    61'  1-1  The first change is Jin Park for Tom Ashby.
    68'  1-1  Ashby clears off the line.
              ! Tom Ashby (Harbour Town 4) had been substituted at 61'.
    74'  1-1  A second yellow for Ed Novak, and Rovers are down to ten.
  90+3'  2-1  Jin Park wins it! 2-1.
     FT  2-1  It ends 2-1.

Summary: Harbour Town 2-1 Millbrook Rovers (half-time 1-1)

Goals
    12'  Harbour Town      Marco Silva
  45+2'  Millbrook Rovers  Tom Ashby (own goal)
  90+3'  Harbour Town      Jin Park

Canceled goals
    27'  Millbrook Rovers  Rui Silva

Cards
    38'  Harbour Town      Omar Haddad (yellow)
    41'  Millbrook Rovers  Ed Novak (yellow)
    74'  Millbrook Rovers  Ed Novak (second yellow, sent off)

Substitutions
    61'  Harbour Town      Jin Park for Tom Ashby

Flagged lines: 68'
