home: Harbour Town
starting: 1 Alan Frost, 2 Kofi Mensah, 3 Piotr Wójcik, 4 Tom Ashby, 5 Dan Reeves, 6 Omar Haddad
starting: 7 Ben Okafor, 8 Leo Brandt, 9 Marco Silva, 10 Yuki Tanaka, 11 Sam Whitlock
bench: 12 Jin Park, 14 Luuk de Jong

away: Millbrook Rovers
starting: 1 Ivan Petrov, 2 Joe Kerrigan, 3 Ali Demir, 4 Noah Lindqvist, 5 Ed Novak, 6 Luca Ferri
starting: 7 Theo Baptiste, 8 Jan Müller, 9 Rui Silva, 10 Carlos Vega, 11 Max Ellery
bench: 15 Sean O'Neil, 16 Femi Adeyemi

1' We're under way.
12' {goal: Okafor} heads in Tanaka's corner, and it's {score}.
27' {goal: Silva (Rovers)} taps in at the far post!
29' The flag is up, and {cancel 27} is ruled out. It stays {score}.
41' {yellow: Novak} is booked for a late tackle on Marco Silva.
HT The teams go in at {score}.
46' Rovers restart.

# This one reached the desk late.
45+2' {own goal: Ashby} slices a cross into his own net: {score}.

50' Replays show that {change 12 to goal: M. Silva} got the last touch on the opener.
52' We missed a booking for {add 38 yellow: Haddad} in the first half.
61' The first change is {sub: Park for Ashby}.
68' Ashby clears off the line.
74' A second yellow for {yellow: Novak}, and Rovers are down to ten.
90+3' {goal: Park} wins it! {score}.
FT It ends {score}.
