Where Two Rivers Meet, on river 7. Type help for the rules.
Black (X): human. Brown (O): human.

Round 1 of 2
       Now                     After the next shift
       1 2 3 4 5 6 7 8 9 10    1 2 3 4 5 6 7 8 9 10    Lane   Points for
       --- Black's bank ---    --- Black's bank ---    moves  X    O
a >    . . = . . ~ = ~ = ~     = . . = . ~ ~ = ~ =     1      1    5
b >>   = . = . . = ~ ~ ~ =     . . = . = ~ ~ = ~ ~     2      2    4
c >>>  . . = . . ~ = ~ = ~     = . = . . = ~ ~ ~ =     3      3    3
d >>   . . = . . = ~ ~ ~ =     . = . . = ~ ~ = ~ ~     2      4    2
e >    = . = . . = ~ ~ = ~     . = . = . ~ = ~ ~ =     1      5    1
       --- Brown's bank ---    --- Brown's bank ---
Black (X): 0 points. Placed 0 = 0 scored + 0 absorbed + 0 in the river.
Brown (O): 0 points. Placed 0 = 0 scored + 0 absorbed + 0 in the river.
Black (X) to play, with one reply before the shift.
Black plays d2.

Round 1 of 2
       Now                     After the next shift
       1 2 3 4 5 6 7 8 9 10    1 2 3 4 5 6 7 8 9 10    Lane   Points for
       --- Black's bank ---    --- Black's bank ---    moves  X    O
a >    . . = . . ~ = ~ = ~     = . . = . ~ ~ = ~ =     1      1    5
b >>   = . = . . = ~ ~ ~ =     . . = . = ~ ~ = ~ ~     2      2    4
c >>>  . . = . . ~ = ~ = ~     = . = . . = ~ ~ ~ =     3      3    3
d >>   . X = . . = ~ ~ ~ =     . = . X = ~ ~ = ~ ~     2      4    2
e >    = . = . . = ~ ~ = ~     . = . = . ~ = ~ ~ =     1      5    1
       --- Brown's bank ---    --- Brown's bank ---
Black (X): 0 points. Placed 1 = 0 scored + 0 absorbed + 1 in the river.
Brown (O): 0 points. Placed 0 = 0 scored + 0 absorbed + 0 in the river.
Brown (O) to play, and then the river shifts.
Brown plays c2.
The river shifts.

Round 2 of 2
       Now                     After the next shift
       1 2 3 4 5 6 7 8 9 10    1 2 3 4 5 6 7 8 9 10    Lane   Points for
       --- Black's bank ---    --- Black's bank ---    moves  X    O
a >    = . . = . ~ ~ = ~ =     . = . . = ~ ~ ~ = ~     1      1    5
b >>   . . = . = ~ ~ = ~ ~     . = . . = ~ = ~ ~ =     2      2    4
c >>>  = . = . O = ~ ~ ~ =     = . . = . = ~ O = ~     3      3    3
d >>   . = . X = ~ ~ = ~ ~     = . . = . X = ~ ~ =     2      4    2
e >    . = . = . ~ = ~ ~ =     . . = . = ~ ~ = ~ ~     1      5    1
       --- Brown's bank ---    --- Brown's bank ---
Black (X): 0 points. Placed 1 = 0 scored + 0 absorbed + 1 in the river.
Brown (O): 0 points. Placed 1 = 0 scored + 0 absorbed + 1 in the river.
Brown (O) to play, with one reply before the shift.
Brown plays d3.

Round 2 of 2
       Now                     After the next shift
       1 2 3 4 5 6 7 8 9 10    1 2 3 4 5 6 7 8 9 10    Lane   Points for
       --- Black's bank ---    --- Black's bank ---    moves  X    O
a >    = . . = . ~ ~ = ~ =     . = . . = ~ ~ ~ = ~     1      1    5
b >>   . . = . = ~ ~ = ~ ~     . = . . = ~ = ~ ~ =     2      2    4
c >>>  = . = . O = ~ ~ ~ =     = . . = . = ~ O = ~     3      3    3
d >>   . = O X = ~ ~ = ~ ~     = . . = O X = ~ ~ =     2      4    2
e >    . = . = . ~ = ~ ~ =     . . = . = ~ ~ = ~ ~     1      5    1
       --- Brown's bank ---    --- Brown's bank ---
Black (X): 0 points. Placed 1 = 0 scored + 0 absorbed + 1 in the river.
Brown (O): 0 points. Placed 2 = 0 scored + 0 absorbed + 2 in the river.
Black (X) to play, and then the river shifts.
Black plays c2.
The river shifts. Black loses c5. Brown loses d5.
       After the shift
       1 2 3 4 5 6 7 8 9 10
       --- Black's bank ---
a >    . = . . = ~ ~ ~ = ~
b >>   . = . . = ~ = ~ ~ =
c >>>  = . . = x = ~ O = ~
d >>   = . . = o X = ~ ~ =
e >    . . = . = ~ ~ = ~ ~
       --- Brown's bank ---

That was the last round. The river runs on until it's clear.
The river shifts. Brown scores 3.
The river shifts.
The river shifts. Black scores 4.

Black (X): 4 points. Placed 2 = 1 scored + 1 absorbed + 0 in the river.
Brown (O): 3 points. Placed 2 = 1 scored + 1 absorbed + 0 in the river.
Black wins, 4 to 3.
