Where Two Rivers Meet, on river 7. Type help for the rules.
Black (X): human. Brown (O): human.
Taken up after 0 moves.

Round 1 of 1
       Now                     After the next shift
       1 2 3 4 5 6 7 8 9 10    1 2 3 4 5 6 7 8 9 10    Lane   Points for
       --- Black's bank ---    --- Black's bank ---    moves  X    O
a >    . . = . . ~ = ~ = ~     = . . = . ~ ~ = ~ =     1      1    5
b >>   = . = . . = ~ ~ ~ =     . . = . = ~ ~ = ~ ~     2      2    4
c >>>  . . = . . ~ = ~ = ~     = . = . . = ~ ~ ~ =     3      3    3
d >>   . . = . . = ~ ~ ~ =     . = . . = ~ ~ = ~ ~     2      4    2
e >    = . = . . = ~ ~ = ~     . = . = . ~ = ~ ~ =     1      5    1
       --- Brown's bank ---    --- Brown's bank ---
Black (X): 0 points. Placed 0 = 0 scored + 0 absorbed + 0 in the river.
Brown (O): 0 points. Placed 0 = 0 scored + 0 absorbed + 0 in the river.
Black (X) to play, with one reply before the shift.
Black plays e5.

Round 1 of 1
       Now                     After the next shift
       1 2 3 4 5 6 7 8 9 10    1 2 3 4 5 6 7 8 9 10    Lane   Points for
       --- Black's bank ---    --- Black's bank ---    moves  X    O
a >    . . = . . ~ = ~ = ~     = . . = . ~ ~ = ~ =     1      1    5
b >>   = . = . . = ~ ~ ~ =     . . = . = ~ ~ = ~ ~     2      2    4
c >>>  . . = . . ~ = ~ = ~     = . = . . = ~ ~ ~ =     3      3    3
d >>   . . = . . = ~ ~ ~ =     . = . . = ~ ~ = ~ ~     2      4    2
e >    = . = . X = ~ ~ = ~     . = . = . X = ~ ~ =     1      5    1
       --- Brown's bank ---    --- Brown's bank ---
Black (X): 0 points. Placed 1 = 0 scored + 0 absorbed + 1 in the river.
Brown (O): 0 points. Placed 0 = 0 scored + 0 absorbed + 0 in the river.
Brown (O) to play, and then the river shifts.
Brown plays a1.
The river shifts.

That was the last round. The river runs on until it's clear.
The river shifts.
The river shifts.
The river shifts.
The river shifts.
The river shifts. Black scores 5.
The river shifts.
The river shifts.
The river shifts.
The river shifts. Brown scores 5.

Black (X): 5 points. Placed 1 = 1 scored + 0 absorbed + 0 in the river.
Brown (O): 5 points. Placed 1 = 1 scored + 0 absorbed + 0 in the river.
It's a draw, 5 to 5.
