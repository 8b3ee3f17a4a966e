Where Two Rivers Meet, on river 15. Type help for the rules.
Black (X): hard. Brown (O): hard.

Round 1 of 2
       Now                     After the next shift
       1 2 3 4 5 6 7 8 9 10    1 2 3 4 5 6 7 8 9 10    Lane   Points for
       --- Black's bank ---    --- Black's bank ---    moves  X    O
a >    = . . = . ~ = ~ = ~     . = . . = ~ ~ = ~ =     1      1    5
b >>   . . . = . ~ = ~ ~ =     . = . . . = ~ ~ = ~     2      2    4
c >>>  = . . = . = ~ ~ ~ =     . . . = . ~ = ~ = ~     3      3    3
d >>   . . . = . ~ = ~ ~ =     . = . . . = ~ ~ = ~     2      4    2
e >    . . = . . ~ = ~ = ~     = . . = . ~ ~ = ~ =     1      5    1
       --- Brown's bank ---    --- Brown's bank ---
Black (X): 0 points. Placed 0 = 0 scored + 0 absorbed + 0 in the river.
Brown (O): 0 points. Placed 0 = 0 scored + 0 absorbed + 0 in the river.
Black plays e5.
Brown plays a5.
The river shifts.

Round 2 of 2
       Now                     After the next shift
       1 2 3 4 5 6 7 8 9 10    1 2 3 4 5 6 7 8 9 10    Lane   Points for
       --- Black's bank ---    --- Black's bank ---    moves  X    O
a >    . = . . = O ~ = ~ =     . . = . . = O ~ = ~     1      1    5
b >>   . = . . . = ~ ~ = ~     . = . = . ~ ~ = ~ ~     2      2    4
c >>>  . . . = . ~ = ~ = ~     . . = . . ~ = ~ ~ =     3      3    3
d >>   . = . . . = ~ ~ = ~     = . . = . ~ ~ = ~ ~     2      4    2
e >    = . . = . X ~ = ~ =     . = . . = ~ X ~ = ~     1      5    1
       --- Brown's bank ---    --- Brown's bank ---
Black (X): 0 points. Placed 1 = 0 scored + 0 absorbed + 1 in the river.
Brown (O): 0 points. Placed 1 = 0 scored + 0 absorbed + 1 in the river.
Brown plays a1.
Black plays e3.
The river shifts.

That was the last round. The river runs on until it's clear.
The river shifts.
The river shifts.
The river shifts.
The river shifts. Black scores 5. Brown scores 5.
The river shifts.
The river shifts.
The river shifts. Black scores 5.
The river shifts.
The river shifts. Brown scores 5.

Black (X): 10 points. Placed 2 = 2 scored + 0 absorbed + 0 in the river.
Brown (O): 10 points. Placed 2 = 2 scored + 0 absorbed + 0 in the river.
It's a draw, 10 to 10.
