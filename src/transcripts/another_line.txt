Where Two Rivers Meet, on river 7. Type help for the rules.
Black (X): human. Brown (O): human.
Taken up after 30 moves.

Round 16 of 16
       Now                     After the next shift
       1 2 3 4 5 6 7 8 9 10    1 2 3 4 5 6 7 8 9 10    Lane   Points for
       --- Black's bank ---    --- Black's bank ---    moves  X    O
a >    = . . = . O = ~ = X     . = . . = ~ O = ~ =     1      1    5
b >>   . . = . . = X ~ = O     . = . . = ~ ~ = X ~     2      2    4
c >>>  = . = . . ~ = ~ ~ =     . . . = . = ~ ~ ~ =     3      3    3
d >>   = . = . . ~ = O ~ =     . . = . = ~ ~ ~ = O     2      4    2
e >    = X X = . = ~ O ~ =     . = X X = ~ = ~ O ~     1      5    1
       --- Brown's bank ---    --- Brown's bank ---
Black (X): 15 points. Placed 15 = 5 scored + 6 absorbed + 4 in the river.
Brown (O): 15 points. Placed 15 = 6 scored + 5 absorbed + 4 in the river.
Brown (O) to play, with one reply before the shift.
done.txt already exists.
Brown (O) to play, with one reply before the shift.
Brown plays e5.

Round 16 of 16
       Now                     After the next shift
       1 2 3 4 5 6 7 8 9 10    1 2 3 4 5 6 7 8 9 10    Lane   Points for
       --- Black's bank ---    --- Black's bank ---    moves  X    O
a >    = . . = . O = ~ = X     . = . . = ~ O = ~ =     1      1    5
b >>   . . = . . = X ~ = O     . = . . = ~ ~ = X ~     2      2    4
c >>>  = . = . . ~ = ~ ~ =     . . . = . = ~ ~ ~ =     3      3    3
d >>   = . = . . ~ = O ~ =     . . = . = ~ ~ ~ = O     2      4    2
e >    = X X = O = ~ O ~ =     . = X X = O = ~ O ~     1      5    1
       --- Brown's bank ---    --- Brown's bank ---
Black (X): 15 points. Placed 15 = 5 scored + 6 absorbed + 4 in the river.
Brown (O): 15 points. Placed 16 = 6 scored + 5 absorbed + 5 in the river.
Black (X) to play, and then the river shifts.
Black plays d2.
The river shifts. Black scores 1. Brown scores 4. Black loses d4, e3, e4.
       After the shift
       1 2 3 4 5 6 7 8 9 10
       --- Black's bank ---
a >    . = . . = ~ O = ~ =
b >>   . = . . = ~ ~ = X ~
c >>>  . . . = . = ~ ~ ~ =
d >>   . . = x = ~ ~ ~ = O
e >    . = x x = O = ~ O ~
       --- Brown's bank ---

That was the last round. The river runs on until it's clear.
The river shifts. Black scores 2. Brown scores 2.
The river shifts. Brown scores 1.
The river shifts.
The river shifts. Brown scores 5.
The river shifts. Brown scores 1.

Black (X): 18 points. Placed 16 = 7 scored + 9 absorbed + 0 in the river.
Brown (O): 28 points. Placed 16 = 11 scored + 5 absorbed + 0 in the river.
Brown wins, 28 to 18.
