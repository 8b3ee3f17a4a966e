Where Two Rivers Meet, on river 99. Type help for the rules.
Black (X): human. Brown (O): human.

Round 1 of 2
       Now                     After the next shift
       1 2 3 4 5 6 7 8 9 10    1 2 3 4 5 6 7 8 9 10    Lane   Points for
       --- Black's bank ---    --- Black's bank ---    moves  X    O
a >    . . . = . = ~ ~ ~ =     = . . . = ~ = ~ ~ ~     1      1    5
b >>   = . . = . = ~ ~ = ~     . . = . . = ~ = ~ ~     2      2    4
c >>>  = . . = . ~ = ~ = ~     = . . = . ~ = ~ ~ =     3      3    3
d >>   . . = . . ~ = ~ ~ =     . = . . = ~ ~ ~ = ~     2      4    2
e >    = . = . . ~ = ~ ~ =     . = . = . ~ ~ = ~ ~     1      5    1
       --- Brown's bank ---    --- Brown's bank ---
Black (X): 0 points. Placed 0 = 0 scored + 0 absorbed + 0 in the river.
Brown (O): 0 points. Placed 0 = 0 scored + 0 absorbed + 0 in the river.
Black (X) to play, with one reply before the shift.
Black plays d5.

Round 1 of 2
       Now                     After the next shift
       1 2 3 4 5 6 7 8 9 10    1 2 3 4 5 6 7 8 9 10    Lane   Points for
       --- Black's bank ---    --- Black's bank ---    moves  X    O
a >    . . . = . = ~ ~ ~ =     = . . . = ~ = ~ ~ ~     1      1    5
b >>   = . . = . = ~ ~ = ~     . . = . . = ~ = ~ ~     2      2    4
c >>>  = . . = . ~ = ~ = ~     = . . = . ~ = ~ ~ =     3      3    3
d >>   . . = . X ~ = ~ ~ =     . = . . = ~ X ~ = ~     2      4    2
e >    = . = . . ~ = ~ ~ =     . = . = . ~ ~ = ~ ~     1      5    1
       --- Brown's bank ---    --- Brown's bank ---
Black (X): 0 points. Placed 1 = 0 scored + 0 absorbed + 1 in the river.
Brown (O): 0 points. Placed 0 = 0 scored + 0 absorbed + 0 in the river.
Brown (O) to play, and then the river shifts.
Brown plays a1.
The river shifts.

Round 2 of 2
       Now                     After the next shift
       1 2 3 4 5 6 7 8 9 10    1 2 3 4 5 6 7 8 9 10    Lane   Points for
       --- Black's bank ---    --- Black's bank ---    moves  X    O
a >    = O . . = ~ = ~ ~ ~     . = O . . = ~ = ~ ~     1      1    5
b >>   . . = . . = ~ = ~ ~     . = . . = ~ ~ = ~ =     2      2    4
c >>>  = . . = . ~ = ~ ~ =     . . . = . ~ = ~ ~ =     3      3    3
d >>   . = . . = ~ X ~ = ~     = . . = . ~ = ~ X ~     2      4    2
e >    . = . = . ~ ~ = ~ ~     . . = . = ~ ~ ~ = ~     1      5    1
       --- Brown's bank ---    --- Brown's bank ---
Black (X): 0 points. Placed 1 = 0 scored + 0 absorbed + 1 in the river.
Brown (O): 0 points. Placed 1 = 0 scored + 0 absorbed + 1 in the river.
Brown (O) to play, with one reply before the shift.
Brown plays b4.

Round 2 of 2
       Now                     After the next shift
       1 2 3 4 5 6 7 8 9 10    1 2 3 4 5 6 7 8 9 10    Lane   Points for
       --- Black's bank ---    --- Black's bank ---    moves  X    O
a >    = O . . = ~ = ~ ~ ~     . = O . . = ~ = ~ ~     1      1    5
b >>   . . = O . = ~ = ~ ~     . = . . = O ~ = ~ =     2      2    4
c >>>  = . . = . ~ = ~ ~ =     . . . = . ~ = ~ ~ =     3      3    3
d >>   . = . . = ~ X ~ = ~     = . . = . ~ = ~ X ~     2      4    2
e >    . = . = . ~ ~ = ~ ~     . . = . = ~ ~ ~ = ~     1      5    1
       --- Brown's bank ---    --- Brown's bank ---
Black (X): 0 points. Placed 1 = 0 scored + 0 absorbed + 1 in the river.
Brown (O): 0 points. Placed 2 = 0 scored + 0 absorbed + 2 in the river.
Black (X) to play, and then the river shifts.
Try a3.
Black (X) to play, and then the river shifts.

       Shift +1                Shift +2                Shift +3
       1 2 3 4 5 6 7 8 9 10    1 2 3 4 5 6 7 8 9 10    1 2 3 4 5 6 7 8 9 10
       --- Black's bank ---    --- Black's bank ---    --- Black's bank ---
a >    . = O X . = ~ = ~ ~     . . = o X ~ = ~ = ~     = . . = . X ~ = ~ =
b >>   . = . . = O ~ = ~ =     . . . = . ~ = O ~ =     . = . . . = ~ ~ = O
c >>>  . . . = . ~ = ~ ~ =     = . = . . ~ = ~ ~ =     = . . = . = ~ ~ ~ =
d >>   = . . = . ~ = ~ X ~     . . = . . = ~ ~ = ~     . = . . = ~ ~ = ~ ~
e >    . . = . = ~ ~ ~ = ~     = . . = . = ~ ~ ~ =     . = . . = ~ = ~ ~ ~
       --- Brown's bank ---    --- Brown's bank ---    --- Brown's bank ---
Shift +2: Black scores 4. Brown loses a4.
With no more patches, the score would end Black 5, Brown 4.
Black (X) to play, and then the river shifts.
Black plays a3.
The river shifts.

That was the last round. The river runs on until it's clear.
The river shifts. Black scores 4. Brown loses a4.
       After the shift
       1 2 3 4 5 6 7 8 9 10
       --- Black's bank ---
a >    . . = o X ~ = ~ = ~
b >>   . . . = . ~ = O ~ =
c >>>  = . = . . ~ = ~ ~ =
d >>   . . = . . = ~ ~ = ~
e >    = . . = . = ~ ~ ~ =
       --- Brown's bank ---
The river shifts.
The river shifts. Brown scores 4.
The river shifts.
The river shifts.
The river shifts.
The river shifts. Black scores 1.

Black (X): 5 points. Placed 2 = 2 scored + 0 absorbed + 0 in the river.
Brown (O): 4 points. Placed 2 = 1 scored + 1 absorbed + 0 in the river.
Black wins, 5 to 4.
