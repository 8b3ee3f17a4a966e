Where Two Rivers Meet, on river 7. Type help for the rules.
Black (X): human. Brown (O): human.

Round 1 of 3
       Now                     After the next shift
       1 2 3 4 5 6 7 8 9 10    1 2 3 4 5 6 7 8 9 10    Lane   Points for
       --- Black's bank ---    --- Black's bank ---    moves  X    O
a >    . . = . . ~ = ~ = ~     = . . = . ~ ~ = ~ =     1      1    5
b >>   = . = . . = ~ ~ ~ =     . . = . = ~ ~ = ~ ~     2      2    4
c >>>  . . = . . ~ = ~ = ~     = . = . . = ~ ~ ~ =     3      3    3
d >>   . . = . . = ~ ~ ~ =     . = . . = ~ ~ = ~ ~     2      4    2
e >    = . = . . = ~ ~ = ~     . = . = . ~ = ~ ~ =     1      5    1
       --- Brown's bank ---    --- Brown's bank ---
Black (X): 0 points. Placed 0 = 0 scored + 0 absorbed + 0 in the river.
Brown (O): 0 points. Placed 0 = 0 scored + 0 absorbed + 0 in the river.
Black (X) to play, with one reply before the shift.
Black plays e4.

Round 1 of 3
       Now                     After the next shift
       1 2 3 4 5 6 7 8 9 10    1 2 3 4 5 6 7 8 9 10    Lane   Points for
       --- Black's bank ---    --- Black's bank ---    moves  X    O
a >    . . = . . ~ = ~ = ~     = . . = . ~ ~ = ~ =     1      1    5
b >>   = . = . . = ~ ~ ~ =     . . = . = ~ ~ = ~ ~     2      2    4
c >>>  . . = . . ~ = ~ = ~     = . = . . = ~ ~ ~ =     3      3    3
d >>   . . = . . = ~ ~ ~ =     . = . . = ~ ~ = ~ ~     2      4    2
e >    = . = X . = ~ ~ = ~     . = . = X ~ = ~ ~ =     1      5    1
       --- Brown's bank ---    --- Brown's bank ---
Black (X): 0 points. Placed 1 = 0 scored + 0 absorbed + 1 in the river.
Brown (O): 0 points. Placed 0 = 0 scored + 0 absorbed + 0 in the river.
Brown (O) to play, and then the river shifts.
Brown plays a1.
The river shifts.

Round 2 of 3
       Now                     After the next shift
       1 2 3 4 5 6 7 8 9 10    1 2 3 4 5 6 7 8 9 10    Lane   Points for
       --- Black's bank ---    --- Black's bank ---    moves  X    O
a >    = O . = . ~ ~ = ~ =     . = O . = ~ ~ ~ = ~     1      1    5
b >>   . . = . = ~ ~ = ~ ~     . = . . = ~ = ~ ~ =     2      2    4
c >>>  = . = . . = ~ ~ ~ =     = . . = . = ~ ~ = ~     3      3    3
d >>   . = . . = ~ ~ = ~ ~     = . . = . ~ = ~ ~ =     2      4    2
e >    . = . = X ~ = ~ ~ =     . . = . = X ~ = ~ ~     1      5    1
       --- Brown's bank ---    --- Brown's bank ---
Black (X): 0 points. Placed 1 = 0 scored + 0 absorbed + 1 in the river.
Brown (O): 0 points. Placed 1 = 0 scored + 0 absorbed + 1 in the river.
Brown (O) to play, with one reply before the shift.
Brown plays b4.

Round 2 of 3
       Now                     After the next shift
       1 2 3 4 5 6 7 8 9 10    1 2 3 4 5 6 7 8 9 10    Lane   Points for
       --- Black's bank ---    --- Black's bank ---    moves  X    O
a >    = O . = . ~ ~ = ~ =     . = O . = ~ ~ ~ = ~     1      1    5
b >>   . . = O = ~ ~ = ~ ~     . = . . = O = ~ ~ =     2      2    4
c >>>  = . = . . = ~ ~ ~ =     = . . = . = ~ ~ = ~     3      3    3
d >>   . = . . = ~ ~ = ~ ~     = . . = . ~ = ~ ~ =     2      4    2
e >    . = . = X ~ = ~ ~ =     . . = . = X ~ = ~ ~     1      5    1
       --- Brown's bank ---    --- Brown's bank ---
Black (X): 0 points. Placed 1 = 0 scored + 0 absorbed + 1 in the river.
Brown (O): 0 points. Placed 2 = 0 scored + 0 absorbed + 2 in the river.
Black (X) to play, and then the river shifts.
Black plays d1.
The river shifts.

Round 3 of 3
       Now                     After the next shift
       1 2 3 4 5 6 7 8 9 10    1 2 3 4 5 6 7 8 9 10    Lane   Points for
       --- Black's bank ---    --- Black's bank ---    moves  X    O
a >    . = O . = ~ ~ ~ = ~     . . = O . = ~ ~ ~ =     1      1    5
b >>   . = . . = O = ~ ~ =     . . . = . ~ = O = ~     2      2    4
c >>>  = . . = . = ~ ~ = ~     = . . = . ~ = ~ = ~     3      3    3
d >>   = . X = . ~ = ~ ~ =     = . = . X = ~ ~ = ~     2      4    2
e >    . . = . = X ~ = ~ ~     = . . = . = X ~ = ~     1      5    1
       --- Brown's bank ---    --- Brown's bank ---
Black (X): 0 points. Placed 2 = 0 scored + 0 absorbed + 2 in the river.
Brown (O): 0 points. Placed 2 = 0 scored + 0 absorbed + 2 in the river.
Black (X) to play, with one reply before the shift.
Black plays e4.

Round 3 of 3
       Now                     After the next shift
       1 2 3 4 5 6 7 8 9 10    1 2 3 4 5 6 7 8 9 10    Lane   Points for
       --- Black's bank ---    --- Black's bank ---    moves  X    O
a >    . = O . = ~ ~ ~ = ~     . . = O . = ~ ~ ~ =     1      1    5
b >>   . = . . = O = ~ ~ =     . . . = . ~ = O = ~     2      2    4
c >>>  = . . = . = ~ ~ = ~     = . . = . ~ = ~ = ~     3      3    3
d >>   = . X = . ~ = ~ ~ =     = . = . X = ~ ~ = ~     2      4    2
e >    . . = X = X ~ = ~ ~     = . . = X = X ~ = ~     1      5    1
       --- Brown's bank ---    --- Brown's bank ---
Black (X): 0 points. Placed 3 = 0 scored + 0 absorbed + 3 in the river.
Brown (O): 0 points. Placed 2 = 0 scored + 0 absorbed + 2 in the river.
Brown (O) to play, and then the river shifts.
The move is taken back.

Round 3 of 3
       Now                     After the next shift
       1 2 3 4 5 6 7 8 9 10    1 2 3 4 5 6 7 8 9 10    Lane   Points for
       --- Black's bank ---    --- Black's bank ---    moves  X    O
a >    . = O . = ~ ~ ~ = ~     . . = O . = ~ ~ ~ =     1      1    5
b >>   . = . . = O = ~ ~ =     . . . = . ~ = O = ~     2      2    4
c >>>  = . . = . = ~ ~ = ~     = . . = . ~ = ~ = ~     3      3    3
d >>   = . X = . ~ = ~ ~ =     = . = . X = ~ ~ = ~     2      4    2
e >    . . = . = X ~ = ~ ~     = . . = . = X ~ = ~     1      5    1
       --- Brown's bank ---    --- Brown's bank ---
Black (X): 0 points. Placed 2 = 0 scored + 0 absorbed + 2 in the river.
Brown (O): 0 points. Placed 2 = 0 scored + 0 absorbed + 2 in the river.
Black (X) to play, with one reply before the shift.
Black plays e4.

Round 3 of 3
       Now                     After the next shift
       1 2 3 4 5 6 7 8 9 10    1 2 3 4 5 6 7 8 9 10    Lane   Points for
       --- Black's bank ---    --- Black's bank ---    moves  X    O
a >    . = O . = ~ ~ ~ = ~     . . = O . = ~ ~ ~ =     1      1    5
b >>   . = . . = O = ~ ~ =     . . . = . ~ = O = ~     2      2    4
c >>>  = . . = . = ~ ~ = ~     = . . = . ~ = ~ = ~     3      3    3
d >>   = . X = . ~ = ~ ~ =     = . = . X = ~ ~ = ~     2      4    2
e >    . . = X = X ~ = ~ ~     = . . = X = X ~ = ~     1      5    1
       --- Brown's bank ---    --- Brown's bank ---
Black (X): 0 points. Placed 3 = 0 scored + 0 absorbed + 3 in the river.
Brown (O): 0 points. Placed 2 = 0 scored + 0 absorbed + 2 in the river.
Brown (O) to play, and then the river shifts.

       Shift +1                Shift +2                Shift +3
       1 2 3 4 5 6 7 8 9 10    1 2 3 4 5 6 7 8 9 10    1 2 3 4 5 6 7 8 9 10
       --- Black's bank ---    --- Black's bank ---    --- Black's bank ---
a >    . . = O . = ~ ~ ~ =     = . . = O ~ = ~ ~ ~     . = . . = O ~ = ~ ~
b >>   . . . = . ~ = O = ~     . = . . . = ~ ~ = O     . = . = . ~ ~ = ~ ~
c >>>  = . . = . ~ = ~ = ~     = . . = . ~ = ~ ~ =     . . . = . ~ = ~ ~ =
d >>   = . = . X = ~ ~ = ~     . . = . = ~ X = ~ ~     = . . . = ~ = ~ X =
e >    = . . = X = X ~ = ~     . = . . = X = X ~ =     . . = . . = x = X ~
       --- Brown's bank ---    --- Brown's bank ---    --- Brown's bank ---

       Shift +4
       1 2 3 4 5 6 7 8 9 10
       --- Black's bank ---
a >    . . = . . = O ~ = ~
b >>   . . . = . = ~ ~ ~ =
c >>>  = . = . . ~ = ~ ~ =
d >>   . . = . . ~ = ~ = ~
e >    = . . = . ~ = ~ = X
       --- Brown's bank ---
Shift +3: Brown scores 4. Black loses e7.
Shift +4: Black scores 4.
With no more patches, the score would end Black 9, Brown 9.
Brown (O) to play, and then the river shifts.
Brown plays a4.
The river shifts.

That was the last round. The river runs on until it's clear.
The river shifts.
The river shifts. Brown scores 4. Black loses e7.
       After the shift
       1 2 3 4 5 6 7 8 9 10
       --- Black's bank ---
a >    . = . . = O O = ~ ~
b >>   . = . = . ~ ~ = ~ ~
c >>>  . . . = . ~ = ~ ~ =
d >>   = . . . = ~ = ~ X =
e >    . . = . . = x = X ~
       --- Brown's bank ---
The river shifts. Black scores 4.
The river shifts. Black scores 5.
The river shifts.
The river shifts. Brown scores 5.
The river shifts. Brown scores 5.

Black (X): 9 points. Placed 3 = 2 scored + 1 absorbed + 0 in the river.
Brown (O): 14 points. Placed 3 = 3 scored + 0 absorbed + 0 in the river.
Brown wins, 14 to 9.
