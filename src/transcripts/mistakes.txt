Where Two Rivers Meet, on river 7. Type help for the rules.
Black (X): human. Brown (O): medium.

Round 1 of 2
       Now                     After the next shift
       1 2 3 4 5 6 7 8 9 10    1 2 3 4 5 6 7 8 9 10    Lane   Points for
       --- Black's bank ---    --- Black's bank ---    moves  X    O
a >    . . = . . ~ = ~ = ~     = . . = . ~ ~ = ~ =     1      1    5
b >>   = . = . . = ~ ~ ~ =     . . = . = ~ ~ = ~ ~     2      2    4
c >>>  . . = . . ~ = ~ = ~     = . = . . = ~ ~ ~ =     3      3    3
d >>   . . = . . = ~ ~ ~ =     . = . . = ~ ~ = ~ ~     2      4    2
e >    = . = . . = ~ ~ = ~     . = . = . ~ = ~ ~ =     1      5    1
       --- Brown's bank ---    --- Brown's bank ---
Black (X): 0 points. Placed 0 = 0 scored + 0 absorbed + 0 in the river.
Brown (O): 0 points. Placed 0 = 0 scored + 0 absorbed + 0 in the river.
Black (X) to play, with one reply before the shift.
That's too far downstream. Patches are added in columns 1 to 5.
Black (X) to play, with one reply before the shift.
That cell is taken. Choose open water, shown as a period.
Black (X) to play, with one reply before the shift.
Type a cell, such as c3, or help for the rules and commands.
Black (X) to play, with one reply before the shift.
A preview shows from 1 to 25 shifts, as in preview 6.
Black (X) to play, with one reply before the shift.
Name a cell to try, as in try c3, or try c3 6 to see six shifts.
Black (X) to play, with one reply before the shift.
That cell is taken. Choose open water, shown as a period.
Black (X) to play, with one reply before the shift.

       Shift +1
       1 2 3 4 5 6 7 8 9 10
       --- Black's bank ---
a >    = . . = . ~ ~ = ~ =
b >>   . . = . = ~ ~ = ~ ~
c >>>  = . = . . = ~ ~ ~ =
d >>   . = . . = ~ ~ = ~ ~
e >    . = . = . X = ~ ~ =
       --- Brown's bank ---
With no more patches, the score would end Black 5, Brown 0.
Black (X) to play, with one reply before the shift.
There's no move to take back.
Black (X) to play, with one reply before the shift.

Round 1 of 2
       Now                     After the next shift
       1 2 3 4 5 6 7 8 9 10    1 2 3 4 5 6 7 8 9 10    Lane   Points for
       --- Black's bank ---    --- Black's bank ---    moves  X    O
a >    . . = . . ~ = ~ = ~     = . . = . ~ ~ = ~ =     1      1    5
b >>   = . = . . = ~ ~ ~ =     . . = . = ~ ~ = ~ ~     2      2    4
c >>>  . . = . . ~ = ~ = ~     = . = . . = ~ ~ ~ =     3      3    3
d >>   . . = . . = ~ ~ ~ =     . = . . = ~ ~ = ~ ~     2      4    2
e >    = . = . . = ~ ~ = ~     . = . = . ~ = ~ ~ =     1      5    1
       --- Brown's bank ---    --- Brown's bank ---
Black (X): 0 points. Placed 0 = 0 scored + 0 absorbed + 0 in the river.
Brown (O): 0 points. Placed 0 = 0 scored + 0 absorbed + 0 in the river.
Black (X) to play, with one reply before the shift.
The game is left unfinished.
