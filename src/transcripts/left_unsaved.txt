Where Two Rivers Meet, on river 7. Type help for the rules.
Black (X): human. Brown (O): human.
Couldn't save to none/g.txt.

Round 1 of 16
       Now                     After the next shift
       1 2 3 4 5 6 7 8 9 10    1 2 3 4 5 6 7 8 9 10    Lane   Points for
       --- Black's bank ---    --- Black's bank ---    moves  X    O
a >    . . = . . ~ = ~ = ~     = . . = . ~ ~ = ~ =     1      1    5
b >>   = . = . . = ~ ~ ~ =     . . = . = ~ ~ = ~ ~     2      2    4
c >>>  . . = . . ~ = ~ = ~     = . = . . = ~ ~ ~ =     3      3    3
d >>   . . = . . = ~ ~ ~ =     . = . . = ~ ~ = ~ ~     2      4    2
e >    = . = . . = ~ ~ = ~     . = . = . ~ = ~ ~ =     1      5    1
       --- Brown's bank ---    --- Brown's bank ---
Black (X): 0 points. Placed 0 = 0 scored + 0 absorbed + 0 in the river.
Brown (O): 0 points. Placed 0 = 0 scored + 0 absorbed + 0 in the river.
Black (X) to play, with one reply before the shift.
Couldn't save to none/g.txt.
Black plays e5.

Round 1 of 16
       Now                     After the next shift
       1 2 3 4 5 6 7 8 9 10    1 2 3 4 5 6 7 8 9 10    Lane   Points for
       --- Black's bank ---    --- Black's bank ---    moves  X    O
a >    . . = . . ~ = ~ = ~     = . . = . ~ ~ = ~ =     1      1    5
b >>   = . = . . = ~ ~ ~ =     . . = . = ~ ~ = ~ ~     2      2    4
c >>>  . . = . . ~ = ~ = ~     = . = . . = ~ ~ ~ =     3      3    3
d >>   . . = . . = ~ ~ ~ =     . = . . = ~ ~ = ~ ~     2      4    2
e >    = . = . X = ~ ~ = ~     . = . = . X = ~ ~ =     1      5    1
       --- Brown's bank ---    --- Brown's bank ---
Black (X): 0 points. Placed 1 = 0 scored + 0 absorbed + 1 in the river.
Brown (O): 0 points. Placed 0 = 0 scored + 0 absorbed + 0 in the river.
Brown (O) to play, and then the river shifts.
The game is left unfinished.
