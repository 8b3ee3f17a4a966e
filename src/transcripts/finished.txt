Where Two Rivers Meet, on river 7. Type help for the rules.
Black (X): human. Brown (O): medium.
Taken up after 32 moves.

That was the last round. The river runs on until it's clear.
The river shifts. Black scores 2. Brown scores 2.
The river shifts. Brown scores 1. Brown loses a9.
       After the shift
       1 2 3 4 5 6 7 8 9 10
       --- Black's bank ---
a >    = . . = . ~ = X o =
b >>   = . . = . = ~ ~ = ~
c >>>  = . = . . = ~ ~ ~ =
d >>   = . = . . ~ = ~ = ~
e >    = . . = . ~ = ~ = ~
       --- Brown's bank ---
The river shifts.
The river shifts.
The river shifts. Black scores 1.

Black (X): 19 points. Placed 16 = 8 scored + 8 absorbed + 0 in the river.
Brown (O): 22 points. Placed 16 = 9 scored + 7 absorbed + 0 in the river.
Brown wins, 22 to 19.
