Where Two Rivers Meet, on river 7. Type help for the rules.
Black (X): human. Brown (O): human.
Taken up after 2 moves.

That was the last round. The river runs on until it's clear.
The river shifts.
The river shifts.
The river shifts.
The river shifts.
The river shifts. Black scores 5.
The river shifts.
The river shifts.
The river shifts.
The river shifts. Brown scores 5.

Black (X): 5 points. Placed 1 = 1 scored + 0 absorbed + 0 in the river.
Brown (O): 5 points. Placed 1 = 1 scored + 0 absorbed + 0 in the river.
It's a draw, 5 to 5.
