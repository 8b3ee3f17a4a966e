RULES
Each round, Black (X) and Brown (O) both add a patch, and then every lane slides
to the right by its posted distance. The lead alternates from round to round.

- Add a patch on any open water in columns 1 to 5, shown as a period.
  Downstream, open water is shown as ~. Logs (=) drift along and are nobody's.
- A patch that passes the mouth, after column 10, scores 1 point in the lane at
  its own bank, and up to 5 in the lane at the far bank.
- Patches of one color that touch, not diagonally, are a group. After a shift, a
  group that touches neither open water nor its own bank is absorbed, and scores
  nothing. The sea past column 10 is open water.
- Both colors are judged at once, so two groups can absorb each other. A small
  x or o is a patch that the shift absorbs.
- After 16 rounds, the river runs until it's clear. The higher score wins.
  For a shorter game, start with --length N, from 1 to 16. It ends in the same
  way after round N, and the heading over the board gives its length.

COMMANDS
c3             add a patch in lane c, column 3
preview [N]    show the next 3 shifts, or N, if nobody adds a patch (or p)
try c3 [N]     the same, as if you had played c3 (or t)
hint           ask the computer for a move
undo           take back your last move, and any replies to it (or u)
save FILE      keep the game in FILE from now on, if that name is free
board          show the river again
help           show this
quit           leave the game (or q)

KEEPING A GAME
Start with --game FILE to keep the game's record in FILE, after every move and
undo. If FILE exists, its game is taken up, and undo reaches its moves too.
--black and --brown replace its players, but a finished game is only shown, and
its file isn't written. A record is plain text: its river and players, as in
river 7 black human brown medium, and then the moves in order.
A short game's record also gives its length, as in length 6, before the moves.
It's taken up and reviewed at that length, and another --length is refused.

Add --round N to take up only the rounds before N, and try another line. FILE is
then left alone, and nothing is kept until you save.

Without --game or save, nothing is written. If a write fails, you're told so and
play goes on. The same goes if FILE has come to hold something else, which is
left alone. If the game's last move wasn't saved, you can still save after the
result. A record that's damaged or has an illegal move is refused, and so is any
file of over 10,000 bytes.

REVIEWING A GAME
Start with --review FILE to see which moves of a record gave points away, and
what was better. A move's cost is how much less of a margin it can force than
the best move, as far ahead as the judge looks. The judge is hard, unless you
add --judge easy, medium or expert. A review reads no input and writes no file.
