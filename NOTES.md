# Notes

## Open questions about the spec
SPEC.md is a short brief. These are the choices that the owner might want to make differently.

- **Is driftwood welcome?** The brief has none. With one patch each per round, an empty river stays too thin to surround anything: in trial games, most boards gave few captures, or a draw every time. So a third of the river is logs, which belong to nobody and can be previewed like everything else.
- **What is a patch worth?** The brief only says that it scores. If all were equal, both players would hug their own banks and draw. So a patch is worth 1 point in the lane at its own bank, and one more for each lane farther out.
- **What is open water?** Taken to be any empty cell beside the group, or the sea past the mouth.
- **Does placing a patch capture?** No. Captures are only judged after a shift.
- **Does an absorbed patch change color?** No. It leaves the river and scores for nobody, so that it's counted only once.
- **Should Brown get something for Black's edge?** Black adds the game's last patch, and Brown gets nothing in return. When a level plays itself, Black wins 56% of the decided games at medium (1,000 played) and 57% at expert (240), though only 51% at easy and hard. The alternative is a point or so for Brown, or a pair of games with the colors swapped.
- **Should a game be saved?** It isn't, and `quit` or `q` leaves at once. The river's number and the same moves bring a game back. The alternative is to ask first, or to keep a file.

## Rules that must always hold
1. Each lane moves exactly its posted distance every round.
2. A group is absorbed if it's cut off from both open water and its own bank, and never otherwise.
3. Captures after a shift are judged for both colors at once: neither is saved by the other's removal.
4. Every patch placed ends up scored, absorbed or still in the river, and is counted only once.
5. Each player adds exactly one patch a round, on open water in the headwaters. There's always room for it, and a refused move changes nothing.
6. The preview shows what will really happen if nobody adds a patch.
7. The computer plays by the same rules as I do.

## Other rules
- Commands ignore case and surrounding spaces. An empty line shows the board again.
- `quit` and the end of input both leave the game unfinished, with exit code 0. Nothing is saved.
- A wrong option exits with 2, and input that can't be read exits with 1.
- A preview shows at most 25 shifts, which is as many as a whole game can have. It shows as many as were asked for, even if the game would be over by then.
- Between two people, `undo` takes back one move, whoever made it. Once the last patch is placed, the game ends and can't be undone.
- A hint is the move that the hard level would play.
