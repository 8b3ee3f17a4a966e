# Notes

## Open questions about the spec
- **Should leaving in mid-game also offer to save, if the last move wasn't saved?** Today it doesn't, since the offer is to come after the result. Rule 16 is taken to be about a game that's played to its end: before that, the player has had the warning, and a prompt at which to `save`.

## Rules that must always hold
1. Each lane moves exactly its posted distance every round.
2. A group is absorbed if it's cut off from both open water and its own bank, and never otherwise.
3. Captures after a shift are judged for both colors at once: neither is saved by the other's removal.
4. Every patch placed ends up scored, absorbed or still in the river, and is counted only once.
5. Each player adds exactly one patch a round, on open water in the headwaters. There's always room for it, and a refused move changes nothing.
6. The preview shows what will really happen if nobody adds a patch.
7. The computer plays by the same rules as I do.
8. A game that's taken up with the same players goes on exactly as if it had never been broken off, including its length and the computer's choices.
9. Even if the program is killed, the record being kept is whole, and lacks no move that I've seen, unless I was told that saving failed, or a second sitting wrote to that file later.
10. A review's costs are exact, so a level never faults its own moves.
11. Without `--game` or `save`, nothing is written. A refusal and a review touch no file, and `save` never replaces a file that the game isn't being kept under.
12. In a game of N rounds, each player adds exactly N patches.
13. The computer's move is a best one, as far as its level looks, in the game of the length that I chose.
14. Looking at a finished game never changes its file.
15. A sitting never replaces something that it hasn't itself read or written.
16. A game that's being kept never ends unsaved without a chance to save it.

## Other rules
- A third of the river is logs. Without them it stays too thin to surround anything.
- Placing a patch never captures. An absorbed patch leaves the river, and scores for nobody.
- Black has the last patch in a game of even length, and Brown in one of odd length. Nobody gets compensation.
- Commands ignore case and surrounding spaces, but a file's name keeps its case. An empty line shows the board again.
- `quit` and the end of input both leave the game unfinished at once, with exit code 0. `quit` doesn't ask first, even if the last move wasn't saved.
- A wrong option exits with 2, and input that can't be read exits with 1.
- A preview shows at most 25 shifts, which is as many as a game of 16 rounds can have. It shows as many as were asked for, even if the game would be over by then.
- Between two people, `undo` takes back one move, whoever made it. Once the last patch is placed, the game ends and can't be undone.
- A hint is the move that the hard level would play.
- A move or an undo is written before it's announced, so a warning that it wasn't saved comes just before the line that announces it. At the start, it comes after the opening lines.
- Under the kept name, an empty file, a device, or the same record spelled another way is "something else". A folder or a pipe is a file that can't be read, and a link that leads nowhere is a missing one.
- If a write fails after the record is in place, the sitting reads the file back, and knows it as its own. If it can't read it back either, that record counts as something else from then on.
- Taking up an unfinished game rewrites its record in the usual form, with the present players.
- A `--river` or a `--length` that isn't the record's is refused, even for a finished game.
- `save` compares names as they're spelled, so a game that's kept under `g.txt` is told that `./g.txt` already exists. It makes no folders, and doesn't expand `~`.
- A record has reached a round once all the rounds before it are complete, even if it has no move in that round. It never reaches a round after its last.
- A record gives its length only if that's under 16, so a full game's record is the same with or without `--length 16`. `length 16` is accepted in reading.
- A word among a record's moves that isn't a cell is refused with its number, as an illegal move is.
- Options that don't go together are refused before the file is read. A bad record is refused before its river, its length or its round is compared.
- A kill during a write may leave a hidden temporary file beside the record. The next save removes it.
