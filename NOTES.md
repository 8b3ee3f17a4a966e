# Notes

## Rules that must always hold
1. Each lane moves exactly its posted distance every round.
2. After a shift, a group is absorbed if it's cut off from both open water and its own bank, and never otherwise. Both colors are judged at once, so neither is saved by the other's removal.
3. Every patch placed ends up scored, absorbed or still in the river, and is counted only once.
4. In each of a game's N rounds, each player adds exactly one patch, on open water in columns 1 to 5. There's always room for it, and a refused move changes nothing.
5. The preview shows what will really happen if nobody adds a patch.
6. The computer plays by the same rules as I do, in a game of the length that I chose. Its move is a best one, as far as its level looks.
7. A review's costs are exact, so a level never faults its own moves.
8. A game that's taken up with the same players goes on exactly as if it had never been broken off, including its length and the computer's choices.
9. Even if the program is killed, the record being kept is whole, and lacks no move that I've seen, unless I was told that saving failed, or a second sitting wrote to that file later.
10. Nothing is written without `--game` or `save`, or by a refusal, a review or a look at a finished game. A sitting replaces no file but the one that its game is being kept under, and never something there that it hasn't itself read or written.
11. A kept game that's played to its end never ends unsaved without a chance to save it.

## Other rules
### Playing
- A third of the river is logs. Without them it stays too thin to surround anything.
- Placing a patch never captures. An absorbed patch leaves the river, and scores for nobody.
- Black has the last patch in a game of even length, and Brown in one of odd length. Nobody gets compensation.
- Commands ignore case and surrounding spaces, but a file's name keeps its case. An empty line shows the board again.
- `quit` and the end of input both leave a game unfinished at once, with exit code 0 and no offer to save. Input that can't be read exits with 1.
- A preview shows as many shifts as were asked for, even if the game would be over by then.
- Between two people, `undo` takes back one move, whoever made it. Once the last patch is placed, the game ends and can't be undone.

### Writing a record
- A warning that a move or an undo wasn't saved comes just before the line that announces it. At the start, it comes after the opening lines.
- Taking up an unfinished game rewrites its record in the usual form, with the present players.
- Under the kept name, an empty file, a device, or the same record spelled another way is "something else". A folder or a pipe is a file that can't be read, and a link that leads nowhere is a missing one.
- If a write fails after the record is in place, the sitting reads the file back, and knows it as its own. If it can't read it back either, that record counts as something else from then on.
- A `save` under a new name that fails at its very end removes the file again. If it can't read the file back or remove it, the file stays.
- `save` compares names as they're spelled, so a game that's kept under `g.txt` is told that `./g.txt` already exists. It makes no folders, and doesn't expand `~`.
- A kill during a write may leave a hidden temporary file beside the record. The next write removes it.

### Reading a record
- `length 16` is accepted, though it's never written.
- A word among the moves that isn't a cell is refused with its number, as an illegal move is.
- A record has reached a round once all the rounds before it are complete, even if it has no move in that round. It never reaches a round after its last.
- Options that don't go together are refused before the file is read. A bad record is refused before its river, its length or its round is compared.
