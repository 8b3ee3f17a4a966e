# Reviews

## 2027-01-09, of 992ee50
**No bug found.**

### What I tried
All of it was on the built program.
- **Rules.** About 700 random games of 1 to 16 rounds, with undos, `try` and some 1,600 captures. Every board and final score matched a model written for this review, which took only the driftwood from the program.
- **Reviews.** Each of those games was judged by easy and medium, and every cost, better move and total matched trying every line. So did hard's and expert's costs for the last three moves of every sixth game. In as many games between easy, medium and hard, no level faulted its own move, and `--round` led to the same ending.
- **Kills and races.** 150 games were stopped at a random moment by KILL, INT, TERM or HUP. No record lacked a seen move, and each ended as the unbroken game did. Four sittings at once saved to one name, or played in one file, 40 times each.
- **Files.** A record cut short at every byte, doubled, or with odd white space. Links, pipes, a folder removed during play, a file replaced during play, writes that fail, odd and long names, and 200 MB of noise. The program piped into itself.
- **Edges.** Odd values for `--length` and `--round`, the lowest and highest rivers, and malformed commands. Expert's whole game or review took at most 6 seconds.
- **Not tried:** a file that the user may not write, since the review ran as root, and a power cut.

### For the owner to decide
None of these breaks a stated rule, but each could hurt a player. The worst is first.
1. **The last write wins over any file, and not just another sitting's.** Start `--game r.txt`, move a shopping list to `r.txt`, and play a move. The list is replaced, with no warning. The settled case is as silent: one move in a forgotten sitting replaced a finished game's 32 moves with 3. Should a sitting say when the file isn't what it last wrote?
2. **A game can't be saved once its last patch is placed.** Start `--length 1 --game q/g`, remove the folder `q`, and type `e5` and then `save rescue`. It prints `Couldn't save to q/g.`, ends with exit code 0, and never reads the `save`. An unsaved `--round` line is lost in the same way. Should the ending offer a last `save`?
3. **Taking up a finished game can change who played it.** On a finished game between two experts, `--game FILE --black human` rewrites the record to say `black human`, though no move is left. And `--game FILE --black easy` on a person's unfinished game against the computer plays it to the end in that file, with no chance to undo.
4. **A record that's cut short is often taken up as sound.** A cut between moves gives an earlier position. A cut before or inside `length 12` gives a game of 16 rounds, or of 1. The program's own writes never left such a file, but a bad copy could.
5. **A record with a byte-order mark is refused,** and some Windows editors add one. The message is `a record has to begin as in: river 7 black human brown medium`, which is just how the file looks.
