# Reviews

## 2027-01-09, of 992ee50
**No bug found.**

### What I tried
All of it was on the built program.
- **Rules.** About 700 random games of 1 to 16 rounds, with undos, `try` and some 1,600 captures. Every board and final score matched a model written for this review, which took only the driftwood from the program.
- **Reviews.** Each of those games was judged by easy and medium, and every cost, better move and total matched trying every line. So did hard's and expert's costs for the last three moves of every sixth game. In as many games between easy, medium and hard, no level faulted its own move, and `--round` led to the same ending.
- **Kills and races.** 150 games were stopped at a random moment by KILL, INT, TERM or HUP. No record lacked a seen move, and each ended as the unbroken game did. Four sittings at once saved to one name, or played in one file, 40 times each.
- **Files.** A record cut short at every byte, doubled, or with odd white space. Links, pipes, a folder removed during play, a file replaced during play, writes that fail, odd and long names, and 200 MB of noise. The program piped into itself.
- **Edges.** Odd values for `--length` and `--round`, the lowest and highest rivers, and malformed commands. Expert's whole game or review took at most 6 seconds.
- **Not tried:** a file that the user may not write, since the review ran as root, and a power cut.

### For the owner to decide
None of these breaks a stated rule, but each could hurt a player. The worst is first.
1. **The last write wins over any file, and not just another sitting's.** Start `--game r.txt`, move a shopping list to `r.txt`, and play a move. The list is replaced, with no warning. The settled case is as silent: one move in a forgotten sitting replaced a finished game's 32 moves with 3. Should a sitting say when the file isn't what it last wrote?
2. **A game can't be saved once its last patch is placed.** Start `--length 1 --game q/g`, remove the folder `q`, and type `e5` and then `save rescue`. It prints `Couldn't save to q/g.`, ends with exit code 0, and never reads the `save`. An unsaved `--round` line is lost in the same way. Should the ending offer a last `save`?
3. **Taking up a finished game can change who played it.** On a finished game between two experts, `--game FILE --black human` rewrites the record to say `black human`, though no move is left. And `--game FILE --black easy` on a person's unfinished game against the computer plays it to the end in that file, with no chance to undo.
4. **A record that's cut short is often taken up as sound.** A cut between moves gives an earlier position. A cut before or inside `length 12` gives a game of 16 rounds, or of 1. The program's own writes never left such a file, but a bad copy could.
5. **A record with a byte-order mark is refused,** and some Windows editors add one. The message is `a record has to begin as in: river 7 black human brown medium`, which is just how the file looks.

## 2027-01-09, a second review, of e0c7956
**No bug found.** The code is the same as above, so I looked where that review didn't. Its five cases are still open.

### What I tried
All of it was on the built program.
- **The deep levels in mid-game.** 300 games of 1 to 16 rounds, played to cause captures, against a new model that took only the driftwood from the program. Every `hint` was a best move, and hard's review matched on all 5,630 moves, and expert's on 1,104. So did the points and lost cells told for each shift and each `try`, including 579 shifts in which both colors lost patches.
- **Expert against hard,** which no test plays. Expert won 63 of 80 games and lost 13.
- **A real terminal.** Ctrl-D in mid-line, Ctrl-C, stopping and resuming, arrow keys, typing ahead of the computer, a move typed twice, and a non-blocking terminal.
- **Permissions.** A read-only or unreadable record, and a folder that can't be written, listed or entered. Each was refused or told, and the record was unharmed.
- **A fault at each system call.** 840 runs of a sitting that takes up a game, moves, undoes and saves, each with one kill, disk error, full disk or interruption. The records stayed whole, the last move was saved or its failure told, and the next save of that name removed any temporary file. The trace shows the file synced before its rename, and the folder after.
- **Names and streams.** Devices, hard links, dangling and looping links, `..` through a link, a trailing slash, names like options, repeated options, a record as standard input or output, and closed or full streams.
- **Not tried:** a real power cut, a record that belongs to another user, and a network or FAT disk.

### For the owner to decide
None of these breaks a stated rule. The worst is first.
1. **A saved game that's out of reach at the start is replaced once it's back.** Keep a game in `usb/g.txt`, and rename the folder, as if its drive were unplugged. `--game usb/g.txt` then starts a new game and prints `Couldn't save to usb/g.txt.` Put the folder back, which that message invites, and play a move or type `save usb/g.txt`. The new game replaces the old, with no warning: I lost a finished game's 32 moves each way. This is like case 1 above, but needs no second sitting or misplaced file. Should a sitting refuse to replace a file that it has never read or written?
2. **A copy made by `save` doesn't stay a copy, and there's no way back to the first name.** In `--game g`, type `save backup`, play on, and type `save g`. That's refused with `g already exists.`, and later moves and undos go on changing `backup`. It's as README.md says, but `Saved to backup.` doesn't tell the player that `g` is no longer kept. Should it?
3. **In a game of odd length, Brown has the last patch.** NOTES.md says "Brown gets no compensation for Black's having the last patch", which is true only of even lengths. With `--length 1` and hard on both sides, Black won on none of rivers 1 to 100, and Brown on 35. At 3, 5, 15 and 16 rounds, neither color had such an edge. Should that line in NOTES.md cover both colors?
