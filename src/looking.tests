// These tests look at games that are finished.
import server/scenarios { read_file, write_file }
import ./machine { on_machine, printed_by }

const only_shown: Str = embed "transcripts/only_shown.txt"
const first_round_again: Str = embed "transcripts/first_round_again.txt"
const drawn = "river 7\nblack human\nbrown human\nlength 1\ne5 a1\n"

test "a finished game is shown with its recorded players, whatever the options say" with scenarios {
  on_machine(() => {
    write_file("Rescue.txt", drawn)
    expect printed_by("--game Rescue.txt --black hard --brown easy") == only_shown
    expect read_file("Rescue.txt") == drawn
  })
}

test "with --round, the options replace a finished game's players" with scenarios {
  on_machine(() => {
    write_file("Rescue.txt", drawn)
    expect printed_by("--game Rescue.txt --round 1 --black hard", "q\n") == first_round_again
    expect read_file("Rescue.txt") == drawn
  })
}
