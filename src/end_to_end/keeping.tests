// `--game` keeps a game in a file. If a write fails, the player is told, and a game that ends
// unsaved offers a last chance to save it.
import server/scenarios { read_file, set_disk_fault, write_file }
import ../helpers/machine { offer, on_machine, printed_by }
import ../helpers/records { drawn_record, heading }

const new_game: Str = embed "../transcripts/new_game.txt"
const rescued: Str = embed "../transcripts/rescued.txt"
const rescue_declined: Str = embed "../transcripts/rescue_declined.txt"
const saved_in_time: Str = embed "../transcripts/saved_in_time.txt"
const left_unsaved: Str = embed "../transcripts/left_unsaved.txt"

test "a new game prints as usual, and is kept after each move and undo" with scenarios {
  on_machine(() => {
    expect printed_by("--river 7 --brown human --game g.txt", "e5\na1\na3\ne1\nundo\nq\n")
      == new_game
    expect read_file("g.txt") == "{heading}e5 a1\na3\n"
  })
}

test "a game is kept from its start, with the river that was chosen for it" with scenarios {
  on_machine(() => {
    printed = printed_by("--game g.txt")
    number = printed.cut_text("on river ").1?.cut('.').0 else panic("the river isn't named")
    expect read_file("g.txt") == "river {number}\nblack human\nbrown medium\n"
    expect printed_by("--game g.txt")
      == printed.replace("medium.\n", "medium.\nTaken up after 0 moves.\n")
  })
}

test "a failed write is told before the move, and play goes on" with scenarios {
  on_machine(() => {
    write_file("g.txt", "{heading}e5\n")
    set_disk_fault(:full)
    printed = printed_by("--game g.txt", "a1\nundo\n")
    failed = "Couldn't save to g.txt.\n"
    expect printed.contains("Taken up after 1 move.\n{failed}\nRound 1")
    expect printed.contains("{failed}Brown plays a1.\n")
    expect printed.contains("{failed}The move is taken back.\n")
    expect printed.count(failed) == 3 and read_file("g.txt") == "{heading}e5\n"
  })
}

test "a file that can't be made doesn't stop a new game" with scenarios {
  name = each("none/g.txt", "plain/g.txt")
  on_machine(() => {
    write_file("plain", "not a folder")
    printed = printed_by("--river 7 --brown human --game {name}", "e5\n")
    expect printed.count("Couldn't save to {name}.\n") == 2 and printed.contains("Black plays e5.")
  })
}

const in_missing_folder = "--river 7 --brown human --length 1 --game none/g.txt"

test "a game that ends unsaved asks until a save works" with scenarios {
  on_machine(() => {
    write_file("other.txt", "milk\n")
    typed =
      "e5\na1\nundo\n\nsave\nsave none/g.txt\nsave other.txt\nSAVE Rescue.txt\nsave again.txt\n"
    expect printed_by(in_missing_folder, typed) == rescued
    expect read_file("Rescue.txt") == drawn_record
    expect read_file("other.txt") == "milk\n" and read_file("again.txt") is none
  })
}

test "quitting and the end of input both decline to save it" with scenarios {
  typed = "d2\nd1\n{each("quit\nsave late.txt\n", " Q\nsave late.txt\n", "")}"
  on_machine(() => {
    expect printed_by("--river 15 --brown hard --length 2 --game none/g.txt", typed)
      == rescue_declined
    expect read_file("late.txt") is none
  })
}

test "any other line only gets the offer again" with scenarios {
  line = each("c3", "hint", "help", "board", "preview", "preview 99", "try", "what")
  on_machine(() => {
    expect printed_by(in_missing_folder, "e5\na1\n{line}\n").ends_with("5 to 5.\n{offer}{offer}")
  })
}

test "a game between computers can be rescued too" with scenarios {
  arguments = "--river 7 --black easy --brown medium"
  on_machine(() => {
    expect not printed_by("{arguments} --game g.txt").contains(offer)
    expect printed_by("{arguments} --game none/g.txt", "save h.txt\n")
      .ends_with(".\n{offer}Saved to h.txt.\n")
    expect read_file("h.txt") == read_file("g.txt")
  })
}

test "a game whose last move was saved just ends, whatever failed before" with scenarios {
  on_machine(() => {
    expect printed_by(in_missing_folder, "e5\nsave g.txt\na1\nsave h.txt\n") == saved_in_time
    expect read_file("g.txt") == drawn_record and read_file("h.txt") is none
  })
}

test "a game that isn't being kept just ends, even after a save has failed" with scenarios {
  on_machine(() => {
    typed = "e5\nsave none/g.txt\na1\nsave h.txt\n"
    expect printed_by("--river 7 --brown human --length 1", typed).ends_with("5 to 5.\n")
    expect read_file("h.txt") is none
  })
}

test "leaving in mid-game doesn't offer to save" with scenarios {
  on_machine(() => {
    expect printed_by("--river 7 --brown human --game none/g.txt", "e5\nq\nsave late.txt\n")
      == left_unsaved
    expect read_file("none/g.txt") is none and read_file("late.txt") is none
  })
}
