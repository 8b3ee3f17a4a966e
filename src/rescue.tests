// These tests end games whose last move couldn't be saved.
import server/scenarios { read_file, write_file }
import ./helpers/machine { offer, on_machine, printed_by }
import ./helpers/records { drawn_record }

const rescued: Str = embed "transcripts/rescued.txt"
const rescue_declined: Str = embed "transcripts/rescue_declined.txt"
const saved_in_time: Str = embed "transcripts/saved_in_time.txt"
const left_unsaved: Str = embed "transcripts/left_unsaved.txt"
const in_missing_folder = "--river 7 --brown human --length 1 --game none/g.txt"

test "a game that ends unsaved asks until a save works" with scenarios {
  on_machine(() => {
    write_file("other.txt", "milk\n")
    typed =
      "e5\na1\nundo\n\nsave\nsave none/g.txt\nsave other.txt\nSAVE Rescue.txt\nsave again.txt\n"
    expect printed_by(in_missing_folder, typed) == rescued
    expect read_file("Rescue.txt") == drawn_record
    expect read_file("other.txt") == "milk\n" and read_file("again.txt") is none
  })
}

test "quitting and the end of input both decline to save it" with scenarios {
  typed = "d2\nd1\n{each("quit\nsave late.txt\n", " Q\nsave late.txt\n", "")}"
  on_machine(() => {
    expect printed_by("--river 15 --brown hard --length 2 --game none/g.txt", typed)
      == rescue_declined
    expect read_file("late.txt") is none
  })
}

test "any other line only gets the offer again" with scenarios {
  line = each("c3", "hint", "help", "board", "preview", "preview 99", "try", "what")
  on_machine(() => {
    expect printed_by(in_missing_folder, "e5\na1\n{line}\n").ends_with("5 to 5.\n{offer}{offer}")
  })
}

test "a game between computers can be rescued too" with scenarios {
  arguments = "--river 7 --black easy --brown medium"
  on_machine(() => {
    expect not printed_by("{arguments} --game g.txt").contains(offer)
    expect printed_by("{arguments} --game none/g.txt", "save h.txt\n")
      .ends_with(".\n{offer}Saved to h.txt.\n")
    expect read_file("h.txt") == read_file("g.txt")
  })
}

test "a game whose last move was saved just ends, whatever failed before" with scenarios {
  on_machine(() => {
    expect printed_by(in_missing_folder, "e5\nsave g.txt\na1\nsave h.txt\n") == saved_in_time
    expect read_file("g.txt") == drawn_record and read_file("h.txt") is none
  })
}

test "a game that isn't being kept just ends, even after a save has failed" with scenarios {
  on_machine(() => {
    typed = "e5\nsave none/g.txt\na1\nsave h.txt\n"
    expect printed_by("--river 7 --brown human --length 1", typed).ends_with("5 to 5.\n")
    expect read_file("h.txt") is none
  })
}

test "leaving in mid-game doesn't offer to save" with scenarios {
  on_machine(() => {
    expect printed_by("--river 7 --brown human --game none/g.txt", "e5\nq\nsave late.txt\n")
      == left_unsaved
    expect read_file("none/g.txt") is none and read_file("late.txt") is none
  })
}
