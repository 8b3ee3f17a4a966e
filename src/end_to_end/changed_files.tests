// A kept file, or its folder, is changed by others while the game is being played.
import tasks
import server/scenarios { main_host, read_file, set_disk_fault, write_file }
import ../helpers/machine { make_folder, on_machine, printed_by, rename, reply_to, start_sitting }
import ../helpers/records { finished_record, heading }
import ../models/model_files { Start, Step, expect_files_as_modeled }

const arguments = "--river 7 --brown human"

fn holds_other(name: Str) -> Text { "Couldn't save to {name}, which now holds something else.\n" }

test "a game on a drive that's plugged in late isn't replaced" with scenarios {
  on_machine(() => {
    sitting = start_sitting("{arguments} --game usb/g")
    expect sitting.stdout().contains("\nCouldn't save to usb/g.\n")

    write_file("usb/g", finished_record)
    expect reply_to(sitting, "e5").starts_with("{holds_other("usb/g")}Black plays e5.\n")
    expect reply_to(sitting, "undo").starts_with("{holds_other("usb/g")}The move is taken back.\n")
    expect reply_to(sitting, "save usb/g").starts_with("{holds_other("usb/g")}Black (X) to play")
    expect read_file("usb/g") == finished_record
  })
}

test "an empty drive that's plugged in late gets the game" with scenarios {
  on_machine(() => {
    sitting = start_sitting("{arguments} --game usb/g")
    make_folder("usb")
    expect reply_to(sitting, "e5").starts_with("Black plays e5.\n")
    expect read_file("usb/g") == "{heading}e5\n"
  })
}

test "a drive that's unplugged for a move gets it with the next" with scenarios {
  on_machine(() => {
    make_folder("usb")
    sitting = start_sitting("{arguments} --game usb/g")
    rename("usb", "away")
    expect reply_to(sitting, "e5").starts_with("Couldn't save to usb/g.\nBlack plays e5.\n")

    rename("away", "usb")
    expect reply_to(sitting, "a1").starts_with("Brown plays a1.\n")
    expect read_file("usb/g") == "{heading}e5 a1\n"
  })
}

test "whatever is moved to the kept name is left alone, even on a full disk" with scenarios {
  other = each("milk\n", "", heading.upper_ascii(), heading + " ".repeat(10_000))
  is_full = each(false, true)
  on_machine(() => {
    sitting = start_sitting("{arguments} --game g")
    write_file("list", other)
    rename("list", "g")
    if is_full { set_disk_fault(:full, optional: true) }
    expect reply_to(sitting, "e5").starts_with("{holds_other("g")}Black plays e5.\n")
    expect read_file("g") == other
  })
}

test "a file that can't be read is left alone, until it can" with scenarios {
  on_machine(() => {
    sitting = start_sitting("{arguments} --game g")
    main_host().edit_disk((edit disk) => disk.denied = ["g"])
    expect reply_to(sitting, "e5").starts_with("Couldn't save to g.\nBlack plays e5.\n")
    expect reply_to(sitting, "save g").starts_with("Couldn't save to g.\nBrown (O) to play")

    main_host().edit_disk((edit disk) => disk.denied = [])
    expect read_file("g") == heading
    expect reply_to(sitting, "a1").starts_with("Brown plays a1.\n")
    expect read_file("g") == "{heading}e5 a1\n"
  })
}

test "a forgotten sitting leaves another's game alone, and can save its own" with scenarios {
  on_machine(() => {
    first = start_sitting("{arguments} --game g")
    expect not printed_by("{arguments} --game g", "e5\na1\n").contains("Couldn't save")

    expect reply_to(first, "e4").starts_with("{holds_other("g")}Black plays e4.\n")
    expect reply_to(first, "save h").starts_with("Saved to h.\n")
    expect read_file("g") == "{heading}e5 a1\n" and read_file("h") == "{heading}e4\n"
  })
}

test "of two sittings that play in one file at once, neither wipes the other's move"
    with scenarios {
  moves = ["e5", "a1"]
  on_machine(() => {
    if each(true, false) { write_file("g", heading) }
    printed = simulate(
      only: [],
      () => tasks.map(moves, move => printed_by("{arguments} --game g", "{move}\n")),
    )
    expect printed.all(text => text.contains(" plays ") and not text.contains("save to g."))

    // The file has just the moves that came with no warning, and there's at least one.
    kept = read_file("g") else panic("the game was lost")
    expect ["e5\n", "a1\n", "e5 a1\n", "a1 e5\n"].any(played => kept == heading + played)
    for at, move in moves {
      expect kept.contains(move) == not printed[at].contains(holds_other("g"))
    }
  })
}

test "a sitting writes its file just when that's missing, or holds what it last read or wrote" (
  start: Start,
  steps: List<Step>,
) with scenarios {
  expect_files_as_modeled(16, start, steps)
}

test "a kept game only ends by itself once it's in its file, and until then offers to save" (
  start: Start,
  before: List<Step>,
  after: List<Step>,
) with scenarios {
  last_round: List<Step> = [:move, :move]
  expect_files_as_modeled(1, start, before + last_round + after)
}
