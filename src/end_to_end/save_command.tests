// The `save` command starts to keep a game, or moves it to another file.
import server/scenarios { check_concurrent, read_file, set_disk_fault, write_file }
import ../helpers/machine { on_machine, printed_by }
import ../helpers/records { heading }

const saved_elsewhere: Str = embed "../transcripts/saved_elsewhere.txt"
const new_player: Str = embed "../transcripts/new_player.txt"

test "save starts to keep a game, and can be given that name again" with scenarios {
  on_machine(() => {
    printed = printed_by("--river 7 --brown human", "e5\nsave g.txt\na1\nsave g.txt\na3\n")
    expect printed.count("Saved to g.txt.\n") == 2
    expect read_file("g.txt") == "{heading}e5 a1\na3\n"
  })
}

test "save moves the game to another file, and leaves the first as it was then" with scenarios {
  on_machine(() => {
    write_file("g.txt", "{heading}e5 a1\na3\n")
    typed = "undo\nsave\nsave none/x.txt\n  SAVE Monday Night.txt \na5\nsave g.txt\nq\n"
    expect printed_by("--game g.txt", typed) == saved_elsewhere
    expect read_file("g.txt") == "{heading}e5 a1\n"
    expect read_file("Monday Night.txt") == "{heading}e5 a1\na5\n"

    expect printed_by("--game 'Monday Night.txt' --black hard", "undo\nundo\nundo\nq\n")
      == new_player
    expect read_file("Monday Night.txt") == "river 7\nblack hard\nbrown human\ne5\n"
  })
}

test "after a save that's refused or fails, the game is kept where it was" with scenarios {
  (name, reply) = each(
    ("letters/ann.txt", "letters/ann.txt already exists."),
    ("letters", "letters already exists."),
    ("./g.txt", "./g.txt already exists."),
    ("none/x.txt", "Couldn't save to none/x.txt."),
    ("a\0b", "Couldn't save to a\0b."),
  )

  on_machine(() => {
    write_file("letters/ann.txt", "Dear Ann,")
    printed = printed_by("--river 7 --brown human --game g.txt", "save {name}\ne5\n")
    expect printed.contains("\n{reply}\n") and not printed.contains("Saved")
    expect read_file("g.txt") == "{heading}e5\n" and read_file("letters/ann.txt") == "Dear Ann,"
  })
}

test "on a full disk, save still tells a name that's taken from one that isn't" with scenarios {
  on_machine(() => {
    write_file("taken.txt", "Dear Ann,")
    set_disk_fault(:full)
    printed = printed_by("--river 7 --brown human", "save taken.txt\nsave free.txt\ne5\n")
    expect printed.contains("taken.txt already exists.") and printed.count("Couldn't save") == 1
    expect printed.contains("Couldn't save to free.txt.") and read_file("free.txt") is none
  })
}

test "of two sittings that save to one name at once, only one gets it" with scenarios {
  on_machine(() => {
    check_concurrent(
      "--river 1",
      "--river 2",
      first_input: "save g.txt\n",
      second_input: "save g.txt\n",
    )
  })
}
