// These tests keep games in files, and take them up again.
import server/scenarios { check_concurrent, read_file, set_disk_fault, write_file }
import ./helpers/machine { on_machine, printed_by, refusal_of }
import ./helpers/records { finished_record, heading }

const new_game: Str = embed "transcripts/new_game.txt"
const finished: Str = embed "transcripts/finished.txt"
const saved_elsewhere: Str = embed "transcripts/saved_elsewhere.txt"
const new_player: Str = embed "transcripts/new_player.txt"

test "a new game prints as usual, and is kept after each move and undo" with scenarios {
  on_machine(() => {
    expect printed_by("--river 7 --brown human --game g.txt", "e5\na1\na3\ne1\nundo\nq\n")
      == new_game
    expect read_file("g.txt") == "{heading}e5 a1\na3\n"
  })
}

test "a game is kept from its start, with the river that was chosen for it" with scenarios {
  on_machine(() => {
    printed = printed_by("--game g.txt")
    number = printed.cut_text("on river ").1?.cut('.').0 else panic("the river isn't named")
    expect read_file("g.txt") == "river {number}\nblack human\nbrown medium\n"
    expect printed_by("--game g.txt")
      == printed.replace("medium.\n", "medium.\nTaken up after 0 moves.\n")
  })
}

test "a finished game goes straight to its ending" with scenarios {
  on_machine(() => {
    write_file("done.txt", finished_record)
    expect printed_by("--game done.txt") == finished
    expect read_file("done.txt") == finished_record
  })
}

test "the options replace the recorded players, in the file too" with scenarios {
  on_machine(() => {
    write_file("g.txt", "RIVER 7 black easy brown easy E5")
    printed = printed_by("--game g.txt --river 7 --brown human")
    expect printed.contains(
      "Black (X): easy. Brown (O): human.\nTaken up after 1 move.\n\nRound 1 "
    )
    expect read_file("g.txt") == "river 7\nblack easy\nbrown human\ne5\n"

    _ = printed_by("--game g.txt --black human", "undo\n")
    expect read_file("g.txt") == heading
  })
}

// Has the computer play a whole game, and then take it up after `count` moves with `later_options`.
// The record has `heading_words` words before its moves.
fn expect_as_if_unbroken(
  options: Str,
  rounds: Int,
  heading_words: Int,
  count: Int,
  later_options: Str = "",
) {
  on_machine(() => {
    whole = printed_by("{options} --game whole.txt")
    record = read_file("whole.txt") else panic("the game wasn't kept")
    words = record.words().list()
    expect words.size == heading_words + 2 * rounds

    part = words[..heading_words + count].join(" ")
    write_file("part.txt", part)
    rest = printed_by("--game part.txt {later_options}").lines()[3..].join("\n")
    expect rest.count(" plays ") == 2 * rounds - count and whole.ends_with("\n{rest}\n")

    // A finished game is only shown, so its file stays as it was.
    expect read_file("part.txt") == if count == 2 * rounds { part } else { record }
  })
}

test "the computer goes on from any move as if it had never been broken off" with scenarios {
  expect_as_if_unbroken(
    "--river 5 --black easy --brown medium",
    rounds: 16,
    heading_words: 6,
    count: each(0, 1, 2, 3, 14, 29, 30, 31),
  )
}

test "a short game goes on from any move as if it had never been broken off" with scenarios {
  expect_as_if_unbroken(
    "--river 15 --black hard --brown hard --length 3",
    rounds: 3,
    heading_words: 8,
    count: each(0..=6),
    later_options: each("", "--length 3"),
  )
}

test "a failed write is told before the move, and play goes on" with scenarios {
  on_machine(() => {
    write_file("g.txt", "{heading}e5\n")
    set_disk_fault(:full)
    printed = printed_by("--game g.txt", "a1\nundo\n")
    failed = "Couldn't save to g.txt.\n"
    expect printed.contains("Taken up after 1 move.\n{failed}\nRound 1")
    expect printed.contains("{failed}Brown plays a1.\n")
    expect printed.contains("{failed}The move is taken back.\n")
    expect printed.count(failed) == 3 and read_file("g.txt") == "{heading}e5\n"
  })
}

test "a file that can't be made doesn't stop a new game" with scenarios {
  name = each("none/g.txt", "plain/g.txt")
  on_machine(() => {
    write_file("plain", "not a folder")
    printed = printed_by("--river 7 --brown human --game {name}", "e5\n")
    expect printed.count("Couldn't save to {name}.\n") == 2 and printed.contains("Black plays e5.")
  })
}

test "a bad record is refused by name, and left alone" with scenarios {
  (contents, reason) = each(
    ("", "it's empty"),
    ("Dear Ann,", "a record has to begin as in: river 7 black human brown medium"),
    ("{heading}length 17", "its length isn't a whole number from 1 to 16"),
    ("{heading}length 1 e5 a1 a3", "move 3 comes after the last round"),
    ("{heading}e5 a1 z1", "move 3 isn't a cell, such as c3"),
    ("{heading}e5 e5", "move 2 is on a cell that's taken"),
    ("{heading}a6", "move 1 is too far downstream"),
    ("{finished_record}c1", "move 33 comes after the last round"),
  )

  on_machine(() => {
    write_file("bad.txt", contents)
    expect refusal_of("--game bad.txt {each("", "--round 1", "--river 8")}", 1)
      == "rivers: bad.txt: {reason}\n"
    expect read_file("bad.txt") == contents
  })
}

test "a file that can't be read isn't taken for a new game" with scenarios {
  on_machine(() => {
    write_file("games/g.txt", heading)
    expect refusal_of("--game games", 1).contains("games")
  })
}

test "a river that isn't the record's is refused" with scenarios {
  on_machine(() => {
    write_file("g.txt", heading)
    _ = refusal_of("--game g.txt --river 8 --black easy", 2)
    expect read_file("g.txt") == heading
  })
}

test "save moves the game to another file, and leaves the first as it was then" with scenarios {
  on_machine(() => {
    write_file("g.txt", "{heading}e5 a1\na3\n")
    typed = "undo\nsave\nsave none/x.txt\n  SAVE Monday Night.txt \na5\nsave g.txt\nq\n"
    expect printed_by("--game g.txt", typed) == saved_elsewhere
    expect read_file("g.txt") == "{heading}e5 a1\n"
    expect read_file("Monday Night.txt") == "{heading}e5 a1\na5\n"

    expect printed_by("--game 'Monday Night.txt' --black hard", "undo\nundo\nundo\nq\n")
      == new_player
    expect read_file("Monday Night.txt") == "river 7\nblack hard\nbrown human\ne5\n"
  })
}

test "save starts to keep a game, and can be given that name again" with scenarios {
  on_machine(() => {
    printed = printed_by("--river 7 --brown human", "e5\nsave g.txt\na1\nsave g.txt\na3\n")
    expect printed.count("Saved to g.txt.\n") == 2
    expect read_file("g.txt") == "{heading}e5 a1\na3\n"
  })
}

test "after a save that's refused or fails, the game is kept where it was" with scenarios {
  (name, reply) = each(
    ("letters/ann.txt", "letters/ann.txt already exists."),
    ("letters", "letters already exists."),
    ("./g.txt", "./g.txt already exists."),
    ("none/x.txt", "Couldn't save to none/x.txt."),
    ("a\0b", "Couldn't save to a\0b."),
  )

  on_machine(() => {
    write_file("letters/ann.txt", "Dear Ann,")
    printed = printed_by("--river 7 --brown human --game g.txt", "save {name}\ne5\n")
    expect printed.contains("\n{reply}\n") and not printed.contains("Saved")
    expect read_file("g.txt") == "{heading}e5\n" and read_file("letters/ann.txt") == "Dear Ann,"
  })
}

test "on a full disk, save still tells a name that's taken from one that isn't" with scenarios {
  on_machine(() => {
    write_file("taken.txt", "Dear Ann,")
    set_disk_fault(:full)
    printed = printed_by("--river 7 --brown human", "save taken.txt\nsave free.txt\ne5\n")
    expect printed.contains("taken.txt already exists.") and printed.count("Couldn't save") == 1
    expect printed.contains("Couldn't save to free.txt.") and read_file("free.txt") is none
  })
}

test "of two sittings that save to one name at once, only one gets it" with scenarios {
  on_machine(() => {
    check_concurrent(
      "--river 1",
      "--river 2",
      first_input: "save g.txt\n",
      second_input: "save g.txt\n",
    )
  })
}
