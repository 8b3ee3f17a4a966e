// `--game` takes up the game that's in its file, or only shows it if it's finished.
import server/scenarios { main_host, read_file, write_file }
import ../game { Round }
import ../helpers/machine { on_machine, printed_by, refusal_of }
import ../helpers/records {
  drawn_record, finished_record, heading, random_record, three_round_record,
}
import ../player { Player }

const finished_ending: Str = embed "../transcripts/finished.txt"
const only_shown: Str = embed "../transcripts/only_shown.txt"

test "the options replace the recorded players, in the file too" with scenarios {
  on_machine(() => {
    write_file("g.txt", "RIVER 7 black easy brown easy E5")
    printed = printed_by("--game g.txt --river 7 --brown human")
    expect printed.contains(
      "Black (X): easy. Brown (O): human.\nTaken up after 1 move.\n\nRound 1 "
    )
    expect read_file("g.txt") == "river 7\nblack easy\nbrown human\ne5\n"

    _ = printed_by("--game g.txt --black human", "undo\n")
    expect read_file("g.txt") == heading
  })
}

test "a river that isn't the record's is refused" with scenarios {
  on_machine(() => {
    write_file("g.txt", heading)
    _ = refusal_of("--game g.txt --river 8 --black easy", 2)
    expect read_file("g.txt") == heading
  })
}

test "a length that isn't the record's is refused" with scenarios {
  short = "{heading}length 3\ne5\n"
  (record, rounds, asked) =
    each((finished_record, 16, 15), (three_round_record, 3, 4), (short, 3, 2), (short, 3, 16))
  on_machine(() => {
    write_file("g.txt", record)
    expect refusal_of("--game g.txt --length {asked}", 2)
      .contains("--length isn't the record's, which is {rounds}")
    expect read_file("g.txt") == record
  })
}

// Has the computer play a whole game, and then take it up after `count` moves with `later_options`.
// The record has `heading_words` words before its moves.
fn expect_as_if_unbroken(
  options: Str,
  rounds: Int,
  heading_words: Int,
  count: Int,
  later_options: Str = "",
) {
  on_machine(() => {
    whole = printed_by("{options} --game whole.txt")
    record = read_file("whole.txt") else panic("the game wasn't kept")
    words = record.words().list()
    expect words.size == heading_words + 2 * rounds

    part = words[..heading_words + count].join(" ")
    write_file("part.txt", part)
    rest = printed_by("--game part.txt {later_options}").lines()[3..].join("\n")
    expect rest.count(" plays ") == 2 * rounds - count and whole.ends_with("\n{rest}\n")

    // A finished game is only shown, so its file stays as it was.
    expect read_file("part.txt") == if count == 2 * rounds { part } else { record }
  })
}

test "the computer goes on from any move as if it had never been broken off" with scenarios {
  expect_as_if_unbroken(
    "--river 5 --black easy --brown medium",
    rounds: 16,
    heading_words: 6,
    count: each(0, 1, 2, 3, 14, 29, 30, 31),
  )
}

test "a short game goes on from any move as if it had never been broken off" with scenarios {
  expect_as_if_unbroken(
    "--river 15 --black hard --brown hard --length 3",
    rounds: 3,
    heading_words: 8,
    count: each(0..=6),
    later_options: each("", "--length 3"),
  )
}

test "a finished game goes straight to its ending" with scenarios {
  on_machine(() => {
    write_file("done.txt", finished_record)
    expect printed_by("--game done.txt") == finished_ending
    expect read_file("done.txt") == finished_record
  })
}

test "a finished game is shown with its recorded players, whatever the options say" with scenarios {
  on_machine(() => {
    write_file("Rescue.txt", drawn_record)
    expect printed_by("--game Rescue.txt --black hard --brown easy") == only_shown
    expect read_file("Rescue.txt") == drawn_record
  })
}

fn disk_changes() -> Int { main_host().edit_disk(disk => disk.changes_tried) }

test "looking at any finished game names its players, and doesn't touch the disk" (
  number: Int,
  rounds: Round,
  recorded: (Player, Player),
  asked: (Player?, Player?),
  is_untidy: Bool,
) with scenarios {
  var finished = random_record(number, 2 * rounds, rounds)
  (finished.black, finished.brown) = recorded
  text = if is_untidy { "\u{feff} {finished.text().upper_ascii()}\r\n" } else { finished.text() }
  black = asked.0.map(player => "--black {player.name}") else ""
  brown = asked.1.map(player => "--brown {player.name}") else ""
  on_machine(() => {
    write_file("done.txt", text)
    changes = disk_changes()
    printed = printed_by("--game done.txt {black} {brown}", "undo\nsave done.txt\nsave new.txt\n")
    expect printed.lines()[1] == "Black (X): {recorded.0.name}. Brown (O): {recorded.1.name}."
    expect read_file("done.txt") == text and disk_changes() == changes
  })
}
