// `--round` tries another line from an earlier round. It reads its file as `--game` and `--review`
// do, so reading_files.tests covers all three together.
import server/scenarios { read_file, write_file }
import ../helpers/machine { on_machine, printed_by, refusal_of }
import ../helpers/records { drawn_record, finished_record, heading, three_round_record }

const another_line: Str = embed "../transcripts/another_line.txt"
const first_round_again: Str = embed "../transcripts/first_round_again.txt"

test "another line can be tried from an earlier round, and the file is left alone" with scenarios {
  on_machine(() => {
    write_file("done.txt", finished_record)
    printed = printed_by("--game done.txt --round 16 --brown human", "save done.txt\ne5\nd2\n")
    expect printed == another_line and read_file("done.txt") == finished_record
  })
}

test "another line is kept once it's saved" with scenarios {
  on_machine(() => {
    write_file("done.txt", finished_record)
    _ = printed_by("--game done.txt --round 2 --brown human", "undo\nsave line.txt\ne4\n")
    expect read_file("line.txt") == "{heading}e5 e4\n"
    expect read_file("done.txt") == finished_record
  })
}

test "another line that was never saved just ends, even after a save has failed" with scenarios {
  on_machine(() => {
    write_file("drawn.txt", drawn_record)
    typed = "e5\nsave none/g.txt\na1\nsave h.txt\n"
    expect printed_by("--game drawn.txt --round 1", typed).ends_with("5 to 5.\n")
    expect read_file("h.txt") is none
  })
}

test "with --round, the options replace a finished game's players" with scenarios {
  on_machine(() => {
    write_file("Rescue.txt", drawn_record)
    expect printed_by("--game Rescue.txt --round 1 --black hard", "q\n") == first_round_again
    expect read_file("Rescue.txt") == drawn_record
  })
}

test "another line has the record's length, and can't start after its last round" with scenarios {
  on_machine(() => {
    write_file("g.txt", "{heading}length 2\ne5 a1\na3 e1\n")
    expect printed_by("--game g.txt --round 2", "save line.txt\n").contains("\nRound 2 of 2\n")
    expect read_file("line.txt") == "{heading}length 2\ne5 a1\n"
    expect refusal_of("--game g.txt --round 3", 2).contains("which is 2")
  })
}

test "another line can't have another length" with scenarios {
  short = "{heading}length 3\ne5\n"
  (record, rounds, asked) =
    each((finished_record, 16, 15), (three_round_record, 3, 4), (short, 3, 2), (short, 3, 16))
  on_machine(() => {
    write_file("g.txt", record)
    expect refusal_of("--game g.txt --length {asked} --round 1", 2)
      .contains("--length isn't the record's, which is {rounds}")
    expect read_file("g.txt") == record
  })
}

test "a record has reached a round once the rounds before it are complete" with scenarios {
  (moves, reached) = each(("", 1), ("e5", 1), ("e5 a1", 2), ("e5 a1 a3", 2), ("e5 a1 a3 e1", 3))
  on_machine(() => {
    write_file("g.txt", "{heading}{moves}")
    printed = printed_by("--game g.txt --round {reached}")
    expect printed.contains("Taken up after {2 * reached - 2} moves.\n\nRound {reached} of 16\n")
    _ = refusal_of("--game g.txt --round {reached + 1}", 2)
    expect read_file("g.txt") == "{heading}{moves}"
  })
}

test "a finished game has no round after its last" with scenarios {
  on_machine(() => {
    write_file("three.txt", three_round_record)
    expect refusal_of("--game three.txt --round 4", 2).contains("--round")
    expect read_file("three.txt") == three_round_record
  })
}

test "a round needs a game, and has to be from 1 to 16" with scenarios {
  on_machine(() => {
    write_file("done.txt", finished_record)
    _ = refusal_of(each("--round 1", "--game done.txt --round 0", "--game done.txt --round 17"), 2)
  })
}

test "a round needs a file that's there, and is sound all through" with scenarios {
  on_machine(() => {
    expect refusal_of("--game gone.txt --round 1", 1).contains("gone.txt")
    expect read_file("gone.txt") is none

    write_file("bad.txt", "river 7\nblack human\nbrown medium\ne5 a1\na2\n")
    expect refusal_of("--game bad.txt --round 1", 1).contains("move 3")
  })
}
