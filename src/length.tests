// These tests play games whose length is chosen with --length.
import server/scenarios { read_file, write_file }
import ./game
import ./helpers/machine { on_machine, printed_by, refusal_of }
import ./helpers/records { finished_record, heading, three_round_record }

const one_round: Str = embed "transcripts/one_round.txt"
const three_rounds: Str = embed "transcripts/three_rounds.txt"
const full_length: Str = embed "transcripts/full_length.txt"

test "a game of one round ends after two patches, and can't be undone" with scenarios {
  on_machine(() => {
    expect printed_by("--river 7 --brown human --length 1", "e5\na1\nc2\nundo\n") == one_round
  })
}

test "undo keeps the length, and a preview goes past the last round" with scenarios {
  on_machine(() => {
    typed = "e4\na1\nb4\nd1\ne4\nundo\ne4\npreview 4\na4\n"
    expect printed_by("--river 7 --brown human --length 3", typed) == three_rounds
    expect printed_by("--length 1", "preview 25\n").contains("Shift +25")
  })
}

test "a length of 16 prints and keeps what no length does" with scenarios {
  option = each("--length 16", "")
  on_machine(() => {
    expect printed_by("--river 7 --brown human {option}", "e5\na1\nq\n") == full_length
    _ = printed_by("--river 7 --brown human {option} --game g.txt", "e5\na1\nq\n")
    expect read_file("g.txt") == "{heading}e5 a1\n"
  })
}

test "at any length, each player adds that many patches" with scenarios {
  rounds = each(1..=16)
  on_machine(() => {
    printed = printed_by("--river 7 --black easy --brown medium --length {rounds}")
    expect printed.count("Black plays") == rounds and printed.count("Brown plays") == rounds
    expect printed.contains("\nRound {rounds} of {rounds}\n")
  })
}

test "a length has to be a whole number from 1 to 16" with scenarios {
  wrong = each("0", "17", "-1", "2.5", "six", "''", "", "99999999999999999999")
  on_machine(() => {
    expect refusal_of("--game g.txt --length {wrong}", 2).contains("--length")
    expect read_file("g.txt") is none
  })
}

test "both kinds of help explain the option" with scenarios {
  on_machine(() => {
    expect printed_by("--help").contains("--length N")
    expect printed_by("--length 2", "help\n").contains("--length N, from 1 to {game.most_rounds}.")
  })
}

test "a length that isn't the record's is refused" with scenarios {
  short = "{heading}length 3\ne5\n"
  (record, rounds, asked) =
    each((finished_record, 16, 15), (three_round_record, 3, 4), (short, 3, 2), (short, 3, 16))
  options = "--length {asked} {each("", "--round 1")}"
  on_machine(() => {
    write_file("g.txt", record)
    expect refusal_of("--game g.txt {options}", 2)
      .contains("--length isn't the record's, which is {rounds}")
    expect read_file("g.txt") == record
  })
}

test "another line has the record's length, and can't start after its last round" with scenarios {
  on_machine(() => {
    write_file("g.txt", "{heading}length 2\ne5 a1\na3 e1\n")
    expect printed_by("--game g.txt --round 2", "save line.txt\n").contains("\nRound 2 of 2\n")
    expect read_file("line.txt") == "{heading}length 2\ne5 a1\n"
    expect refusal_of("--game g.txt --round 3", 2).contains("which is 2")
  })
}

test "a finished game has no round after its last" with scenarios {
  on_machine(() => {
    write_file("three.txt", three_round_record)
    expect refusal_of("--game three.txt --round 4", 2).contains("--round")
    expect read_file("three.txt") == three_round_record
  })
}
