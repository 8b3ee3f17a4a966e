// These tests play games whose length is chosen with --length.
import server/scenarios { read_file, write_file }
import ./helpers/machine { on_machine, printed_by, refusal_of }
import ./helpers/records { finished_record, heading, three_round_record }

test "a length that isn't the record's is refused" with scenarios {
  short = "{heading}length 3\ne5\n"
  (record, rounds, asked) =
    each((finished_record, 16, 15), (three_round_record, 3, 4), (short, 3, 2), (short, 3, 16))
  options = "--length {asked} {each("", "--round 1")}"
  on_machine(() => {
    write_file("g.txt", record)
    expect refusal_of("--game g.txt {options}", 2)
      .contains("--length isn't the record's, which is {rounds}")
    expect read_file("g.txt") == record
  })
}

test "another line has the record's length, and can't start after its last round" with scenarios {
  on_machine(() => {
    write_file("g.txt", "{heading}length 2\ne5 a1\na3 e1\n")
    expect printed_by("--game g.txt --round 2", "save line.txt\n").contains("\nRound 2 of 2\n")
    expect read_file("line.txt") == "{heading}length 2\ne5 a1\n"
    expect refusal_of("--game g.txt --round 3", 2).contains("which is 2")
  })
}

test "a finished game has no round after its last" with scenarios {
  on_machine(() => {
    write_file("three.txt", three_round_record)
    expect refusal_of("--game three.txt --round 4", 2).contains("--round")
    expect read_file("three.txt") == three_round_record
  })
}
