// These tests play games whose length is chosen with --length.
import server/scenarios { read_file, write_file }
import ./helpers/machine { on_machine, refusal_of }
import ./helpers/records { finished_record, heading, three_round_record }

test "a length that isn't the record's is refused" with scenarios {
  short = "{heading}length 3\ne5\n"
  (record, rounds, asked) =
    each((finished_record, 16, 15), (three_round_record, 3, 4), (short, 3, 2), (short, 3, 16))
  on_machine(() => {
    write_file("g.txt", record)
    expect refusal_of("--game g.txt --length {asked}", 2)
      .contains("--length isn't the record's, which is {rounds}")
    expect read_file("g.txt") == record
  })
}
