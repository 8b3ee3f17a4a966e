// These tests read records from files that other programs wrote.
import server/scenarios { read_file, write_file }
import ./machine { on_machine, printed_by }

const marked: Str = embed "transcripts/marked.txt"
const mark = "\u{feff}"

test "a record with a byte order mark is taken up, and is written without it" with scenarios {
  on_machine(() => {
    write_file("marked.txt", "{mark}river 7\r\nblack human\r\nbrown human\r\ne5 a1\r\n")
    expect printed_by("--game marked.txt", "a3\nq\n") == marked
    expect read_file("marked.txt") == "river 7\nblack human\nbrown human\ne5 a1\na3\n"
  })
}
