// These tests read records from files that other programs wrote.
import server/scenarios { read_file, write_file }
import ./game { Round }
import ./machine { on_machine, printed_by }
import ./replay { random_record }

const marked: Str = embed "transcripts/marked.txt"
const mark = "\u{feff}"

test "a record with a byte order mark is taken up, and is written without it" with scenarios {
  on_machine(() => {
    write_file("marked.txt", "{mark}river 7\r\nblack human\r\nbrown human\r\ne5 a1\r\n")
    expect printed_by("--game marked.txt", "a3\nq\n") == marked
    expect read_file("marked.txt") == "river 7\nblack human\nbrown human\ne5 a1\na3\n"
  })
}

// How an editor may save a text, with no change that its user can see.
data Editor { adds_mark: Bool, line_end: LineEnd, ends_last_line: Bool }

table LineEnd | text: Str {
  unix        | "\n"
  windows     | "\r\n"
  old_mac     | "\r"
}

fn Editor.saved(self, text: Str) -> Text {
  lines = if @ends_last_line { text } else { text.trim_end() }
  (if @adds_mark { mark } else { "" }) + lines.replace("\n", @line_end.text)
}

test "however an editor saves a record, it's the same game" (
  editor: Editor,
  number: Int,
  rounds: Round,
  count: u8,
) with scenarios {
  text = random_record(number, count % (2 * rounds + 1), rounds).text()
  option = each("--game", "--round 1 --game", "--judge easy --review")
  on_machine(() => {
    write_file("plain.txt", text)
    write_file("edited.txt", editor.saved(text))
    expect printed_by("{option} edited.txt") == printed_by("{option} plain.txt")
  })
}
