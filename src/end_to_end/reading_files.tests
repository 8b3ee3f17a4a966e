// Which files are read as records, and which are refused, by each option that reads one.
import server/scenarios { read_file, write_file }
import ../game { Round }
import ../helpers/machine { on_machine, printed_by, refusal_of }
import ../helpers/records { finished_record, heading, random_record }

const marked: Str = embed "../transcripts/marked.txt"
const cut_short: Str = embed "../transcripts/cut_short.txt"
const mark = "\u{feff}"

test "a record with a byte order mark is taken up, and is written without it" with scenarios {
  on_machine(() => {
    write_file("marked.txt", "{mark}river 7\r\nblack human\r\nbrown human\r\ne5 a1\r\n")
    expect printed_by("--game marked.txt", "a3\nq\n") == marked
    expect read_file("marked.txt") == "{heading}e5 a1\na3\n"
  })
}

test "a record that's cut short is played at the length that it gives" with scenarios {
  on_machine(() => {
    write_file("cut.txt", "{heading}length 1")
    expect printed_by("--game cut.txt", "e5\na1\n") == cut_short
    expect read_file("cut.txt") == "{heading}length 1\ne5 a1\n"
  })
}

// How an editor may save a text, with no change that its user can see.
data Editor { adds_mark: Bool, line_end: LineEnd, ends_last_line: Bool }

table LineEnd | text: Str {
  unix        | "\n"
  windows     | "\r\n"
  old_mac     | "\r"
}

fn Editor.saved(self, text: Str) -> Text {
  lines = if @ends_last_line { text } else { text.trim_end() }
  (if @adds_mark { mark } else { "" }) + lines.replace("\n", @line_end.text)
}

test "however an editor saves a record, it's the same game" (
  editor: Editor,
  number: Int,
  rounds: Round,
  count: u8,
) with scenarios {
  text = random_record(number, count % (2 * rounds + 1), rounds).text()
  option = each("--game", "--round 1 --game", "--judge easy --review")
  on_machine(() => {
    write_file("plain.txt", text)
    write_file("edited.txt", editor.saved(text))
    expect printed_by("{option} edited.txt") == printed_by("{option} plain.txt")
  })
}

const short_game = "river 7\nblack human\nbrown hard\ne5 e4\na3\n"

fn padded(text: Str, size: Int) -> Text { text + " ".repeat(size - text.size) }

test "a file of 10,000 bytes is read" with scenarios {
  on_machine(() => {
    write_file("wide.txt", padded("{mark}{short_game}", 10_000))
    expect printed_by("--review wide.txt --judge expert") == """
      Round 2: Brown's a3 cost 3. Better was a5.
      Black gave nothing away.
      Brown gave away 3, most in round 2.

      """
    expect printed_by("--game wide.txt").contains("Taken up after 3 moves.")
    expect read_file("wide.txt") == short_game
  })
}

test "a file of over 10,000 bytes, counting any mark, is refused and left alone" with scenarios {
  contents = padded(each(short_game, "{mark}{short_game}", "Dear Ann,"), 10_001)
  option = each("--game", "--round 1 --game", "--review")
  on_machine(() => {
    write_file("wider.txt", contents)
    expect refusal_of("{option} wider.txt", 1)
      == "rivers: wider.txt: it's over the limit of 10,000 bytes\n"
    expect read_file("wider.txt") == contents
  })
}

test "a bad record is refused by name, and left alone" with scenarios {
  (contents, reason) = each(
    ("", "it's empty"),
    ("Dear Ann,", "a record has to begin as in: river 7 black human brown medium"),
    ("{heading}length 17", "its length isn't a whole number from 1 to 16"),
    ("{heading}length 1 e5 a1 a3", "move 3 comes after the last round"),
    ("{heading}e5 a1 z1", "move 3 isn't a cell, such as c3"),
    ("{heading}e5 e5", "move 2 is on a cell that's taken"),
    ("{heading}a6", "move 1 is too far downstream"),
    ("{finished_record}c1", "move 33 comes after the last round"),
  )

  on_machine(() => {
    write_file("bad.txt", contents)
    expect refusal_of("--game bad.txt {each("", "--round 1", "--river 8")}", 1)
      == "rivers: bad.txt: {reason}\n"
    expect read_file("bad.txt") == contents
  })
}

test "a file that can't be read isn't taken for a new game" with scenarios {
  on_machine(() => {
    write_file("games/g.txt", heading)
    expect refusal_of("--game games", 1).contains("games")
  })
}
