import ./helpers/records { black_wins, heading, random_record, record_after }

test "a record's first moves lead where they led before" {
  count = each(0..=32)
  moves = black_wins.words().list()[..count].join(" ")
  earlier = record_after(3, black_wins).first_moves(count)
  expect earlier == record_after(3, moves)

  var unrecorded = Game(3)
  for spot in earlier.moves { _ = unrecorded.play(spot) }
  expect earlier.game == unrecorded
}

test "a refused move isn't recorded" {
  var record = record_after(7, "e5")
  expect record.play(record.moves[0]) fails :occupied
  expect record == record_after(7, "e5")
}

// The moves are Black's, Brown's, Brown's, Black's and Black's.
fn moves_left_by_undo(black: Player, brown: Player, count: Size) -> Int? {
  var record = record_after(7, "e5 a1 a5 a3 d5").first_moves(count)
  (record.black, record.brown) = (black, brown)
  record.undone()?.moves.size
}

test moves_left_by_undo {
  :human, :human, 5 => 4
  :human, :human, 0 => none
  :human, :easy, 3  => 0
  :hard, :human, 5  => 2
  :hard, :human, 1  => none
  :hard, :easy, 5   => none
}

expect record_after(7, "").text() == heading
expect record_after(7, "e5 a1 a3").text() == "{heading}e5 a1\na3\n"
expect record_after(7, "e5 a1 a3 e1").text() == "{heading}e5 a1\na3 e1\n"

test "what's written is read back the same" (
  number: Int,
  black: Player,
  brown: Player,
  drawn_rounds: Round,
  count: u8,
) {
  rounds = each(drawn_rounds, 16)
  var record = random_record(number, count % (2 * rounds + 1), rounds)
  (record.black, record.brown) = (black, brown)
  expect parse(record.text()) == record
}

test "only a short game's record gives its length" {
  expect parse("{heading}LENGTH\t2 e5 a1 a3").text() == "{heading}length 2\ne5 a1\na3\n"
  expect parse("{heading}length 15").text() == "{heading}length 15\n"
  expect parse("{heading}length 16 e5").text() == "{heading}e5\n"
  expect parse("{heading}e5").game.rounds == 16
}

test "a record's length is from 1 to 16, and comes once, before the moves" {
  expect parse("{heading}length {each("", "0", "17", "-1", "2.0", "two", "e5")}") fails :bad_length
  expect parse("{heading}length 2 length 2") fails :not_a_cell(1)
  expect parse("{heading}e5 length 2") fails :not_a_cell(2)
}

test "a short game's record has no move after its last round" {
  expect parse("{heading}length 1 e5 a1 a3") fails :illegal(3, :no_turns_left)
}

test "going back keeps a game's length" {
  record = parse("{heading}length 2 e5 a1 a3")
  expect record.undone() == parse("{heading}length 2 e5 a1")
  expect record.first_moves(0) == Record(7, :human, :human, 2)
}

test "the lowest and highest rivers are read back" {
  record = Record(each(Int.min_value(), Int.max_value()), :easy, :expert)
  expect parse(record.text()) == record
}

test "reading ignores case, and treats all white space alike" {
  space = each(" ", "\n", "\t", "\r", "\r\n \r\n", "\u{b}", "\u{c}", "\u{a0}", "\u{2028}")
  text = " River 7 BLACK human brown Human E5 a1 A3 ".replace(" ", space)
  expect parse(text) == record_after(7, "e5 a1 a3")
}

expect parse(each("", " \r\n", "\u{feff}")) fails :empty

test "only one byte order mark is ignored, and only at the very start" {
  expect parse("\u{feff}{heading}e5") == record_after(7, "e5")
  expect parse("{each("\u{feff}", " ", "\n")}\u{feff}{heading}") fails :bad_heading
  expect parse("{heading}\u{feff}e5") fails :not_a_cell(1)
}

test "a record has to begin with its river and both players, in order" {
  text = each(
    "river 7 black human brown",
    "river 7 black human e5 a1",
    "river 7 brown human black human",
    "river seven black human brown human",
    "river 9223372036854775808 black human brown human",
    "river 7 black wizard brown human",
    "river 7 black human brown wizard",
    "e5 {heading}",
  )

  expect parse(text) fails :bad_heading
}

test "the first bad move is refused by its number" {
  expect parse("{heading}e5 a1 {each("f1", "a0", "a11", "a3,", "undo")} e5") fails :not_a_cell(3)
  expect parse("{heading}e5 e5 f1") fails :illegal(2, :occupied)
  expect parse("{heading}a6") fails :illegal(1, :too_far_downstream)
  expect parse("{record_after(3, black_wins).text()}c1") fails :illegal(33, :no_turns_left)
}

test "no text causes a panic" (text: Text) {
  _ = parse(each("", heading, "{heading}length ") + text) catch _ { return }
}

test "a record that's cut short, but still reads as one, is taken as it reads" {
  whole = "{heading}length 12\ne5 a1\n"
  (cut, rounds, moves) = each((4, 12, 1), (8, 1, 0), (16, 16, 0))
  record = parse(whole[..whole.size - cut])
  expect record.game.rounds == rounds and record.moves.size == moves
}
