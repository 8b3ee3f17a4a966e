import ./replay { black_wins, game_after, record_after }

test "a record's first moves lead where they led before" {
  count = each(0..=32)
  moves = black_wins.words().list()[..count].join(" ")
  earlier = record_after(3, black_wins).first_moves(count)
  expect earlier == record_after(3, moves) and earlier.game == game_after(3, moves)
}

test "a refused move isn't recorded" {
  var record = record_after(7, "e5")
  expect record.play(record.moves[0]) fails :occupied
  expect record == record_after(7, "e5")
}

// The moves are Black's, Brown's, Brown's, Black's and Black's.
fn moves_left_by_undo(black: Player, brown: Player, count: Size) -> Int? {
  var record = record_after(7, "e5 a1 a5 a3 d5").first_moves(count)
  (record.black, record.brown) = (black, brown)
  record.undone()?.moves.size
}

test moves_left_by_undo {
  :human, :human, 5 => 4
  :human, :human, 0 => none
  :human, :easy, 3  => 0
  :hard, :human, 5  => 2
  :hard, :human, 1  => none
  :hard, :easy, 5   => none
}
