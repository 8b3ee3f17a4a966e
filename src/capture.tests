import ./helpers/drawing { board_of }

fn cut_off_in(picture: Str) -> List<(Int, Int)> {
  marks = find_cut_off(board_of(picture))
  var spots = List<(Int, Int)>()
  for lane, row in marks {
    for column, is_marked in row {
      if is_marked { spots.push((lane, column)) }
    }
  }

  spots
}

test "enemies and logs both surround, and diagonals don't let water in" {
  expect cut_off_in("""
    ..........
    ..O=......
    .=XXO.....
    ..OO......
    ..........
    """)
    == [(2, 2), (2, 3)]
}

test "one opening saves a whole winding group" {
  expect cut_off_in("""
    ==========
    =XXXXXXXX=
    =X========
    =XXXXXXX.=
    ==========
    """)
    == []
}

test "a group is safe on its own bank, but not on the other" {
  expect cut_off_in("""
    =X==O=....
    =X====....
    ======....
    =O====....
    =O==X=....
    """)
    == [(0, 4), (4, 4)]
}

test "the mouth is open water, and the source isn't" {
  expect cut_off_in("""
    ..........
    =.......==
    X=.....=XX
    =.......==
    ..........
    """)
    == [(2, 0)]
}

test "two groups that cut each other off are both absorbed" {
  expect cut_off_in("""
    ..........
    ..==......
    .=XO=.....
    ..==......
    ..........
    """)
    == [(2, 2), (2, 3)]
}
