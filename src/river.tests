import ./helpers/drawing { board_of }

// A river in which the pictured patches are all that have been placed.
fn river_of(picture: Str) -> River {
  cells = board_of(picture)
  River {
    cells,
    black: Tally { placed: picture.count("X") },
    brown: Tally { placed: picture.count("O") },
    driftwood: Driftwood(1),
    shifts: 0,
  }
}

test "what passes the mouth scores its lane's worth" {
  var river = river_of("""
    ........XO
    .......OXX
    ......XO.X
    ..........
    .........X
    """)
  shift = river.shift()
  expect (shift.black_points, shift.brown_points) == (12, 8)
  expect river.black == Tally { placed: 6, scored: 4, points: 2 + 2 + 3 + 5 }
  expect river.brown == Tally { placed: 3, scored: 2, points: 5 + 3 }
  expect river.afloat(:black) == 2 and river.afloat(:brown) == 1
}

test "a capture drifts into place" {
  var river = river_of("""
    ..........
    ....O.....
    ..OXO.....
    ....=.....
    ..........
    """)
  shift = river.shift()
  expect shift.cells[2][6] == :patch(:black) and shift.absorbed[2][6]
  expect river.cells[2][6] == :water
  expect river.black == Tally { placed: 1, absorbed: 1 }
  expect river.brown == Tally { placed: 3 }
}

test "a wall shears apart before it's judged" {
  var river = river_of("""
    ..........
    ....O.....
    ...OXO....
    ....O.....
    ..........
    """)
  _ = river.shift()
  expect river.black == Tally { placed: 1 }
}

test "both colors can lose patches in one shift" {
  var river = river_of("""
    ..........
    ....==....
    ..=XO=....
    ....==....
    ..........
    """)
  _ = river.shift()
  expect river.black == Tally { placed: 1, absorbed: 1 }
  expect river.brown == Tally { placed: 1, absorbed: 1 }
  expect river.is_clear()
}

test "the driftwood arrives as it was laid out" (number: Int, lane: Lane) {
  var river = River(number)
  for shifts in 1..=30 {
    _ = river.shift()
    for column in 0..column_count {
      expect river.cells[lane][column]
        == river.driftwood.cell(lane, shifts * speeds[lane] + 9 - column)
    }
  }
}
