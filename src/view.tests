import ./helpers/drawing { board_of }
import ./models/model { Model }
import ./models/model_view
import ./helpers/records { black_wins, brown_wins, record_after }

test "the position shows the river now and after the shift, with the posted speeds" {
  var now = River(1)
  now.place(:black, Spot { lane: 2, column: 2 })
  expect position(now) == """
           Now                     After the next shift
           1 2 3 4 5 6 7 8 9 10    1 2 3 4 5 6 7 8 9 10    Lane   Points for
           --- Black's bank ---    --- Black's bank ---    moves  X    O
    a >    = . = . . = ~ ~ = ~     . = . = . ~ = ~ ~ =     1      1    5
    b >>   . . = . . = ~ ~ = ~     . = . . = ~ ~ = ~ ~     2      2    4
    c >>>  = . X = . ~ = ~ = ~     = . . = . X = ~ ~ =     3      3    3
    d >>   . . = . . ~ = ~ ~ =     . = . . = ~ ~ ~ = ~     2      4    2
    e >    = . = . . = ~ ~ ~ =     . = . = . ~ = ~ ~ ~     1      5    1
           --- Brown's bank ---    --- Brown's bank ---
    """
}

test "the position marks each color's doomed patches, but only after the shift" {
  var now = River(1)
  now.place(:brown, Spot { lane: 0, column: 1 })
  now.place(:black, Spot { lane: 1, column: 0 })
  now.place(:black, Spot { lane: 4, column: 1 })
  now.place(:brown, Spot { lane: 3, column: 0 })
  expect position(now) == """
           Now                     After the next shift
           1 2 3 4 5 6 7 8 9 10    1 2 3 4 5 6 7 8 9 10    Lane   Points for
           --- Black's bank ---    --- Black's bank ---    moves  X    O
    a >    = O = . . = ~ ~ = ~     . = o = . ~ = ~ ~ =     1      1    5
    b >>   X . = . . = ~ ~ = ~     . = X . = ~ ~ = ~ ~     2      2    4
    c >>>  = . . = . ~ = ~ = ~     = . . = . ~ = ~ ~ =     3      3    3
    d >>   O . = . . ~ = ~ ~ =     . = O . = ~ ~ ~ = ~     2      4    2
    e >    = X = . . = ~ ~ ~ =     . = x = . ~ = ~ ~ ~     1      5    1
           --- Brown's bank ---    --- Brown's bank ---
    """
}

test "absorbed patches are drawn small, and named" {
  cells = board_of("""
    =O=.......
    .==.......
    =XX=....X.
    .==.....O.
    ..........
    """)
  shift = Shift { cells, absorbed: capture.find_cut_off(cells), black_points: 0, brown_points: 7 }
  expect events(shift) == " Brown scores 7. Black loses c2, c3. Brown loses a2."
  expect shift_picture(shift) == """
           After the shift
           1 2 3 4 5 6 7 8 9 10
           --- Black's bank ---
    a >    = o = . . ~ ~ ~ ~ ~
    b >>   . = = . . ~ ~ ~ ~ ~
    c >>>  = x x = . ~ ~ ~ X ~
    d >>   . = = . . ~ ~ ~ O ~
    e >    . . . . . ~ ~ ~ ~ ~
           --- Brown's bank ---
    """
}

test "a preview of any length shows what the model says" {
  now = record_after(3, "e4 e5 a3 e1 e1 a5 d1").game
  var modeled = Model(3)
  for (lane, column) in [(4, 3), (4, 4), (0, 2), (4, 0), (4, 0), (0, 4), (3, 0)] {
    _ = modeled.play(lane, column)
  }

  count = each(1..=25)
  expect "{preview(now.river, count)}\n" == model_view.preview(modeled, count)
}

test "the accounts say where every patch is" {
  var now = River(1)
  now.place(:brown, Spot { lane: 2, column: 2 })
  expect accounts(now) == """
    Black (X): 0 points. Placed 0 = 0 scored + 0 absorbed + 0 in the river.
    Brown (O): 0 points. Placed 1 = 0 scored + 0 absorbed + 1 in the river.
    """
}

test "each count has its own place in the accounts" {
  now = record_after(3, "e4 e5 a3 e1 e1 a5 d1 d4 e1 a1 a1 e4 b1 b2 e3 d2 e1 a1").game
  expect accounts(now.river) == """
    Black (X): 4 points. Placed 9 = 1 scored + 5 absorbed + 3 in the river.
    Brown (O): 13 points. Placed 9 = 4 scored + 2 absorbed + 3 in the river.
    """
}

test "the outcome names the winner, and gives the winner's score first" {
  (moves, expected) =
    each((black_wins, "Black wins, 22 to 20."), (brown_wins, "Brown wins, 46 to 36."))
  var finished = record_after(3, moves).game
  while finished.run_on() is not none {}
  expect outcome(finished) == expected
}

expect outcome(Game(1)) == "It's a draw, 0 to 0."

test "the prompt says whether a reply comes before the shift" {
  expect turn_order(record_after(1, each("", "b1 a2")).game) == "with one reply before the shift"
  expect turn_order(record_after(1, each("b1", "b1 a2 c3")).game) == "and then the river shifts"
}
