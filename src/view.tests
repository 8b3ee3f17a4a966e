import ./drawing { board_of }

test "the position shows the river now and after the shift, with the posted speeds" {
  var now = River(1)
  now.place(:black, Spot { lane: 2, column: 2 })
  expect position(now) == """
           Now                     After the next shift
           1 2 3 4 5 6 7 8 9 10    1 2 3 4 5 6 7 8 9 10    Lane   Points for
           --- Black's bank ---    --- Black's bank ---    moves  X    O
    a >    = . = . . = ~ ~ = ~     . = . = . ~ = ~ ~ =     1      1    5
    b >>   . . = . . = ~ ~ = ~     . = . . = ~ ~ = ~ ~     2      2    4
    c >>>  = . X = . ~ = ~ = ~     = . . = . X = ~ ~ =     3      3    3
    d >>   . . = . . ~ = ~ ~ =     . = . . = ~ ~ ~ = ~     2      4    2
    e >    = . = . . = ~ ~ ~ =     . = . = . ~ = ~ ~ ~     1      5    1
           --- Brown's bank ---    --- Brown's bank ---
    """
}

test "absorbed patches are drawn small, and named" {
  cells = board_of("""
    =O=.......
    .==.......
    =XX=....X.
    .==.....O.
    ..........
    """)
  shift = Shift { cells, absorbed: capture.find_cut_off(cells), black_points: 0, brown_points: 7 }
  expect events(shift) == " Brown scores 7. Black loses c2, c3. Brown loses a2."
  expect shift_picture(shift) == """
           After the shift
           1 2 3 4 5 6 7 8 9 10
           --- Black's bank ---
    a >    = o = . . ~ ~ ~ ~ ~
    b >>   . = = . . ~ ~ ~ ~ ~
    c >>>  = x x = . ~ ~ ~ X ~
    d >>   . = = . . ~ ~ ~ O ~
    e >    . . . . . ~ ~ ~ ~ ~
           --- Brown's bank ---
    """
}

test "the accounts say where every patch is" {
  var now = River(1)
  now.place(:brown, Spot { lane: 2, column: 2 })
  expect accounts(now) == """
    Black (X): 0 points. Placed 0 = 0 scored + 0 absorbed + 0 in the river.
    Brown (O): 0 points. Placed 1 = 0 scored + 0 absorbed + 1 in the river.
    """
}

expect outcome(Game(1)) == "It's a draw, 0 to 0."
