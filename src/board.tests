import ./helpers/drawing { row_of }

test "a lane slides by its speed, and what passes the mouth is gone" {
  row = row_of("XO=....=OX")
  expect slide(row, 1, _ => :water) == row_of(".XO=....=O")
  expect slide(row, 3, column => if column == 1 { :log } else { :water }) == row_of(".=.XO=....")
}

test "the river is the same from either bank" {
  lane = each(0..lane_count)
  opposite = lane_count - 1 - lane
  expect speeds[lane] == speeds[opposite]
  expect worth(:black, lane) == worth(:brown, opposite)
}

expect worth(:black, 0) == 1
expect worth(:black, 4) == 5
