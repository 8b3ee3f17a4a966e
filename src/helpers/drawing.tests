// Lets tests write a board as a picture: X is black, O is brown, = is a log and a period is water.
import ../board { Board, Cell, Row, lane_count, column_count }

table cell_of(symbol: u8) -> Cell {
  'X'  => :patch(:black)
  'O'  => :patch(:brown)
  '='  => :log
  '.'  => :water
  else => panic("not a cell")
}

pub fn row_of(picture: Str) -> Row {
  require picture.size == column_count

  var row: Row = [:water; column_count]
  for column, symbol in picture.bytes { row[column] = cell_of(symbol) }
  row
}

pub fn board_of(picture: Str) -> Board {
  lines = picture.lines()
  if lines.size != lane_count { panic("a picture has a line for each lane") }
  var cells: Board = [[:water; column_count]; lane_count]
  for lane, line in lines { cells[lane] = row_of(line) }
  cells
}
