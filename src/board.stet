// The river's shape, and how its lanes slide. Lane 0 runs along Black's bank and the last lane
// along Brown's. Water enters at column 0, and leaves by the mouth after the last column.

pub const lane_count = 5
pub const column_count = 10

pub type Lane = Int where 0 <= it < lane_count
pub type Column = Int where 0 <= it < column_count
pub type Speed = Int where 1 <= it <= 3

// How far each lane moves in a round. Neighbors differ, so that every wall across the river shears.
pub const speeds: [Speed; lane_count] = [1, 2, 3, 2, 1]

pub table Color | title: Str | bank: Lane {
  black         | "Black"    | 0
  brown         | "Brown"    | lane_count - 1
}

pub type Cell = water | log | patch(Color)
pub type Row = [Cell; column_count]
pub type Board = [Row; lane_count]
pub data Spot { lane: Lane, column: Column }

// The letters by which players know the lanes.
pub const lane_names = "abcde"

// Such as "c4". Players count the columns from 1.
pub fn Spot.name(self) -> Text { "{Char(lane_names[@lane])}{@column + 1}" }

// The inverse of `name`. It only reads lower case.
pub fn Spot.from_name(word: Str) -> Spot? {
  lane = try lane_names.find(try word.get(0))
  number = try word.bytes[1..].parse_digits(10)
  if number == 0 { return none }
  Spot { lane, column: try Column.of(number - 1) }
}

// Moves a lane's cells downstream, and fills the gap behind them with `incoming(column)`.
pub fn slide(row: Row, speed: Speed, incoming: fn(Column) -> Cell) -> Row {
  claim every column in speed..column_count { result[column] == row[column - speed] }
  claim every column in 0..speed { result[column] == incoming(column) }

  var moved = row
  for column in 0..column_count {
    moved[column] = if column < speed { incoming(column) } else { row[column - speed] }
  }

  moved
}

// A patch scores 1 beside its own bank, and one more for each lane farther out.
pub fn worth(color: Color, lane: Lane) -> Int {
  claim result == if color == :black { lane + 1 } else { lane_count - lane }

  1 + (lane - color.bank).abs()
}
