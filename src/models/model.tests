// The rules as README.md gives them, written slowly and plainly for the tests to compare with. It
// takes only the driftwood from the real code. Keep it that way, or one slip could change both.
import ../driftwood { Driftwood }

// A row of symbols for each lane. As in helpers/drawing.tests, but x and o are being absorbed.
pub type Picture = List<List<u8>>

pub data Account { placed: Int = 0, scored: Int = 0, absorbed: Int = 0, points: Int = 0 }

// Side 0 is Black, and side 1 is Brown.
pub data Model {
  driftwood: Driftwood,
  rounds: Int,
  lanes: Picture,
  accounts: [Account; 2],
  shifts: Int,
}

pub data ModelShift { lanes: Picture, points: [Int; 2] }

const distances = [1, 2, 3, 2, 1]
const values = [[1, 2, 3, 4, 5], [5, 4, 3, 2, 1]]
const banks = [0, 4]
const patches = "XO"

pub fn Model.new(river_number: Int, rounds: Int = 16) -> Model {
  driftwood = Driftwood(river_number)
  lanes = List.filled_by(5, lane => List.filled_by(10, at => floating(driftwood, lane, 9 - at)))
  Model { driftwood, rounds, lanes, accounts: [Account {}, Account {}], shifts: 0 }
}

fn floating(driftwood: Driftwood, lane: Int, distance: Int) -> u8 {
  if driftwood.cell(lane, distance) == :log { '=' } else { '.' }
}

pub fn Model.turns(self) -> Int { @accounts[0].placed + @accounts[1].placed }

pub fn Model.is_over(self) -> Bool { @accounts.all(account => account.placed == @rounds) }

// Black leads the first round, and the lead alternates.
pub fn Model.side_to_move(self) -> Int {
  lead = @shifts % 2
  if @accounts[lead].placed == @shifts { lead } else { 1 - lead }
}

pub fn Model.afloat(self, side: Int) -> Int {
  @lanes.sum(row => row.count(symbol => symbol == patches[side]))
}

pub fn Model.is_clear(self) -> Bool { @afloat(0) + @afloat(1) == 0 }

pub fn Model.allows(self, lane: Int, column: Int) -> Bool {
  not @is_over() and column < 5 and @lanes[lane][column] == '.'
}

pub fn Model.place(edit self, lane: Int, column: Int) {
  side = @side_to_move()
  @lanes[lane][column] = patches[side]
  @accounts[side].placed += 1
}

// Adds a patch, and shifts the river if both sides have now added this round's.
pub fn Model.play(edit self, lane: Int, column: Int) -> ModelShift? {
  @place(lane, column)
  if @accounts.all(account => account.placed > @shifts) { @shift() } else { none }
}

pub fn Model.shift(edit self) -> ModelShift {
  var points = [0, 0]
  for lane, distance in distances {
    for step in 0..distance {
      leaving = @lanes[lane].remove(9)
      @lanes[lane].insert(0, floating(@driftwood, lane, 10 + @shifts * distance + step))
      if patches.find(leaving) is some(side) {
        @accounts[side].scored += 1
        @accounts[side].points += values[side][lane]
        points[side] += values[side][lane]
      }
    }
  }

  @shifts += 1
  judged = @lanes
  var marked = judged
  for lane in 0..5 {
    for column in 0..10 {
      if patches.find(judged[lane][column]) is some(side)
          and not is_safe(judged, side, lane, column) {
        marked[lane][column] = judged[lane][column].lower_ascii()
        @lanes[lane][column] = '.'
        @accounts[side].absorbed += 1
      }
    }
  }

  ModelShift { lanes: marked, points }
}

// Walks through the patch's group, looking for its own bank, the sea or open water.
fn is_safe(lanes: Picture, side: Int, lane: Int, column: Int) -> Bool {
  var group: List<(Int, Int)> = [(lane, column)], visited = 0
  while visited < group.size {
    (row, at) = group[visited]
    visited += 1
    if row == banks[side] or at == 9 { return true }
    for (next_row, next_at) in [(row - 1, at), (row + 1, at), (row, at - 1), (row, at + 1)] {
      if not (0 <= next_row < 5 and 0 <= next_at < 10) { continue }
      if lanes[next_row][next_at] == '.' { return true }
      if lanes[next_row][next_at] == patches[side] { group.push_unique((next_row, next_at)) }
    }
  }

  false
}
