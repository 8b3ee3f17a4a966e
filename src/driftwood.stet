// The logs that float in from upstream. They're all fixed by the river's number before play begins,
// so the game has no luck in it, and a preview can show them.
import random
import ./board { Cell, Lane, lane_count }

// Each lane is a run of stretches of three cells, with a log in the first or the second. So all
// lanes are equally crowded, and there's always water between two logs.
const stretch = 3

// A lane's pattern repeats after this many stretches, which is longer than any game.
const pattern_length = 64

pub type Driftwood { is_log_second: [[Bool; pattern_length]; lane_count] }

pub fn Driftwood.new(river_number: Int) -> Driftwood {
  var rng = random.new(river_number)
  var is_log_second = [[false; pattern_length]; lane_count]
  for edit pattern in is_log_second {
    for edit choice in pattern { choice = rng.below(2) == 1 }
  }

  Driftwood { is_log_second }
}

// Returns what floats `distance` cells upstream of the lane's last column when the game begins.
pub fn Driftwood.cell(self, lane: Lane, distance: Int) -> Cell {
  require distance >= 0
  claim result is :water | :log

  log_at = Int(@is_log_second[lane][distance / stretch % pattern_length])
  if distance % stretch == log_at { :log } else { :water }
}

test "every three cells have one log, and no two logs touch" (river_number: Int, lane: Lane) {
  driftwood = Driftwood(river_number)
  cells = List.filled_by(300, distance => driftwood.cell(lane, distance))
  for three in cells.chunks(3) { expect three.count(cell => cell == :log) == 1 }
  for at in 1..cells.size { expect cells[at - 1] == :water or cells[at] == :water }
}

expect Driftwood(1) == Driftwood(1)
expect Driftwood(1) != Driftwood(2)
