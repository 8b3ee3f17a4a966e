// Finds the groups that are cut off. It only reads the board, so both colors are judged at once.
import ./board { Board, Cell, Color, Column, Lane, lane_count, column_count }

pub type Marks = [[Bool; column_count]; lane_count]

// Marks each patch whose group touches neither open water nor its own bank.
pub fn find_cut_off(cells: Board) -> Marks {
  claim terminates
  claim every lane in 0..lane_count {
    every column in 0..column_count { result[lane][column] == is_cut_off(cells, lane, column) }
  }

  // Nobody loses a patch that lies along their own bank, or one with open water just behind it.
  claim every column in 0..column_count {
    not (result[0][column] and cells[0][column] == :patch(:black))
      and not (result[4][column] and cells[4][column] == :patch(:brown))
  }

  claim every lane in 0..lane_count {
    every column in 1..column_count {
      not (result[lane][column] and cells[lane][column - 1] == :water)
    }
  }

  // Start with the patches that aren't safe by themselves, and let safety spread along each group.
  var stranded = mark((lane, column) => is_hemmed_in(cells, lane, column))
  spec var steps = 0
  loop {
    invariant steps >= 0 and marks_beyond(stranded, cells, steps)
    decreases mark_count(stranded)

    rest = mark((lane, column) => {
      stranded[lane][column] and not has_safe_friend(cells, stranded, lane, column)
    })

    prove marks_beyond(rest, cells, steps + 1)
    if rest == stranded {
      proof settled_marks_are_cut_off(stranded, cells, steps)
      return stranded
    }

    proof fewer_marks(rest, stranded)
    stranded = rest
    spec steps += 1
  }
}

inline fn mark(is_marked: fn(Lane, Column) -> Bool) -> Marks {
  claim every lane in 0..lane_count {
    every column in 0..column_count { result[lane][column] == is_marked(lane, column) }
  }

  var marks: Marks = [[false; column_count]; lane_count]
  for lane in 0..lane_count {
    for column in 0..column_count { marks[lane][column] = is_marked(lane, column) }
  }

  marks
}

// The sea past the last column is open water.
fn is_hemmed_in(cells: Board, lane: Lane, column: Column) -> Bool {
  :patch(color) = cells[lane][column] else return false
  lane != color.bank
    and column != column_count - 1
    and not any_neighbor(lane, column, (row, at) => cells[row][at] == :water)
}

fn has_safe_friend(cells: Board, stranded: Marks, lane: Lane, column: Column) -> Bool {
  any_neighbor(
    lane,
    column,
    (row, at) => cells[row][at] == cells[lane][column] and not stranded[row][at],
  )
}

inline fn any_neighbor(lane: Lane, column: Column, passes: fn(Lane, Column) -> Bool) -> Bool {
  (lane > 0 and passes(lane - 1, column))
    or (lane < lane_count - 1 and passes(lane + 1, column))
    or (column > 0 and passes(lane, column - 1))
    or (column < column_count - 1 and passes(lane, column + 1))
}

pub spec data Steps { count: Int }

// The rule of capture: no walk through the patch's own group, however long, reaches safety.
pub spec fn is_cut_off(cells: Board, lane: Lane, column: Column) -> Bool {
  cells[lane][column] is :patch(color)
    and every steps: Steps { not reaches_safety(cells, color, lane, column, steps.count) }
}

// Whether a patch of this color is here, and at most `steps` steps from one that touches safety.
pub spec fn reaches_safety(cells: Board, color: Color, lane: Int, column: Int, steps: Int) -> Bool {
  if not holds(cells, lane, column, :patch(color)) { return false }
  if steps <= 0 { return touches_safety(cells, color, lane, column) }
  reaches_safety(cells, color, lane, column, steps - 1)
    or reaches_safety(cells, color, lane - 1, column, steps - 1)
    or reaches_safety(cells, color, lane + 1, column, steps - 1)
    or reaches_safety(cells, color, lane, column - 1, steps - 1)
    or reaches_safety(cells, color, lane, column + 1, steps - 1)
}

pub spec fn touches_safety(cells: Board, color: Color, lane: Int, column: Int) -> Bool {
  (color == :black and lane == 0)
    or (color == :brown and lane == lane_count - 1)
    or column == column_count - 1
    or holds(cells, lane - 1, column, :water)
    or holds(cells, lane + 1, column, :water)
    or holds(cells, lane, column - 1, :water)
    or holds(cells, lane, column + 1, :water)
}

pub spec fn holds(cells: Board, lane: Int, column: Int, cell: Cell) -> Bool {
  0 <= lane < lane_count and 0 <= column < column_count and cells[lane][column] == cell
}

// Whether the marks are on just the patches that are more than `steps` steps from safety.
spec fn marks_beyond(marks: Marks, cells: Board, steps: Int) -> Bool {
  every lane in 0..lane_count {
    every column in 0..column_count {
      marks[lane][column]
        == (cells[lane][column] is :patch(color)
          and not reaches_safety(cells, color, lane, column, steps))
    }
  }
}

spec fn mark_count(marks: Marks) -> Int { marks.sum(row => row.count(is_marked => is_marked)) }

proof fn fewer_marks(rest: Marks, marks: Marks) {
  require rest != marks
  require every lane in 0..lane_count {
    every column in 0..column_count { marks[lane][column] or not rest[lane][column] }
  }

  claim 0 <= mark_count(rest) < mark_count(marks)

  fewer_in_row(rest[0], marks[0])
  fewer_in_row(rest[1], marks[1])
  fewer_in_row(rest[2], marks[2])
  fewer_in_row(rest[3], marks[3])
  fewer_in_row(rest[4], marks[4])
}

proof fn fewer_in_row(rest: [Bool], row: [Bool]) {
  require rest.size == row.size, every column in 0..row.size { row[column] or not rest[column] }
  claim rest.count(is_marked => is_marked) + Int(rest != row) <= row.count(is_marked => is_marked)

  if row.size > 0 { fewer_in_row(rest[1..], row[1..]) }
}

// Once one more step rescues nothing, no number of steps will.
proof fn settled_marks_are_cut_off(marks: Marks, cells: Board, steps: Int) {
  require steps >= 0, marks_beyond(marks, cells, steps), marks_beyond(marks, cells, steps + 1)
  claim every lane in 0..lane_count {
    every column in 0..column_count { marks[lane][column] == is_cut_off(cells, lane, column) }
  }

  prove every lane in 0..lane_count {
    every column in 0..column_count { marks[lane][column] == is_cut_off(cells, lane, column) }
  } by {
    if cells[lane][column] is :patch(color) {
      prove every walk: Steps {
        if marks[lane][column] { not reaches_safety(cells, color, lane, column, walk.count) }
      } by {
        stays_stranded(marks, cells, steps, color, lane, column, walk.count)
      }
    }
  }
}

proof fn stays_stranded(
  marks: Marks,
  cells: Board,
  steps: Int,
  color: Color,
  lane: Int,
  column: Int,
  walk: Int,
) {
  require steps >= 0, marks_beyond(marks, cells, steps), marks_beyond(marks, cells, steps + 1)
  claim if reaches_safety(cells, color, lane, column, walk) {
    reaches_safety(cells, color, lane, column, steps)
  }

  decreases walk

  if walk > 0 {
    stays_stranded(marks, cells, steps, color, lane, column, walk - 1)
    stays_stranded(marks, cells, steps, color, lane - 1, column, walk - 1)
    stays_stranded(marks, cells, steps, color, lane + 1, column, walk - 1)
    stays_stranded(marks, cells, steps, color, lane, column - 1, walk - 1)
    stays_stranded(marks, cells, steps, color, lane, column + 1, walk - 1)
  } else {
    nearest_is_included(cells, color, lane, column, steps)
  }
}

proof fn nearest_is_included(cells: Board, color: Color, lane: Int, column: Int, steps: Int) {
  claim if reaches_safety(cells, color, lane, column, 0) {
    reaches_safety(cells, color, lane, column, steps)
  }
}
