// The river in motion, and the account of where every patch has gone.
import ./board {
  Board, Cell, Color, Column, Lane, Row, Speed, Spot, lane_count, column_count, speeds, worth,
}
import ./capture { Marks }
import ./driftwood { Driftwood }

// One color's account. `points` is what its scored patches were worth.
pub data Tally { placed: Int = 0, scored: Int = 0, absorbed: Int = 0, points: Int = 0 }

pub type River {
  pub readonly cells: Board,
  pub readonly black: Tally,
  pub readonly brown: Tally,
  driftwood: Driftwood,
  pub readonly shifts: Int,
} where shifts >= 0
  // Every patch placed is scored, absorbed or still in the river, and is counted only once.
  claim @black.placed == @black.scored + @black.absorbed + patch_count(@cells, :black)
  claim @brown.placed == @brown.scored + @brown.absorbed + patch_count(@cells, :brown)
  // No patch is worth more than 5 points, which puts a limit on the margins that a search can meet.
  claim @black.absorbed >= 0 and 0 <= @black.points <= 5 * @black.scored
  claim @brown.absorbed >= 0 and 0 <= @brown.points <= 5 * @brown.scored

// What a shift did: where the lanes came to rest, which of those patches were then absorbed, and
// how many points went out by the mouth.
pub data Shift { cells: Board, absorbed: Marks, black_points: Int, brown_points: Int }

pub fn River.new(number: Int) -> River {
  claim result.black == Tally {} and result.brown == Tally {} and result.shifts == 0
  claim every row in result.cells { has_room(row) }

  driftwood = Driftwood(number)
  var cells: Board = [[:water; column_count]; lane_count]
  for lane in 0..lane_count {
    for column in 0..column_count {
      cells[lane][column] = driftwood.cell(lane, column_count - 1 - column)
    }
  }

  River { cells, black: Tally {}, brown: Tally {}, driftwood, shifts: 0 }
}

pub fn River.tally(self, color: Color) -> Tally {
  claim result == match color {
    :black => @black
    :brown => @brown
  }

  if color == :black { @black } else { @brown }
}

pub fn River.afloat(self, color: Color) -> Int {
  claim result == patch_count(@cells, color)

  tally = @tally(color)
  tally.placed - tally.scored - tally.absorbed
}

pub fn River.is_clear(self) -> Bool {
  claim result == is_clear_before(@cells, column_count)

  @afloat(:black) == 0 and @afloat(:brown) == 0
}

pub fn River.place(edit self, color: Color, spot: Spot) {
  require @cells[spot.lane][spot.column] == :water
  claim @has_same_logs(old self)

  @cells[spot.lane][spot.column] = :patch(color)
  edit tally = if color == :black { @black } else { @brown }
  tally.placed += 1
}

// Slides every lane, scores what passes the mouth, and absorbs the groups that are then cut off.
pub fn River.shift(edit self) -> Shift {
  // Each lane moves exactly its posted distance, and no patch comes in from upstream.
  claim every lane in 0..lane_count {
    has_slid(result.cells[lane], (old @cells)[lane], speeds[lane])
  }

  // Both colors are judged on that one board, and just the patches that are cut off turn to water.
  claim every lane in 0..lane_count {
    every column in 0..column_count {
      result.absorbed[lane][column] == capture.is_cut_off(result.cells, lane, column)
        and @cells[lane][column]
          == if result.absorbed[lane][column] { :water } else { result.cells[lane][column] }
    }
  }

  // Just the patches that pass the mouth score, each for its lane's worth.
  claim has_scored(@black, old @black, old @cells, :black, lane_count)
  claim has_scored(@brown, old @brown, old @cells, :brown, lane_count)
  claim result.black_points == @black.points - old @black.points
  claim result.brown_points == @brown.points - old @brown.points

  claim @black.placed == old @black.placed and @brown.placed == old @brown.placed
  claim @shifts == old @shifts + 1

  // What comes in is the next of the driftwood, whatever has been played.
  claim @driftwood == old @driftwood
  claim every lane in 0..lane_count { @has_brought_in(result.cells[lane], lane) }

  // The next round has somewhere to play.
  claim every lane in 0..lane_count { speeds[lane] == 1 or has_room(@cells[lane]) }

  (black_before, brown_before) = (@black.points, @brown.points)
  @shifts += 1
  for lane in 0..lane_count {
    invariant has_scored(@black, old @black, old @cells, :black, lane)
    invariant has_scored(@brown, old @brown, old @cells, :brown, lane)
    invariant every later in lane..lane_count { @cells[later] == (old @cells)[later] }
    invariant every done in 0..lane { has_slid(@cells[done], (old @cells)[done], speeds[done]) }

    invariant every done in 0..lane { speeds[done] == 1 or has_room(@cells[done]) }
    invariant every done in 0..lane { @has_brought_in(@cells[done], done) }

    prove every color: Color {
      leaving(@cells, color, lane) == leaving(old @cells, color, lane)
    }

    spec before = @cells
    @slide_lane(lane)

    // The lanes that are done keep their room, because this slide left them alone.
    prove every done in 0..lane {
      @cells[done] == before[done] and (speeds[done] == 1 or has_room(before[done]))
    }
  }

  slid = @cells
  absorbed = capture.find_cut_off(slid)
  @absorb(absorbed)
  Shift {
    cells: slid,
    absorbed,
    black_points: @black.points - black_before,
    brown_points: @brown.points - brown_before,
  }
}

// The river after its next shift, and what that shift did.
pub fn River.shifted(take self) -> (River, Shift) {
  shift = @shift()
  (self, shift)
}

// The next shifts, as they'll be if nobody adds a patch.
pub fn River.preview(self, count: Size) -> List<Shift> {
  claim result.size == count
  claim every at in 0..count {
    @after(at).shifted() returns _ and result[at] == @after(at).shifted().1
  }

  var later = self, coming = List<Shift>()
  for done in 0..count {
    invariant later == @after(done) and coming.size == done

    coming.push(later.shift())
  }

  coming
}

// The river once it has run clear, if nobody adds a patch.
pub fn River.run_out(take self) -> River {
  claim terminates
  claim result.is_clear() and result.shifts <= old @shifts + column_count
  claim result.black.placed == old @black.placed and result.brown.placed == old @brown.placed

  // Nothing happens to the river but shifts, and they stop as soon as it's clear.
  claim result.shifts >= old @shifts and result == (old self).after(result.shifts - old @shifts)
  claim every count in 0..result.shifts - old @shifts { not (old self).after(count).is_clear() }

  spec latest = @shifts + column_count
  while not @is_clear() {
    invariant is_clear_before(@cells, @shifts - old @shifts) and @shifts <= latest
    decreases latest - @shifts

    // So far it has only shifted, and it wasn't clear any sooner.
    invariant @shifts >= old @shifts and self == (old self).after(@shifts - old @shifts)
    invariant every count in 0..@shifts - old @shifts { not (old self).after(count).is_clear() }

    _ = @shift()
  }

  self
}

fn River.slide_lane(edit self, lane: Lane) {
  claim every other in 0..lane_count { other == lane or @cells[other] == (old @cells)[other] }
  claim has_slid(@cells[lane], (old @cells)[lane], speeds[lane])
  claim @has_brought_in(@cells[lane], lane)
  claim speeds[lane] == 1 or has_room(@cells[lane])
  claim every color: Color {
    @tally(color).scored == (old self).tally(color).scored + leaving(old @cells, color, lane)
      and @tally(color).points
        == (old self).tally(color).points + leaving(old @cells, color, lane) * worth(color, lane)
  }

  speed = speeds[lane]
  row = @cells[lane]
  @black.score(
    row[column_count - speed..].count(cell => cell == :patch(:black)),
    worth(:black, lane),
  )
  @brown.score(
    row[column_count - speed..].count(cell => cell == :patch(:brown)),
    worth(:brown, lane),
  )
  farthest = @shifts * speed + column_count - 1
  moved = board.slide(row, speed, column => @driftwood.cell(lane, farthest - column))
  proof sliding_keeps_patches(row, moved, speed, :black)
  proof sliding_keeps_patches(row, moved, speed, :brown)
  @cells[lane] = moved
}

fn Tally.score(edit self, patches: Int, points_each: Int) {
  @scored += patches
  @points += patches * points_each
}

fn River.absorb(edit self, marks: Marks) {
  for lane in 0..lane_count {
    invariant every later in lane..lane_count { @cells[later] == (old @cells)[later] }
    invariant every done in 0..lane {
      is_cleared(@cells[done], (old @cells)[done], marks[done], column_count)
    }

    for column in 0..column_count {
      invariant every later in lane + 1..lane_count { @cells[later] == (old @cells)[later] }
      invariant every done in 0..lane {
        is_cleared(@cells[done], (old @cells)[done], marks[done], column_count)
      }

      invariant is_cleared(@cells[lane], (old @cells)[lane], marks[lane], column)

      if marks[lane][column] and @cells[lane][column] is :patch(color) {
        @cells[lane][column] = :water
        edit tally = if color == :black { @black } else { @brown }
        tally.absorbed += 1
      }
    }
  }
}

// The river after `count` shifts, with nothing else done to it.
pub spec fn River.after(self, count: Int) -> River {
  if count <= 0 { self } else { @after(count - 1).shifted().0 }
}

// A preview comes true: the next shift is the first that it showed, and the rest are still to come.
pub proof fn preview_comes_true(now: River, count: Size, at: Size) {
  require at < count
  claim now.preview(count)[at]
    == if at == 0 { now.shifted().1 } else { now.shifted().0.preview(count - 1)[at - 1] }

  next = now.shifted().0
  if at > 0 and now.preview(count) returns shown and next.preview(count - 1) returns rest {
    first_shift_can_be_split_off(now, at - 1)
    prove shown[at] == now.after(at).shifted().1
    prove rest[at - 1] == next.after(at - 1).shifted().1
  }
}

// If nobody adds a patch, a shift doesn't change how the river was foretold to end.
pub proof fn forecast_holds(now: River) {
  require not now.is_clear()
  claim now.shifted().0.run_out() == now.run_out()

  // Both runs pass through the same rivers, and both stop at the first that's clear.
  next = now.shifted().0
  if now.run_out() returns first and next.run_out() returns second {
    first_shift_can_be_split_off(now, first.shifts - now.shifts - 1)
    first_shift_can_be_split_off(now, second.shifts - next.shifts)
  }
}

proof fn first_shift_can_be_split_off(now: River, count: Int) {
  require count >= 0
  claim now.after(count + 1) == now.shifted().0.after(count)

  if count > 0 { first_shift_can_be_split_off(now, count - 1) }
}

// Whether two rivers have their logs in the same places, both now and upstream.
pub spec fn River.has_same_logs(self, other: River) -> Bool {
  @driftwood == other.driftwood and @shifts == other.shifts and every lane in 0..lane_count {
    every column in 0..column_count {
      (@cells[lane][column] == :log) == (other.cells[lane][column] == :log)
    }
  }
}

// Nobody is surprised by a log: each comes where a preview showed it, whatever patches are added.
pub proof fn patches_never_move_logs(previewed: River, played: River) {
  require previewed.has_same_logs(played)
  claim previewed.shifted().0.has_same_logs(played.shifted().0)
}

// Whether the cells that the latest shift brought into a lane are the driftwood that was due.
pub spec fn River.has_brought_in(self, row: Row, lane: Lane) -> Bool {
  every column in 0..speeds[lane] {
    row[column] == @driftwood.cell(lane, @shifts * speeds[lane] + column_count - 1 - column)
  }
}

pub spec fn patch_count(cells: Board, color: Color) -> Int {
  cells.sum(row => row.count(cell => cell == :patch(color)))
}

// Whether the first `columns` columns have no patch in them.
pub spec fn is_clear_before(cells: Board, columns: Int) -> Bool {
  every lane in 0..lane_count {
    every column in 0..column_count { column >= columns or cells[lane][column] is :water | :log }
  }
}

// Whether one of a lane's first two cells is open water.
pub spec fn has_room(row: Row) -> Bool { row[0] == :water or row[1] == :water }

pub spec fn has_slid(after: Row, before: Row, speed: Speed) -> Bool {
  (every column in speed..column_count { after[column] == before[column - speed] })
    and every column in 0..speed { after[column] is :water | :log }
}

// Whether a tally has gained just what a shift carries out of the first `lanes` lanes.
pub spec fn has_scored(
  after: Tally,
  before: Tally,
  cells: Board,
  color: Color,
  lanes: Int,
) -> Bool {
  require lanes <= lane_count

  after.placed == before.placed
    and after.scored
      == before.scored + range_list(0, lanes).sum(lane => leaving(cells, color, lane))
    and after.points
      == before.points
        + range_list(0, lanes).sum(lane => leaving(cells, color, lane) * worth(color, lane))
}

// How many of a color's patches the next shift carries out of this lane.
pub spec fn leaving(cells: Board, color: Color, lane: Lane) -> Int {
  cells[lane][column_count - speeds[lane]..].count(cell => cell == :patch(color))
}

// Whether the marked patches in the first `columns` columns, and nothing else, have turned to
// water.
spec fn is_cleared(after: Row, before: Row, marks: [Bool; column_count], columns: Int) -> Bool {
  every column in 0..column_count {
    after[column]
      == if column < columns and marks[column] and before[column] is :patch(_) {
        :water
      } else {
        before[column]
      }
  }
}

proof fn sliding_keeps_patches(row: Row, moved: Row, speed: Speed, color: Color) {
  require has_slid(moved, row, speed)
  claim row.count(cell => cell == :patch(color))
    == moved.count(cell => cell == :patch(color))
      + row[column_count - speed..].count(cell => cell == :patch(color))

  prove moved[speed..] == row[..column_count - speed]
}
