// Turns the river into plain text. Its pictures fit in 80 columns.
import ./board {
  Board, Cell, Color, Column, Spot, lane_count, lane_names, column_count, speeds, worth,
}
import ./capture { Marks }
import ./game { Game, Refusal, headwaters }
import ./record { Flaw }
import ./river { River, Shift }
import ./storage { Problem, most_bytes }

const panel_width = 24
const margin_width = 7
const panels_across = 3

// A column of text: a title, column numbers, a bank, the lanes and the other bank.
type Panel = List<Text>

pub table label(color: Color) -> Str {
  :black => "Black (X)"
  :brown => "Brown (O)"
}

fn symbol(cell: Cell, column: Column, is_absorbed: Bool) -> Str {
  match cell {
    :water => if column < headwaters { "." } else { "~" }
    :log => "="
    :patch(:black) => if is_absorbed { "x" } else { "X" }
    :patch(:brown) => if is_absorbed { "o" } else { "O" }
  }
}

fn board_panel(title: Str, cells: Board, absorbed: Marks) -> Panel {
  var panel: Panel = [title, "1 2 3 4 5 6 7 8 9 10", "--- Black's bank ---"]
  for lane in 0..lane_count {
    var line = ""
    for column in 0..column_count {
      line += "{symbol(cells[lane][column], column, absorbed[lane][column])} "
    }

    panel.push(line)
  }

  panel.push("--- Brown's bank ---")
  panel
}

fn posted_panel() -> Panel {
  var panel: Panel = ["", "Lane   Points for", "moves  X    O"]
  for lane in 0..lane_count {
    panel.push("{speeds[lane]}      {worth(:black, lane)}    {worth(:brown, lane)}")
  }

  panel.push("")
  panel
}

// Sets the panels in a row, after a margin that names each lane and has an arrow for its speed.
fn side_by_side(panels: [Panel]) -> Text {
  var margin: Panel = ["", "", ""]
  for lane in 0..lane_count {
    margin.push("{Char(lane_names[lane])} {">".repeat(speeds[lane])}")
  }

  margin.push("")

  var lines = List<Text>()
  for at, start in margin {
    line =
      start.pad_end(margin_width) + panels.map(panel => panel[at].pad_end(panel_width)).join("")
    lines.push(line.trim_end())
  }

  lines.join("\n")
}

// The river as it stands, beside what the next shift would make of it.
pub fn position(now: River) -> Text {
  (_, next) = now.shifted()
  side_by_side([
    board_panel("Now", now.cells, [[false; column_count]; lane_count]),
    board_panel("After the next shift", next.cells, next.absorbed),
    posted_panel(),
  ])
}

pub fn shift_picture(shift: Shift) -> Text {
  side_by_side([board_panel("After the shift", shift.cells, shift.absorbed)])
}

// Pictures the coming shifts, lists what they do, and gives the score that they lead to.
pub fn preview(now: River, count: Size) -> Text {
  var panels = List<Panel>(), notes = ""
  for at, shift in now.preview(count) {
    panels.push(board_panel("Shift +{at + 1}", shift.cells, shift.absorbed))
    happenings = events(shift)
    if not happenings.is_empty() { notes += "Shift +{at + 1}:{happenings}\n" }
  }

  var text = ""
  for row in panels.chunks(panels_across) { text += "\n{side_by_side(row)}\n" }
  last = now.run_out()
  "{text}{notes}With no more patches, the score would end Black {last.black.points}, Brown {last.brown.points}."
}

// Says who scored and who lost patches, in sentences that each begin with a space.
pub fn events(shift: Shift) -> Text {
  var text = ""
  for color in Color.all {
    points = if color == :black { shift.black_points } else { shift.brown_points }
    if points > 0 { text += " {color.title} scores {points}." }
  }

  for color in Color.all {
    lost = losses(shift, color)
    if not lost.is_empty() {
      text += " {color.title} loses {lost.map(spot => spot.name()).join(", ")}."
    }
  }

  text
}

fn losses(shift: Shift, color: Color) -> List<Spot> {
  var spots = List<Spot>()
  for lane in 0..lane_count {
    for column in 0..column_count {
      if shift.absorbed[lane][column] and shift.cells[lane][column] == :patch(color) {
        spots.push(Spot { lane, column })
      }
    }
  }

  spots
}

pub fn accounts(now: River) -> Text {
  Color.all
    .map(color => {
      tally = now.tally(color)
      "{label(color)}: {tally.points.with_noun("point", "points")}. Placed {tally.placed} = {tally.scored} scored + {tally.absorbed} absorbed + {now.afloat(color)} in the river."
    })
    .join("\n")
}

pub fn outcome(finished: Game) -> Text {
  black = finished.river.black.points
  brown = finished.river.brown.points
  match finished.leader() {
    some(winner) => "{winner.title} wins, {max(black, brown)} to {min(black, brown)}."
    none => "It's a draw, {black} to {brown}."
  }
}

pub fn turn_order(now: Game) -> Str {
  if now.turns % 2 == 0 { "with one reply before the shift" } else { "and then the river shifts" }
}

pub table explanation(refusal: Refusal) -> Str {
  :no_turns_left      => "All the rounds have been played."
  :too_far_downstream => "That's too far downstream. Patches are added in columns 1 to 5."
  :occupied           => "That cell is taken. Choose open water, shown as a period."
}

// Says why a file isn't a record.
pub fn problem(found: Problem) -> Text {
  match found {
    :too_large => "it's over the limit of {most_bytes.with_commas()} bytes"
    :flawed(why) => flaw(why)
  }
}

fn flaw(found: Flaw) -> Text {
  match found {
    :empty => "it's empty"
    :bad_heading => "a record has to begin as in: river 7 black human brown medium"
    :bad_length => "its length isn't a whole number from 1 to 16"
    :not_a_cell(move) => "move {move} isn't a cell, such as c3"
    :illegal(move, :no_turns_left) => "move {move} comes after the last round"
    :illegal(move, :too_far_downstream) => "move {move} is too far downstream"
    :illegal(move, :occupied) => "move {move} is on a cell that's taken"
  }
}
