// What should be printed for the model's river. It uses nothing from view.stet.
import ./model { Model, ModelShift, Picture }

pub const titles = ["Black", "Brown"]
pub const labels = ["Black (X)", "Brown (O)"]

const margin = ["", "", "", "a >", "b >>", "c >>>", "d >>", "e >", ""]

const posted = [
  "", "Lane   Points for", "moves  X    O", "1      1    5", "2      2    4", "3      3    3",
  "2      4    2", "1      5    1", "",
]

pub fn cell_name(lane: Int, column: Int) -> Text { "{Char("abcde"[lane])}{column + 1}" }

fn panel(title: Str, lanes: Picture) -> List<Text> {
  var lines: List<Text> = [title, "1 2 3 4 5 6 7 8 9 10", "--- Black's bank ---"]
  for row in lanes {
    symbols = List.filled_by(10, at => if row[at] == '.' and at >= 5 { '~' } else { row[at] })
    lines.push(symbols.map(symbol => "{Char(symbol)}").join(" "))
  }

  lines.push("--- Brown's bank ---")
  lines
}

fn across(panels: [List<Text>]) -> Text {
  var text = ""
  for at, start in margin {
    var line = start.pad_end(7)
    for lines in panels { line += lines[at].pad_end(24) }
    text += "{line.trim_end()}\n"
  }

  text
}

fn events(shift: ModelShift) -> Text {
  var scores = "", losses = ""
  for side, title in titles {
    if shift.points[side] != 0 { scores += " {title} scores {shift.points[side]}." }

    var lost = List<Text>()
    for lane, row in shift.lanes {
      for column, symbol in row {
        if symbol == "xo"[side] { lost.push(cell_name(lane, column)) }
      }
    }

    if lost.size > 0 { losses += " {title} loses {lost.join(", ")}." }
  }

  scores + losses
}

pub fn report(shift: ModelShift) -> Text {
  news = "The river shifts.{events(shift)}\n"
  if news.contains("loses") { news + across([panel("After the shift", shift.lanes)]) } else { news }
}

fn accounts(now: Model) -> Text {
  var text = ""
  for side, account in now.accounts {
    text += "{labels[side]}: {account.points} point{if account.points == 1 { "" } else { "s" }}. "
    text += "Placed {account.placed} = {account.scored} scored + {account.absorbed} absorbed"
    text += " + {now.afloat(side)} in the river.\n"
  }

  text
}

pub fn position(now: Model) -> Text {
  var later = now
  next = later.shift()
  pictures = across([
    panel("Now", now.lanes),
    panel("After the next shift", next.lanes),
    posted.map(line => "{line}"),
  ])

  "\nRound {now.shifts + 1} of {now.rounds}\n{pictures}{accounts(now)}"
}

pub fn preview(take now: Model, count: Int) -> Text {
  var text = "", notes = "", row = List<List<Text>>()
  for number in 1..=count {
    shift = now.shift()
    row.push(panel("Shift +{number}", shift.lanes))
    if events(shift) != "" { notes += "Shift +{number}:{events(shift)}\n" }
    if row.size == 3 or number == count {
      text += "\n{across(row)}"
      row.clear()
    }
  }

  while not now.is_clear() { _ = now.shift() }
  score = "Black {now.accounts[0].points}, Brown {now.accounts[1].points}"
  "{text}{notes}With no more patches, the score would end {score}.\n"
}

// All that follows the last round.
pub fn ending(take now: Model) -> Text {
  var text = "\nThat was the last round. The river runs on until it's clear.\n"
  while not now.is_clear() { text += report(now.shift()) }

  (black, brown) = (now.accounts[0].points, now.accounts[1].points)
  outcome = if black > brown {
    "Black wins, {black} to {brown}."
  } else if brown > black {
    "Brown wins, {brown} to {black}."
  } else {
    "It's a draw, {black} to {brown}."
  }

  "{text}\n{accounts(now)}{outcome}\n"
}
