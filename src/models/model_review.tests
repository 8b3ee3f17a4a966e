// Works out from the model what a review should print, by trying every line of play. Which of the
// best moves the judge would have played comes from the real search, and has to be one of the best.
import ../computer
import ./model { Model }
import ./model_view { cell_name, titles }
import ../record { Record }

pub fn review(record: Record, depth: Int) -> Text {
  var now = Model(record.river_number, record.game.rounds), text = ""
  var totals = [0, 0], most = [0, 0], worst_rounds = [0, 0]
  for turn, spot in record.moves {
    (side, round) = (now.side_to_move(), now.shifts + 1)
    best = forced(now, side, depth)
    cost = best - value(now, spot.lane, spot.column, side, depth)
    if cost != 0 {
      better = computer.choose(record.first_moves(turn).game, depth, record.river_number)
      expect value(now, better.lane, better.column, side, depth) == best
      text += "Round {round}: {titles[side]}'s {cell_name(spot.lane, spot.column)} cost {cost}. "
      text += "Better was {cell_name(better.lane, better.column)}.\n"
    }

    totals[side] += cost
    if cost > most[side] { (most[side], worst_rounds[side]) = (cost, round) }
    _ = now.play(spot.lane, spot.column)
  }

  for side in 0..2 {
    text += if totals[side] == 0 {
      "{titles[side]} gave nothing away.\n"
    } else {
      "{titles[side]} gave away {totals[side]}, most in round {worst_rounds[side]}.\n"
    }
  }

  text
}

fn value(take now: Model, lane: Int, column: Int, side: Int, depth: Int) -> Int {
  _ = now.play(lane, column)
  forced(now, side, depth - 1)
}

fn forced(now: Model, side: Int, depth: Int) -> Int {
  if depth == 0 or now.is_over() {
    var last = now
    while not last.is_clear() { _ = last.shift() }
    return last.accounts[side].points - last.accounts[1 - side].points
  }

  var values = List<Int>()
  for lane in 0..5 {
    for column in 0..5 {
      if now.allows(lane, column) { values.push(value(now, lane, column, side, depth)) }
    }
  }

  (if now.side_to_move() == side { values.max() } else { values.min() }) else panic("no moves")
}
