import random
import ./board { Board }
import ./capture { Marks }
import ./models/model { Model, ModelShift, Picture }

// Turns a generated number into a legal move.
fn Game.pick(self, number: u8) -> Spot {
  moves = @moves()
  moves[Int(number) % moves.size]
}

test "the lead alternates, and the river shifts after every second patch" {
  var game = Game(1)
  for color in [Color.black, :brown, :brown, :black, :black, :brown] {
    expect game.to_move() == color
    spot = game.moves()[0]
    shift = game.play(spot)
    expect (shift is not none) == (game.turns % 2 == 0)
    column = spot.column + if shift is none { 0 } else { board.speeds[spot.lane] }
    cells = shift?.cells else game.river.cells  // The shift may have absorbed the new patch.
    expect cells[spot.lane][column] == :patch(color)
  }

  expect game.round() == 4
}

test "a patch needs open water in the headwaters" {
  var game = Game(1)
  spot = game.moves()[0]
  _ = game.play(spot)
  log_column = game.river.cells[2].find(:log) else panic("every lane has logs")
  expect game.play(spot) fails :occupied
  expect game.play(Spot { lane: 2, column: log_column }) fails :occupied
  expect game.play(Spot { lane: 2, column: 5 }) fails :too_far_downstream
  expect game.turns == 1
}

test "any game ends with a clear river, and every patch accounted for" (
  number: Int,
  rounds: Round,
  picks: [u8; 32],
) {
  var game = Game(number, rounds)
  for pick in picks[..2 * rounds] { _ = game.play(game.pick(pick)) }
  expect game.is_finished() and game.to_move() is none and game.moves() == []
  expect game.play(Spot { lane: 0, column: 0 }) fails :no_turns_left

  var extra_shifts = 0
  while game.run_on() is not none { extra_shifts += 1 }
  expect extra_shifts < column_count
  black = game.river.black
  brown = game.river.brown
  expect black.scored + black.absorbed == rounds and brown.scored + brown.absorbed == rounds
  expect (game.leader() == :black) == (black.points > brown.points)
  expect (game.leader() == :brown) == (brown.points > black.points)
}

test "a preview of the last move shows how the game really ends" (
  number: Int,
  rounds: Round,
  picks: [u8; 32],
) {
  var game = Game(number, rounds)
  for pick in picks[..2 * rounds - 1] { _ = game.play(game.pick(pick)) }
  last = game.pick(picks[31])
  tried = game.trial(last)

  var real: List<Shift> = [game.play(last) else panic("the last turn ends a round")]
  while game.run_on() is some(shift) { real.push(shift) }
  expect tried.preview(real.size) == real
  expect tried.run_out() == game.river
}

fn picture_of(cells: Board, absorbed: Marks = [[false; column_count]; lane_count]) -> Picture {
  List.filled_by(lane_count, lane => List.filled_by(column_count, column => {
    symbol: u8 = match cells[lane][column] {
      :water => '.'
      :log => '='
      :patch(:black) => 'X'
      :patch(:brown) => 'O'
    }

    if absorbed[lane][column] { symbol.lower_ascii() } else { symbol }
  }))
}

fn as_in_model(shift: Shift) -> ModelShift {
  ModelShift {
    lanes: picture_of(shift.cells, shift.absorbed),
    points: [shift.black_points, shift.brown_points],
  }
}

fn expect_same_river(real: River, model: Model) {
  expect picture_of(real.cells) == model.lanes
  for side, color in Color.all {
    tally = real.tally(color)
    account = model.accounts[side]
    expect (tally.placed, tally.scored, tally.absorbed, tally.points, real.afloat(color))
      == (account.placed, account.scored, account.absorbed, account.points, model.afloat(side))
  }
}

test "any game goes as the plain model says, from the first move until the river is clear" (
  number: Int,
  drawn_rounds: Round,
  seed: Int,
) {
  rounds = each(drawn_rounds, 16)
  var game = Game(number, rounds), model = Model(number, rounds), rng = random.new(seed)
  while not model.is_over() {
    expect game.to_move() == Color.all[model.side_to_move()]
    spot = Spot { lane: rng.below(5), column: rng.below(6) }
    if model.allows(spot.lane, spot.column) {
      expect game.play(spot).map(shift => as_in_model(shift)) == model.play(spot.lane, spot.column)
    } else if spot.column == 5 {
      expect game.play(spot) fails :too_far_downstream
    } else {
      expect game.play(spot) fails :occupied
    }

    expect_same_river(game.river, model)
  }

  expect game.is_finished() and game.to_move() is none
  while not model.is_clear() {
    expect game.run_on().map(shift => as_in_model(shift)) == model.shift()
    expect_same_river(game.river, model)
  }

  expect game.run_on() is none
}
