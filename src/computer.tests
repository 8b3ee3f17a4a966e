import ./helpers/records { random_record }

// The margin that `player` can force, by trying every line of play.
fn plain_margin(now: Game, player: Color, depth: Int) -> Int {
  if depth == 0 or now.is_finished() {
    var last = now.river
    for _ in 0..board.column_count { _ = last.shift() }
    return last.tally(player).points
      - last.tally(if player == :black { :brown } else { :black }).points
  }

  margins = now.moves().map(spot => plain_margin(after(now, spot), player, depth - 1))
  (if now.to_move() == player { margins.max() } else { margins.min() }) else panic("no moves")
}

test "pruning never costs the best move" {
  turns = each(0, 5, 10, 15, 29, 30, 31)
  depth = each(1..=4)
  now = random_record(turns + depth, turns).game
  player = now.to_move() else panic("the game is over")
  chosen = after(now, choose(now, depth, 0))
  expect plain_margin(chosen, player, depth - 1) == plain_margin(now, player, depth)
}

test "every move's value is exact, and not only the best one's" {
  turns = each(0, 5, 10, 15, 29, 30, 31)
  depth = each(1..=4)
  now = random_record(turns + depth, turns).game
  player = now.to_move() else panic("the game is over")
  for spot in now.moves() {
    expect value(now, spot, depth) == plain_margin(after(now, spot), player, depth - 1)
  }
}

// The lines are tried in a full game, so that only their depth says where the short one ends.
test "near the end of a short game, no level counts on a turn that won't come" {
  (rounds, turns_left, depth) = (each(2, 3, 15), each(1..=3), each(1, 2, 4, 6))
  turns = 2 * rounds - turns_left
  (short, full) = (random_record(15, turns, rounds).game, random_record(15, turns).game)
  expect short.river == full.river

  player = full.to_move() else panic("the game is over")
  seen = min(depth, turns_left)
  chosen = after(full, choose(short, depth, 0))
  expect plain_margin(chosen, player, seen - 1) == plain_margin(full, player, seen)
}

fn searched_margin(now: Game, player: Color, depth: Int) -> Int {
  search(now, player, depth, -unbounded, unbounded)
}

// Trying every line is too slow past four turns, so each depth is checked by the one before it.
test "up to expert's six turns, a search is as good as searching each move by itself" {
  // The sixth turn seldom changes which move is best, but on river 2 after ten turns it does.
  now = random_record(2, each(0, 5, 10, 15, 26)).game
  depth = each(4..=6)
  player = now.to_move() else panic("the game is over")
  best = now.moves().map(spot => searched_margin(after(now, spot), player, depth - 1)).max()
  expect searched_margin(now, player, depth) == best
  expect searched_margin(after(now, choose(now, depth, 0)), player, depth - 1) == best

  // What one color can force is just what the other has to give up.
  rival: Color = if player == :black { :brown } else { :black }
  expect -searched_margin(now, rival, depth) == best
}

// One color plays its worst move at every turn, and the other its best.
fn lopsided_position(loser: Color, turns: Int) -> Game {
  var now = Game(1)
  for _ in 0..turns {
    spot = now.moves().min_by(spot => plain_margin(after(now, spot), loser, 0))
    now = after(now, spot else panic("no moves"))
  }

  now
}

test "the best move is still found when one color is far behind" {
  loser = each(Color.all)
  now = lopsided_position(loser, each(28..32))
  expect plain_margin(now, loser, 0) < -50

  player = now.to_move() else panic("the game is over")
  chosen = after(now, choose(now, 2, each(0..3)))
  expect plain_margin(chosen, player, 1) == plain_margin(now, player, 2)
}

// Plays a game, and returns the winner.
fn duel(number: Int, black_depth: Depth, brown_depth: Depth) -> Color? {
  var now = Game(number)
  while now.to_move() is some(color) {
    now = after(now, choose(now, if color == :black { black_depth } else { brown_depth }, number))
  }

  while now.run_on() is not none {}
  now.leader()
}

test "looking farther ahead wins most games, with either color" {
  (weak, strong) = each((1, 2), (2, 4))
  var wins = 0
  for number in 1..=5 {
    wins += Int(duel(number, strong, weak) == :black) + Int(duel(number, weak, strong) == :brown)
  }

  expect wins >= 8
}
