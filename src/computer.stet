// The computer's play. It searches a few turns ahead, through the shifts between them, and judges
// each position by letting the river run out. So it sees captures that are many shifts away.
import random
import ./board { Color, Spot, worth }
import ./game { Game }

pub type Depth = Int where it >= 1

// Beyond any margin that a game can reach.
const unbounded = 1000

// Picks one of the best moves, looking `depth` turns ahead. The seed chooses among equals.
pub fn choose(now: Game, depth: Depth, seed: Int) -> Spot {
  require now.to_move() is not none
  claim now.allows(result)

  player = now.to_move() else panic("the game is over")
  var moves = now.moves(), rng = random.stream(seed, now.turns)
  rng.shuffle(edit moves)

  var best = moves[0], best_margin = -unbounded
  for spot in moves {
    margin = search(after(now, spot), player, depth - 1, best_margin, unbounded)
    if margin > best_margin { (best, best_margin) = (spot, margin) }
  }

  best
}

// The margin that a move lets its player force, looking `depth` turns ahead, counting that move.
pub fn value(now: Game, spot: Spot, depth: Depth) -> Int {
  player = now.to_move() else panic("the game is over")
  search(after(now, spot), player, depth - 1, -unbounded, unbounded)
}

// The margin that `player` can force, by alpha-beta search. A result that isn't strictly between
// `floor` and `ceiling` is only a bound. Turns don't simply alternate, so each step asks who moves.
fn search(now: Game, player: Color, depth: Int, floor: Int, ceiling: Int) -> Int {
  if depth == 0 { return final_margin(now, player) }
  mover = now.to_move() else return final_margin(now, player)

  // The moves that are worth most are often the best, and trying them first prunes more.
  var moves = now.moves(), low = floor, high = ceiling
  moves.sort_by(spot => -worth(mover, spot.lane))
  for spot in moves {
    margin = search(after(now, spot), player, depth - 1, low, high)
    if mover == player { low = max(low, margin) } else { high = min(high, margin) }
    if low >= high { break }
  }

  if mover == player { low } else { high }
}

fn after(take now: Game, spot: Spot) -> Game {
  _ = now.play(spot) catch _ { panic("a listed move was refused") }
  now
}

// How far ahead `player` would finish if nobody added another patch.
fn final_margin(now: Game, player: Color) -> Int {
  last = now.river.run_out()
  lead = last.black.points - last.brown.points
  if player == :black { lead } else { -lead }
}
