// The computer's play. It searches a few turns ahead, through the shifts between them, and judges
// each position by letting the river run out. So it sees captures that are many shifts away.
import random
import ./board { Color, Spot, worth }
import ./game { Game }

pub type Depth = Int where it >= 1

// Beyond any margin that a game can reach.
const unbounded = 1000

// Picks one of the best moves, looking `depth` turns ahead. The seed chooses among equals.
pub fn choose(now: Game, depth: Depth, seed: Int) -> Spot {
  require not now.is_finished()
  claim now.allows(result)

  // No other move lets its player force more.
  claim if now.to_move() is some(mover) {
    forced_by(now, result, mover, depth) == forced(now, mover, depth)
  }

  player = now.to_move() else panic("the game is over")
  var moves = now.moves(), rng = random.stream(seed, now.turns)
  rng.shuffle(edit moves)

  var best = moves[0], best_margin = -unbounded
  for at, spot in moves {
    invariant moves.has(best)
      and best_margin == if at == 0 { -unbounded } else { forced_by(now, best, player, depth) }
    invariant every tried in moves[..at] { forced_by(now, tried, player, depth) <= best_margin }

    margin = search(after(now, spot), player, depth - 1, best_margin, unbounded)
    if margin > best_margin { (best, best_margin) = (spot, margin) }
  }

  best
}

// The margin that a move lets its player force, looking `depth` turns ahead, counting that move.
pub fn value(now: Game, spot: Spot, depth: Depth) -> Int {
  claim if now.to_move() is some(mover) { result == forced_by(now, spot, mover, depth) }

  player = now.to_move() else panic("the game is over")
  search(after(now, spot), player, depth - 1, -unbounded, unbounded)
}

// The margin that `player` can force, by alpha-beta search. A result that isn't strictly between
// `floor` and `ceiling` is only a bound. Turns don't simply alternate, so each step asks who moves.
fn search(now: Game, player: Color, depth: Int, floor: Int, ceiling: Int) -> Int {
  proved require depth >= 0 and floor < ceiling
  claim clamped(result, floor, ceiling) == clamped(forced(now, player, depth), floor, ceiling)

  if depth == 0 { return final_margin(now, player) }
  mover = now.to_move() else return final_margin(now, player)

  // The moves that are worth most are often the best, and trying them first prunes more.
  var moves = now.moves(), low = floor, high = ceiling
  moves.sort_by(spot => -worth(mover, spot.lane))
  for at, spot in moves {
    invariant floor <= low < high <= ceiling
    invariant if mover == player {
      high == ceiling
        and (low == floor or low <= forced(now, player, depth))
        and every tried in moves[..at] { forced_by(now, tried, player, depth) <= low }
    } else {
      low == floor
        and (high == ceiling or high >= forced(now, player, depth))
        and every tried in moves[..at] { forced_by(now, tried, player, depth) >= high }
    }

    margin = search(after(now, spot), player, depth - 1, low, high)
    if mover == player { low = max(low, margin) } else { high = min(high, margin) }
    if low >= high { break }
  }

  if mover == player { low } else { high }
}

fn after(take now: Game, spot: Spot) -> Game {
  // Every turn that a search counts on is one that the game really has.
  claim result.rounds == (old now).rounds
  claim result.turns == (old now).turns + 1 and result.turns <= 2 * (old now).rounds

  _ = now.play(spot) catch _ { panic("a listed move was refused") }
  now
}

// How far ahead `player` would finish if nobody added another patch.
fn final_margin(now: Game, player: Color) -> Int {
  claim -unbounded < result < unbounded
  claim every rival: Color {
    rival == player
      or result
        == now.river.run_out().tally(player).points - now.river.run_out().tally(rival).points
  }

  last = now.river.run_out()
  lead = last.black.points - last.brown.points
  if player == :black { lead } else { -lead }
}

// The margin that `player` can force in `depth` turns, by trying every line of play.
pub spec fn forced(now: Game, player: Color, depth: Int) -> Int {
  decreases (depth, 2, 0)
  claim -unbounded < result < unbounded

  if depth <= 0 { return final_margin(now, player) }
  mover = now.to_move() else return final_margin(now, player)
  best_of(now, now.moves(), mover == player, player, depth)
}

// The same, if the first of those turns is this move.
pub spec fn forced_by(now: Game, spot: Spot, player: Color, depth: Int) -> Int {
  decreases (depth, 0, 0)
  claim -unbounded < result < unbounded

  if depth <= 0 { 0 } else { forced(after(now, spot), player, depth - 1) }
}

// The most that one of these moves forces if they're `player`'s own, and otherwise the least.
spec fn best_of(now: Game, moves: [Spot], is_own: Bool, player: Color, depth: Int) -> Int {
  decreases (depth, 1, moves.size)
  claim moves.is_empty() or any spot in moves { forced_by(now, spot, player, depth) == result }
  claim every spot in moves {
    if is_own {
      forced_by(now, spot, player, depth) <= result
    } else {
      forced_by(now, spot, player, depth) >= result
    }
  }

  last = moves.last() else return 0
  margin = forced_by(now, last, player, depth)
  if moves.size == 1 { return margin }
  others = best_of(now, moves[..moves.size - 1], is_own, player, depth)
  if is_own { max(others, margin) } else { min(others, margin) }
}

spec fn clamped(margin: Int, floor: Int, ceiling: Int) -> Int { max(floor, min(margin, ceiling)) }
