// All that's needed to bring a game back: its river, its players and its moves.
import ./board { Color, Spot }
import ./game { Game }
import ./player { Player }
import ./river { Shift }

// `game` is where the moves have led.
pub type Record {
  pub readonly river_number: Int,
  pub black: Player,
  pub brown: Player,
  pub readonly moves: List<Spot>,
  pub readonly game: Game,
}

pub fn Record.new(river_number: Int, black: Player, brown: Player) -> Record {
  Record { river_number, black, brown, moves: [], game: Game(river_number) }
}

pub fn Record.player(self, color: Color) -> Player {
  if color == :black { @black } else { @brown }
}

// Plays a move and notes it down. Returns the shift, if that ends the round.
pub fn Record.play(edit self, spot: Spot) -> Shift? {
  ending = @game.play(spot)
  @moves.push(spot)
  ending
}

// The record as it was after `count` moves.
pub fn Record.first_moves(self, count: Size) -> Record {
  require count <= @moves.size

  var earlier = Record(@river_number, @black, @brown)
  for spot in @moves[..count] {
    _ = earlier.play(spot) catch _ { panic("a recorded move was refused") }
  }

  earlier
}

// The record as it was before the latest move of a color that a person now plays, if there's one.
pub fn Record.undone(self) -> Record? {
  for count in reverse 0..@moves.size {
    earlier = @first_moves(count)
    if earlier.game.to_move() is some(color) and @player(color) == :human { return earlier }
  }

  none
}
