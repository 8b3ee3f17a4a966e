// All that's needed to bring a game back: its river, its players, its length and its moves.
import unicode
import ./board { Color, Spot }
import ./game { Game, Refusal, Round, most_rounds }
import ./player { Player }
import ./river { Shift }

// `game` is where the moves have led.
pub type Record {
  pub readonly river_number: Int,
  pub black: Player,
  pub brown: Player,
  pub readonly moves: List<Spot>,
  pub readonly game: Game,
}
  // A game depends on nothing but its river, its length and its moves, however it was reached.
  claim @game == replayed(@river_number, @game.rounds, @moves)
  claim @game.turns == @moves.size

// Why a text isn't a record. Moves are numbered from 1.
pub type Flaw =
  | empty
  | bad_heading
  | bad_length
  | not_a_cell(move: Int)
  | illegal(move: Int, why: Refusal)

pub fn Record.new(
  river_number: Int,
  black: Player,
  brown: Player,
  rounds: Round = most_rounds,
) -> Record {
  Record { river_number, black, brown, moves: [], game: Game(river_number, rounds) }
}

pub fn Record.player(self, color: Color) -> Player {
  if color == :black { @black } else { @brown }
}

// Plays a move and notes it down. Returns the shift, if that ends the round.
pub fn Record.play(edit self, spot: Spot) -> Shift? {
  claim succeeds == (old @game).allows(spot)
  claim @moves == if succeeds { old @moves + [spot] } else { old @moves }
  claim @river_number == old @river_number and @black == old @black and @brown == old @brown
  claim @game.rounds == old @game.rounds

  ending = @game.play(spot)
  @moves.push(spot)
  ending
}

// The record as it was after `count` moves.
pub fn Record.first_moves(self, count: Size) -> Record {
  require count <= @moves.size
  claim result.moves == @moves[..count] and result.game.rounds == @game.rounds
  claim result.river_number == @river_number and result.black == @black and result.brown == @brown

  var earlier = Record(@river_number, @black, @brown, @game.rounds)
  for spot in @moves[..count] {
    _ = earlier.play(spot) catch _ { panic("a recorded move was refused") }
  }

  earlier
}

// The record as it was before the latest move of a color that a person now plays, if there's one.
pub fn Record.undone(self) -> Record? {
  claim if result is some(earlier) { earlier.game.rounds == @game.rounds }

  for count in reverse 0..@moves.size {
    earlier = @first_moves(count)
    if earlier.game.to_move() is some(color) and @player(color) == :human { return earlier }
  }

  none
}

// Three lines, a fourth if the game is a short one, and then a line for each round's moves.
pub fn Record.text(self) -> Text {
  var text = "river {@river_number}\nblack {@black.name}\nbrown {@brown.name}\n"
  if @game.rounds < most_rounds { text += "length {@game.rounds}\n" }
  for round in @moves.chunks(2) { text += "{round.map(spot => spot.name()).join(" ")}\n" }
  text
}

// Reads a record, in any case and with any white space, and checks each move by playing it.
pub fn parse(text: Str) -> Record {
  lowered = text.trim_prefix(byte_order_mark).lower_ascii()
  words = unicode.words(lowered)
  if words.is_empty() { fail Flaw.empty }

  (river_number, black, brown) = parse_heading(words) else fail Flaw.bad_heading
  (rounds, moves) = split_off_length(words[heading_words..]) else fail Flaw.bad_length
  var record = Record(river_number, black, brown, rounds)
  for at, word in moves {
    spot = Spot.from_name(word) else fail Flaw.not_a_cell(at + 1)
    _ = record.play(spot) catch why { fail Flaw.illegal(at + 1, why) }
  }

  record
}

// Some Windows editors begin a file with this.
const byte_order_mark = "\u{feff}"

const heading_words = 6

fn parse_heading(words: [Str]) -> (Int, Player, Player)? {
  ["river", number, "black", black, "brown", brown, ..] = words else return none
  (try number.to_int(), try Player.from_name(black), try Player.from_name(brown))
}

// Returns the game's length and the words after it. A record that gives none is of a full game.
fn split_off_length(words: [Str]) -> (Round, [Str])? {
  if words.first() != "length" { return (most_rounds, words) }
  number = try (try words.get(1)).to_int()
  (try Round.of(number), words[2..])
}

pub spec fn replayed(river_number: Int, rounds: Round, moves: [Spot]) -> Game {
  last = moves.last() else return Game(river_number, rounds)
  with_move(replayed(river_number, rounds, moves[..moves.size - 1]), last)
}

fn with_move(take now: Game, spot: Spot) -> Game {
  _ = now.play(spot) catch _ { return now }
  now
}
