// Makes up what people type at a sitting, and works out from the model all that should be printed.
// The computer's choices come from the real search, and the model then has to allow them.
import random
import ../board { Spot }
import ../computer
import ../game { Game, Round }
import ./model { Model }
import ./model_view { cell_name, labels, titles }

const help: Str = embed "../help.txt"

table depth_of(player: Str) -> Int? {
  "human"  => none
  "easy"   => 1
  "medium" => 2
  "hard"   => 4
  else     => panic("not a level that the model plays")
}

data Move { spot: Spot, is_by_person: Bool }

// The game is just its list of moves, which is replayed whenever the river is needed.
pub data Sitting {
  river_number: Int,
  rounds: Round,
  players: [Str; 2],
  asked_for: [Str; 2],  // The players that the command line names.
  moves: List<Move> = [],
  typed: Text = "",
  printed: Text = "",
  kept_as: Text? = none,
  files: Map<Text, Text> = Map(),
}

// The names that people save under.
pub const file_names = ["g.txt", "G.txt", "Monday Night.txt"]

// A sitting in which the people type at most `line_count` lines.
pub fn Sitting.new(
  river_number: Int,
  players: [Str; 2],
  seed: Int,
  line_count: Int,
  kept_as: Str? = none,
  rounds: Round = 16,
) -> Sitting {
  var sitting = Sitting { river_number, rounds, players, asked_for: players, kept_as }
  sitting.greet()
  played_on(sitting, seed, line_count)
}

// A later sitting, which takes up the game that this one kept, or just its rounds before `round`.
pub fn Sitting.taken_up(
  self,
  asked_for: [Str; 2],
  round: Int?,
  seed: Int,
  line_count: Int,
) -> Sitting {
  is_only_shown = round is none and @moves.size == 2 * @rounds
  players = if is_only_shown { @players } else { asked_for }
  var later = Sitting {
    river_number: @river_number,
    rounds: @rounds,
    players,
    asked_for,
    files: @files,
  }

  if round is none and not is_only_shown { later.kept_as = @kept_as }
  for move in @moves {
    now = later.replayed()
    if now.shifts + 1 == round { break }
    later.moves.push(Move { spot: move.spot, is_by_person: players[now.side_to_move()] == "human" })
  }

  later.greet()
  later.say(
    if later.moves.size == 1 {
      "Taken up after 1 move."
    } else {
      "Taken up after {later.moves.size} moves."
    }
  )
  played_on(later, seed, line_count)
}

fn Sitting.greet(edit self) {
  @say("Where Two Rivers Meet, on river {@river_number}. Type help for the rules.")
  @say("Black (X): {@players[0]}. Brown (O): {@players[1]}.")
}

fn played_on(take sitting: Sitting, seed: Int, line_count: Int) -> Sitting {
  var rng = random.new(seed), lines_left = line_count
  players = sitting.players
  sitting.keep()

  var is_new_turn = true
  while not sitting.replayed().is_over() {
    now = sitting.replayed()
    side = now.side_to_move()
    is_leading = now.turns() == 2 * now.shifts
    if depth_of(players[side]) is some(depth) {
      if is_leading and not players.has("human") { sitting.printed += model_view.position(now) }
      sitting.play(Move { spot: sitting.computer_move(depth), is_by_person: false })
      continue
    }

    if is_new_turn { sitting.printed += model_view.position(now) }
    order = if is_leading { "with one reply before the shift" } else { "and then the river shifts" }
    sitting.say("{labels[side]} to play, {order}.")
    if lines_left == 0 {
      sitting.say("The game is left unfinished.")
      return sitting
    }

    lines_left -= 1
    moves_before = sitting.moves.size
    sitting.type_any_line(now, edit rng)
    is_new_turn = sitting.moves.size != moves_before
  }

  sitting.printed += model_view.ending(sitting.replayed())
  sitting
}

// Most lines name a cell, so that games get to their end.
fn Sitting.type_any_line(edit self, now: Model, edit rng: random.Rng) {
  spot = Spot { lane: rng.below(5), column: rng.below(6) }
  name = cell_name(spot.lane, spot.column)
  count = if rng.below(8) == 0 { 1 + rng.below(25) } else { 1 + rng.below(4) }
  match rng.below(43) {
    0 => @answer("board", model_view.position(now))
    1 => @answer("", model_view.position(now))
    2 => @answer("help", "{help}\n")
    3 => @answer("f1", "Type a cell, such as c3, or help for the rules and commands.\n")
    4 => @answer("hint", "Try {@computer_move(4).name()}.\n")
    5 => @answer("preview", model_view.preview(now, 3))
    6 => @answer("preview {count}", model_view.preview(now, count))
    7 => @answer("try {name}", refusal(now, spot) else tried(now, spot, 3))
    8 => @answer("try {name} {count}", refusal(now, spot) else tried(now, spot, count))
    9..=12 => @undo()
    13 => @answer("save", "Name a file, as in save monday.txt.\n")
    14 | 15 => @save(file_names[rng.below(file_names.size)])
    else => {
      @answer(name, refusal(now, spot) else "")
      if now.allows(spot.lane, spot.column) { @play(Move { spot, is_by_person: true }) }
    }
  }
}

fn refusal(now: Model, spot: Spot) -> Text? {
  if now.allows(spot.lane, spot.column) { return none }
  if spot.column >= 5 {
    return "That's too far downstream. Patches are added in columns 1 to 5.\n"
  }

  "That cell is taken. Choose open water, shown as a period.\n"
}

fn tried(take now: Model, spot: Spot, count: Int) -> Text {
  now.place(spot.lane, spot.column)
  model_view.preview(now, count)
}

fn Sitting.play(edit self, move: Move) {
  var now = @replayed()
  expect now.allows(move.spot.lane, move.spot.column)

  @say("{titles[now.side_to_move()]} plays {cell_name(move.spot.lane, move.spot.column)}.")
  if now.play(move.spot.lane, move.spot.column) is some(shift) {
    @printed += model_view.report(shift)
  }

  @moves.push(move)
  @keep()
}

fn Sitting.undo(edit self) {
  if @moves.find_last_where(move => move.is_by_person) is some(at) {
    @moves.truncate(at)
    @keep()
    @answer("undo", "The move is taken back.\n")
  } else {
    @answer("undo", "There's no move to take back.\n")
  }
}

fn Sitting.save(edit self, name: Str) {
  if @files.has(name) and @kept_as != name {
    @answer("save {name}", "{name} already exists.\n")
  } else {
    @kept_as = name
    @keep()
    @answer("save {name}", "Saved to {name}.\n")
  }
}

fn Sitting.keep(edit self) {
  name = @kept_as else return
  var text = "river {@river_number}\nblack {@players[0]}\nbrown {@players[1]}\n"
  if @rounds != 16 { text += "length {@rounds}\n" }
  for at, move in @moves {
    text += cell_name(move.spot.lane, move.spot.column)
    text += if at % 2 == 1 or at == @moves.size - 1 { "\n" } else { " " }
  }

  @files[name] = text
}

fn Sitting.replayed(self) -> Model {
  var now = Model(@river_number, @rounds)
  for move in @moves { _ = now.play(move.spot.lane, move.spot.column) }
  now
}

fn Sitting.computer_move(self, depth: Int) -> Spot {
  var real = Game(@river_number, @rounds)
  for move in @moves { _ = real.play(move.spot) }
  computer.choose(real, depth, @river_number)
}

fn Sitting.answer(edit self, line: Str, reply: Str) {
  @typed += "{line}\n"
  @printed += reply
}

fn Sitting.say(edit self, line: Str) { @printed += "{line}\n" }
