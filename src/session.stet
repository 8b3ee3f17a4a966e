// One sitting at the terminal: it asks for moves, and tells the players what happens.
import io
import system { Stdout }
import ./board { Color, Spot }
import ./command
import ./computer { Depth }
import ./game { Game, Refusal, headwaters, round_count }
import ./river { Shift }
import ./view

const help: Str = embed "help.txt"

// Who plays a color. The computer's levels differ in how many turns they look ahead.
pub table Player | depth: Depth? {
  human          | none
  easy           | 1
  medium         | 2
  hard           | 4
  expert         | 6
}

const hint_depth = 4

type Session {
  game: Game,
  river_number: Int,
  black: Player,
  brown: Player,
  past: List<Game> = [],  // The game as it was before each move that a person made.
}

// Plays one game, until it ends or the player leaves.
pub fn run(river_number: Int, black: Player, brown: Player) {
  // Nothing that's been printed is held back while the computer thinks.
  claim before computer.choose(_, _, _) {
    after Console.print(_) returned _ { Stdout.flush called }
  }

  Console.print("Where Two Rivers Meet, on river {river_number}. Type help for the rules.")
  Console.print("{view.label(:black)}: {black.name}. {view.label(:brown)}: {brown.name}.")
  var session = Session { game: Game(river_number), river_number, black, brown }, input = io.stdin()
  while session.game.to_move() is some(color) {
    if session.player(color).depth is some(depth) {
      session.take_computer_turn(color, depth)
    } else if not session.take_human_turn(color, edit input) {
      Console.print("The game is left unfinished.")
      return
    }
  }

  session.finish()
}

fn Session.player(self, color: Color) -> Player {
  if color == :black { @black } else { @brown }
}

fn Session.take_computer_turn(edit self, color: Color, depth: Depth) {
  // With nobody to prompt, show each round to whoever is watching.
  if @black != :human and @brown != :human and @game.turns % 2 == 0 { @show_position() }
  spot = @think(depth)
  @play(color, spot) catch _ { panic("the computer's move was refused") }
}

// A search can be slow, and output to a pipe or a file would wait for it, or be lost to Ctrl-C.
fn Session.think(self, depth: Depth) -> Spot {
  _ = Stdout.flush()  // If output is lost, the runtime reports that at exit.
  computer.choose(@game, depth, @river_number)
}

// Answers commands until one changes the game. Returns false if the player leaves.
fn Session.take_human_turn(edit self, color: Color, edit input: io.Reader) -> Bool {
  @show_position()
  loop {
    Console.print("{view.label(color)} to play, {view.turn_order(@game)}.")
    line = input.read_line() else return false
    {
      match command.parse(line.utf8_lossy()) {
        :place(spot) => {
          before = @game
          @play(color, spot)
          @past.push(before)
          return true
        }
        :preview(trial, count) => {
          start = if trial is some(spot) { @game.trial(spot) } else { @game.river }
          Console.print(view.preview(start, count))
        }
        :hint => Console.print("Try {@think(hint_depth).name()}.")
        :undo => if @undo() { return true }
        :board => @show_position()
        :help => Console.print(help)
        :quit => return false
      }
    } catch problem {
      Console.print(match problem {
        command.Mistake(mistake) => mistake.message
        Refusal(refusal) => view.explanation(refusal)
      })
    }
  }
}

fn Session.show_position(self) {
  Console.print("\nRound {@game.round()} of {round_count}")
  Console.print(view.position(@game.river))
  Console.print(view.accounts(@game.river))
}

fn Session.play(edit self, color: Color, spot: Spot) {
  ending = @game.play(spot)
  Console.print("{color.title} plays {spot.name()}.")
  if ending is some(shift) { report(shift) }
}

fn Session.undo(edit self) -> Bool {
  earlier = @past.pop() else {
    Console.print("There's no move to take back.")
    return false
  }

  @game = earlier
  Console.print("The move is taken back.")
  true
}

fn Session.finish(edit self) {
  Console.print("\nThat was the last round. The river runs on until it's clear.")
  while @game.run_on() is some(shift) { report(shift) }
  Console.print("\n{view.accounts(@game.river)}")
  Console.print(view.outcome(@game))
}

// A capture gets a picture, since the board has no trace of it afterward.
fn report(shift: Shift) {
  Console.print("The river shifts.{view.events(shift)}")
  if shift.absorbed.any(row => row.has(true)) { Console.print(view.shift_picture(shift)) }
}
