// rivers [--black PLAYER] [--brown PLAYER] [--river NUMBER] [--game FILE]
//
// Plays one game, reading a command from each line of standard input.
import cli
import io
import system
import ./player { Player }
import ./record { Record }
import ./session
import ./storage { BadRecord }
import ./view

// Where Two Rivers Meet: a surrounding game on a board whose rows flow at different speeds.
data Options {
  black: Player?,   // who plays Black, which moves first (default: as recorded, or human)
  brown: Player?,   // who plays Brown (default: as recorded, or medium)
  river: Int?,      // which river to play on, as each number has its own driftwood (default: any)
  game: cli.File?,  // keep the game's record in FILE, and take up the game that's there, if any
}

Options is cli.Cli {
  black as "--black", brown as "--brown", river as "--river NUMBER", game as "--game FILE"
}

// A river that's chosen at random gets a number that's short enough to note down.
const random_rivers = 99_999

fn main() -> u8 {
  play(cli.read<Options>("rivers")) catch e {
    return match e {
      cli.Error(error) => cli.report(error)
      io.Error(error) => io.report(1, "rivers: {error}")
      BadRecord(bad) =>
        io.report(1, "rivers: {bad.name}: {system.unquoted_line(view.flaw(bad.flaw))}")
    }
  }

  0
}

fn play(options: Options) {
  name = options.game?.text()
  if name is some(file) and storage.load(file) is some(found) {
    session.run(taken_up(found, options), kept_as: name, is_taken_up: true)
  } else {
    session.run(new_game(options), kept_as: name)
  }
}

fn new_game(options: Options) -> Record {
  river_number = options.river else (1 + Random.below(random_rivers))
  Record(river_number, options.black else :human, options.brown else :medium)
}

fn taken_up(take found: Record, options: Options) -> Record {
  if options.river is some(number) and number != found.river_number {
    fail cli.invalid("rivers", "--river isn't the record's, which is {found.river_number}")
  }

  found.black = options.black else found.black
  found.brown = options.brown else found.brown
  found
}
