// rivers [--black PLAYER] [--brown PLAYER] [--river NUMBER] [--game FILE [--round N]]
//
// Plays one game, reading a command from each line of standard input.
import cli
import io
import system
import ./game { round_count }
import ./player { Player }
import ./record { Record }
import ./session
import ./storage { BadRecord }
import ./view

type Round = Int where 1 <= it <= round_count

// Where Two Rivers Meet: a surrounding game on a board whose rows flow at different speeds.
data Options {
  black: Player?,   // who plays Black, which moves first (default: as recorded, or human)
  brown: Player?,   // who plays Brown (default: as recorded, or medium)
  river: Int?,      // which river to play on, as each number has its own driftwood (default: any)
  game: cli.File?,  // keep the game's record in FILE, and take up the game that's there, if any
  round: Round?,    // take up only the rounds before N, from 1 to 16, and leave FILE alone
} where round is none or game is not none, "--round needs --game"

Options is cli.Cli {
  black as "--black",
  brown as "--brown",
  river as "--river NUMBER",
  game as "--game FILE",
  round as "--round N"
}

// A river that's chosen at random gets a number that's short enough to note down.
const random_rivers = 99_999

fn main() -> u8 {
  play(cli.read<Options>("rivers")) catch e {
    return match e {
      cli.Error(error) => cli.report(error)
      io.Error(error) => io.report(1, "rivers: {error}")
      BadRecord(bad) =>
        io.report(1, "rivers: {bad.name}: {system.unquoted_line(view.flaw(bad.flaw))}")
    }
  }

  0
}

fn play(options: Options) {
  name = options.game?.text() else return session.run(new_game(options))
  if options.round is some(round) {
    earlier = rounds_before(round, taken_up(storage.load(name), options))
    session.run(earlier, is_taken_up: true)
  } else if storage.load_if_present(name) is some(found) {
    session.run(taken_up(found, options), kept_as: name, is_taken_up: true)
  } else {
    session.run(new_game(options), kept_as: name)
  }
}

fn new_game(options: Options) -> Record {
  river_number = options.river else (1 + Random.below(random_rivers))
  Record(river_number, options.black else :human, options.brown else :medium)
}

fn taken_up(take found: Record, options: Options) -> Record {
  if options.river is some(number) and number != found.river_number {
    fail cli.invalid("rivers", "--river isn't the record's, which is {found.river_number}")
  }

  found.black = options.black else found.black
  found.brown = options.brown else found.brown
  found
}

fn rounds_before(round: Round, whole: Record) -> Record {
  if round > whole.game.round() {
    fail cli.invalid("rivers", "--round is past the record's, which is {whole.game.round()}")
  }

  whole.first_moves(2 * (round - 1))
}
