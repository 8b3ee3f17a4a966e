// rivers [--black PLAYER] [--brown PLAYER] [--river NUMBER]
//
// Plays one game, reading a command from each line of standard input.
import cli
import io
import ./player { Player }
import ./record { Record }
import ./session

// Where Two Rivers Meet: a surrounding game on a board whose rows flow at different speeds.
data Options {
  black: Player = :human,  // who plays Black, which moves first
  brown: Player = :medium,  // who plays Brown
  river: Int?,  // which river to play on, as each number has its own driftwood (default: any)
}

Options is cli.Cli {
  black as "--black", brown as "--brown", river as "--river NUMBER"
}

// A river that's chosen at random gets a number that's short enough to note down.
const random_rivers = 99_999

fn main() -> u8 {
  options = cli.read<Options>("rivers") catch e { return cli.report(e) }
  river_number = options.river else (1 + Random.below(random_rivers))
  session.run(Record(river_number, options.black, options.brown)) catch e {
    return io.report(1, "rivers: {e}")
  }

  0
}
