// rivers [--black PLAYER] [--brown PLAYER] [--river NUMBER] [--length N] [--game FILE [--round N]]
// rivers --review FILE [--judge LEVEL]
//
// Plays one game, reading a command from each line of standard input, or judges a game's record.
import cli
import file_changes
import io
import system
import ./game { Round, most_rounds }
import ./player { Player }
import ./record { Record }
import ./review
import ./session
import ./storage { BadRecord }
import ./view

// Where Two Rivers Meet: a surrounding game on a board whose rows flow at different speeds.
data Options {
  black: Player?,     // who plays Black, which moves first (default: as recorded, or human)
  brown: Player?,     // who plays Brown (default: as recorded, or medium)
  river: Int?,        // which river to play on, as each number has its own driftwood (default: any)
  length: Round?,     // how many rounds the game has (default: as recorded, or 16)
  game: cli.File?,    // keep the game's record in FILE, and take up the game that's there, if any
  round: Round?,      // take up only the rounds before N, and leave --game's FILE alone
  review: cli.File?,  // don't play, but tell what each move of the record in FILE gave away
  judge: Player?,     // which computer level judges the review, so not human (default: hard)
}
  where round is none or game is not none, "--round needs --game",
    judge is none or review is not none, "--judge needs --review",
    judge != :human, "--judge has to be a computer level",
    review is none
      or (black, brown, river, length, game, round) is (none, none, none, none, none, none),
    "--review takes no option but --judge"

Options is cli.Cli {
  black as "--black",
  brown as "--brown",
  river as "--river NUMBER",
  length as "--length N",
  game as "--game FILE",
  round as "--round N",
  review as "--review FILE",
  judge as "--judge LEVEL"
}

// No file is read past the limit that README.md gives, whatever it's read for. The list rules
// out other ways to read one.
claim before io.read(_, max_bytes) { max_bytes <= 10_000 }

claim never uses files except [
  io.read,
  io.exists,
  io.stat,
  file_changes.Snapshot.replace_if_unchanged,
  io.save_new,
  io.remove,
  io.stdin,
  io.Reader.read_line,
]

// A file is only ever replaced by a KeptFile, which knows what the sitting has read or written.
claim never uses file_changes.Snapshot.replace_if_unchanged except [storage.KeptFile.write]

// A river that's chosen at random gets a number that's short enough to note down.
const random_rivers = 99_999

fn main() -> u8 {
  run(cli.read<Options>("rivers")) catch e {
    return match e {
      cli.Error(error) => cli.report(error)
      io.Error(error) => io.report(1, "rivers: {error}")
      BadRecord(bad) =>
        io.report(1, "rivers: {bad.name}: {system.unquoted_line(view.problem(bad.problem))}")
    }
  }

  0
}

fn run(options: Options) {
  file = options.review else return play(options)
  depth = (options.judge else :hard).depth else panic("a human judge was accepted")
  review.run(storage.load(file.text()), depth)
}

fn play(options: Options) {
  // No game is played or shown at another length than the one that was asked for.
  claim before session.run(played, _) {
    options.length is none or options.length == played.game.rounds
  }

  claim before session.show_finished(shown) {
    options.length is none or options.length == shown.game.rounds
  }

  name = options.game?.text() else return session.run(new_game(options), :new_game(kept_in: none))
  if options.round is some(round) {
    whole = storage.load(name)
    check_river_and_length(whole, options)
    return session.run(with_players(rounds_before(round, whole), options), :another_line)
  }

  (file, found) = storage.open(name)
  recorded = found else return session.run(new_game(options), :new_game(kept_in: file))
  check_river_and_length(recorded, options)

  // A finished game is only shown, so it keeps its players, and gets no file to be kept in.
  if recorded.game.is_finished() { return session.show_finished(recorded) }
  session.run(with_players(recorded, options), :taken_up(kept_in: file))
}

fn new_game(options: Options) -> Record {
  claim result.game.rounds == (options.length else 16)
  claim not result.game.is_finished()

  river_number = options.river else (1 + Random.below(random_rivers))
  rounds = options.length else most_rounds
  Record(river_number, options.black else :human, options.brown else :medium, rounds)
}

// Refuses a `--river` or a `--length` that isn't the record's.
fn check_river_and_length(recorded: Record, options: Options) {
  if options.river is some(number) and number != recorded.river_number {
    fail cli.invalid("rivers", "--river isn't the record's, which is {recorded.river_number}")
  }

  if options.length is some(rounds) and rounds != recorded.game.rounds {
    fail cli.invalid("rivers", "--length isn't the record's, which is {recorded.game.rounds}")
  }
}

fn with_players(take recorded: Record, options: Options) -> Record {
  claim result.game == (old recorded).game

  recorded.black = options.black else recorded.black
  recorded.brown = options.brown else recorded.brown
  recorded
}

fn rounds_before(round: Round, whole: Record) -> Record {
  claim if succeeds {
    result.game.rounds == whole.game.rounds and not result.game.is_finished()
  }

  reached = min(whole.game.round(), whole.game.rounds)
  if round > reached {
    fail cli.invalid("rivers", "--round is past the record's, which is {reached}")
  }

  whole.first_moves(2 * (round - 1))
}
