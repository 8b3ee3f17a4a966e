// These tests run the real main on a simulated machine.
import random
import server/scenarios { read_file }
import ./board
import ./computer
import ./game { Game, Round }
import ./helpers/machine { on_machine, printed_by, refusal_of }
import ./models/model_session { Sitting, file_names }
import ./player { Player }
import ./helpers/records { black_wins }
import ./view

const watched: Str = embed "transcripts/watched.txt"
const mistakes: Str = embed "transcripts/mistakes.txt"
const two_rounds: Str = embed "transcripts/two_rounds.txt"
const both_human = "--river 1 --brown human"

test "two people can play a whole game" with scenarios {
  var expected = Game(1), input = ""
  while expected.moves().last() is some(spot) {
    input += "{spot.name()}\n"
    _ = expected.play(spot)
  }

  while expected.run_on() is not none {}
  on_machine(() => {
    printed = printed_by(both_human, input)
    expect printed.count(" plays ") == 32
    expect printed.ends_with("{view.accounts(expected.river)}\n{view.outcome(expected)}\n")
  })
}

test "every shift after the last round is reported, and the end can't be undone" with scenarios {
  on_machine(() => {
    printed = printed_by("--river 3 --brown human", "{black_wins.replace(" ", "\n")}\nundo\n")
    expect printed.ends_with("""
      Black plays b4.
      The river shifts.

      That was the last round. The river runs on until it's clear.
      The river shifts. Brown scores 2. Brown loses a7, a8.
             After the shift
             1 2 3 4 5 6 7 8 9 10
             --- Black's bank ---
      a >    . = . O = X o o = X
      b >>   = . . . = ~ = X ~ ~
      c >>>  = . = . . = ~ ~ = ~
      d >>   = . . = . ~ = ~ ~ =
      e >    . . = O . = ~ = O ~
             --- Brown's bank ---
      The river shifts. Black scores 1.
      The river shifts. Black scores 2. Brown scores 1.
      The river shifts.
      The river shifts.
      The river shifts. Black scores 1.
      The river shifts.
      The river shifts. Brown scores 6.

      Black (X): 22 points. Placed 16 = 10 scored + 6 absorbed + 0 in the river.
      Brown (O): 20 points. Placed 16 = 9 scored + 7 absorbed + 0 in the river.
      Black wins, 22 to 20.

      """)
  })
}

test "a capture is announced and drawn" with scenarios {
  on_machine(() => {
    printed = printed_by(both_human, "b1\na2\n")
    expect printed.contains("Brown plays a2.\nThe river shifts. Brown loses a3.\n")
    expect printed.contains("After the shift") and printed.contains("a >    . = o = . ~ = ~ ~ =\n")
  })
}

test "a refused move is explained, and costs no turn" with scenarios {
  on_machine(() => {
    printed = printed_by(both_human, "a1\na7\nz9\nc3\n")
    prompt = "Black (X) to play, with one reply before the shift."
    expect printed.contains("""
      {prompt}
      That cell is taken. Choose open water, shown as a period.
      {prompt}
      That's too far downstream. Patches are added in columns 1 to 5.
      {prompt}
      Type a cell, such as c3, or help for the rules and commands.
      {prompt}
      Black plays c3.
      """)
  })
}

test "each kind of mistake gets its own reply" with scenarios {
  typed = "a6\na3\nf1\npreview 26\ntry\ntry a3\n T E5 1\nu\n\n"
  on_machine(() => { expect printed_by("--river 7 --length 2", typed) == mistakes })
}

test "both colors can lose a patch in the last round" with scenarios {
  on_machine(() => {
    expect printed_by("--river 7 --brown human --length 2", "d2\nc2\nd3\nc2\n") == two_rounds
  })
}

test "a game between computers shows each round" with scenarios {
  on_machine(() => {
    expect printed_by("--river 15 --black hard --brown hard --length 2") == watched
  })
}

test "quitting and the end of input both leave the game" with scenarios {
  on_machine(() => {
    printed = printed_by(both_human, each("", "quit\nc3\n"))
    expect printed.ends_with("The game is left unfinished.\n") and not printed.contains(" plays ")
  })
}

test "help has the rules, and board shows the river again" with scenarios {
  on_machine(() => {
    printed = printed_by(both_human, "help\nboard\n")
    expect printed.contains("RULES") and printed.count("Round 1 of 16") == 2
  })
}

test "the help gives the game's real limits" with scenarios {
  on_machine(() => {
    printed = printed_by(both_human, "help\n")
    expect printed.contains("open water in columns 1 to {game.headwaters},")
    expect printed.contains("the mouth, after column {board.column_count},")
    expect printed.contains("After {game.most_rounds} rounds,")
  })
}

test "try shows a move's future, and doesn't play it" with scenarios {
  on_machine(() => {
    printed = printed_by(both_human, "b1\ntry a2 4\ntry a1\npreview 1\n")
    expect printed.contains("""
             Shift +1                Shift +2                Shift +3
             1 2 3 4 5 6 7 8 9 10    1 2 3 4 5 6 7 8 9 10    1 2 3 4 5 6 7 8 9 10
             --- Black's bank ---    --- Black's bank ---    --- Black's bank ---
      a >    . = o = . ~ = ~ ~ =     . . = . = ~ ~ = ~ ~     . . . = . = ~ ~ = ~
      """)
    expect printed.count("Shift +4") == 1 and printed.count("Shift +1  ") == 1
    expect printed.count("Shift +1: Brown loses a3.") == 1
    expect printed.count("the score would end Black 2, Brown 0.") == 2
    expect printed.contains("That cell is taken.") and not printed.contains("Brown plays")
  })
}

test "the computer replies, and then leads the next round" with scenarios {
  on_machine(() => {
    printed = printed_by("--river 1", "c3\n")
    expect printed.count("Black plays") == 1 and printed.count("Brown plays") == 2
    expect printed.contains("Round 2 of 16") and printed.count("The river shifts.") == 1
  })
}

test "the computer can play itself, and a river's number repeats the game" with scenarios {
  arguments = "--river 7 --black easy --brown medium"
  on_machine(() => {
    printed = printed_by(arguments)
    expect printed.count(" plays ") == 32 and printed.count("\nRound ") == 16
    expect printed.lines().last() is some(line) and line.starts_with("Brown wins, ")
    expect printed_by(arguments) == printed
  })
}

// On these rivers, each level's first move sets it apart from any other depth up to six turns.
const telling_rivers = [1, 2, 8, 10, 96]

test "each level looks as far ahead as README.md says" with scenarios {
  (level, depth) = each((Player.easy, 1), (Player.medium, 2), (Player.hard, 4), (Player.expert, 6))
  expect level.depth == depth

  number = each(telling_rivers)
  expected = computer.choose(Game(number), depth, number)
  on_machine(() => {
    printed = printed_by("--river {number} --black {level.name} --brown human")
    expect printed.contains("\nBlack plays {expected.name()}.\n")
  })
}

test "with no options, a person plays medium on a river whose number repeats it" with scenarios {
  on_machine(() => {
    printed = printed_by("", "preview 25\n")
    number = printed.cut_text("on river ").1?.cut('.').0 else panic("the river isn't named")
    expect printed_by("--river {number} --black human --brown medium", "preview 25\n") == printed
  })
}

test "a wrong option is refused" with scenarios {
  arguments = each("--black wizard", "--river x", "extra")
  on_machine(() => { _ = refusal_of(arguments, 2) })
}

test "undo takes back a move and the replies, as if they'd never been played" with scenarios {
  on_machine(() => {
    direct = printed_by("--river 1", "e2\n")
    undone = printed_by("--river 1", "a1\nc3\nundo\nundo\ne2\n")
    expect undone.count("The move is taken back.") == 1
    expect undone.count("There's no move to take back.") == 1
    expect undone.cut_text("Black plays e2.").1 == direct.cut_text("Black plays e2.").1
    expect direct.contains("Black plays e2.")
  })
}

test "between two people, undo returns the turn to whoever moved last" with scenarios {
  on_machine(() => {
    printed = printed_by(both_human, "b1\na2\nundo\nundo\nb1\n")
    expect printed.count("Round 1 of 16") == 5 and printed.count("Black plays b1.") == 2
  })
}

test "a hint is the hard level's move, and isn't played" with scenarios {
  river = "--river {each(telling_rivers)}"
  on_machine(() => {
    printed = printed_by(river, "hint\n")
    expect not printed.contains(" plays ")
    cell = printed.cut_text("\nTry ").1 else panic("no hint")
    expect printed_by("{river} --black hard --brown human").contains("Black plays {cell[..3]}")
  })
}

fn expect_sitting_as_modeled(sitting: Sitting, options: Str = "") {
  [black, brown] = sitting.asked_for
  arguments = "--river {sitting.river_number} --black {black} --brown {brown} {options}"
  expect printed_by(arguments, sitting.typed) == sitting.printed
  for name in file_names { expect read_file(name) == sitting.files.get(name) }
}

const pairings = [["human", "human"], ["human", "easy"], ["medium", "human"], ["easy", "medium"]]

test "all that a sitting prints is what the model says" (number: Int, seed: Int, line_count: u8)
    with scenarios {
  players = pairings[seed.floor_mod(pairings.size)]
  on_machine(() => expect_sitting_as_modeled(Sitting(number, players, seed, line_count)))
}

// A generated sitting may stop early, so these make sure that whole games are compared too.
test "all that a whole game prints is what the model says" with scenarios {
  number = each(1..=3)
  sitting = Sitting(number, each(pairings), seed: number, line_count: 1000)
  expect sitting.moves.size == 32 and sitting.printed.contains(" loses ")
  on_machine(() => expect_sitting_as_modeled(sitting))
}

// Plays a sitting that's started with `options`, and then another that takes its game up.
fn expect_taken_up_as_modeled(
  number: Int,
  rounds: Round,
  options: Str,
  seed: Int,
  line_counts: [u8; 2],
) {
  var rng = random.new(seed)
  players = pairings[rng.below(pairings.size)]
  first = Sitting(number, players, seed, line_counts[0], kept_as: "g.txt", rounds: rounds)
  reached = min(first.moves.size / 2 + 1, rounds)
  round: Int? = if rng.below(2) == 0 { 1 + rng.below(reached) } else { none }
  later = first.taken_up(pairings[rng.below(pairings.size)], round, rng.below(1000), line_counts[1])

  name = first.kept_as else panic("the game wasn't kept")
  on_machine(() => {
    expect_sitting_as_modeled(first, "--game g.txt {options}")
    expect_sitting_as_modeled(later, "--game '{name}' {round.map(n => "--round {n}") else ""}")
  })
}

test "a game that's taken up prints and keeps what the model says" (
  number: Int,
  seed: Int,
  line_counts: [u8; 2],
) with scenarios {
  expect_taken_up_as_modeled(number, 16, "", seed, line_counts)
}

test "a game of any length prints and keeps what the model says, even once it's taken up" (
  number: Int,
  rounds: Round,
  seed: Int,
  line_counts: [u8; 2],
) with scenarios {
  expect_taken_up_as_modeled(number, rounds, "--length {rounds}", seed, line_counts)
}
