// People play a game: their commands, the replies, and how a game of any length ends.
import server/scenarios
import ../board
import ../game { Game }
import ../helpers/machine { on_machine, printed_by }
import ../helpers/records { black_wins }
import ../view

const mistakes: Str = embed "../transcripts/mistakes.txt"
const two_rounds: Str = embed "../transcripts/two_rounds.txt"
const one_round: Str = embed "../transcripts/one_round.txt"
const three_rounds: Str = embed "../transcripts/three_rounds.txt"
const both_human = "--river 1 --brown human"

test "two people can play a whole game" with scenarios {
  var expected = Game(1), input = ""
  while expected.moves().last() is some(spot) {
    input += "{spot.name()}\n"
    _ = expected.play(spot)
  }

  while expected.run_on() is not none {}
  on_machine(() => {
    printed = printed_by(both_human, input)
    expect printed.count(" plays ") == 32
    expect printed.ends_with("{view.accounts(expected.river)}\n{view.outcome(expected)}\n")
  })
}

test "every shift after the last round is reported, and the end can't be undone" with scenarios {
  on_machine(() => {
    printed = printed_by("--river 3 --brown human", "{black_wins.replace(" ", "\n")}\nundo\n")
    expect printed.ends_with("""
      Black plays b4.
      The river shifts.

      That was the last round. The river runs on until it's clear.
      The river shifts. Brown scores 2. Brown loses a7, a8.
             After the shift
             1 2 3 4 5 6 7 8 9 10
             --- Black's bank ---
      a >    . = . O = X o o = X
      b >>   = . . . = ~ = X ~ ~
      c >>>  = . = . . = ~ ~ = ~
      d >>   = . . = . ~ = ~ ~ =
      e >    . . = O . = ~ = O ~
             --- Brown's bank ---
      The river shifts. Black scores 1.
      The river shifts. Black scores 2. Brown scores 1.
      The river shifts.
      The river shifts.
      The river shifts. Black scores 1.
      The river shifts.
      The river shifts. Brown scores 6.

      Black (X): 22 points. Placed 16 = 10 scored + 6 absorbed + 0 in the river.
      Brown (O): 20 points. Placed 16 = 9 scored + 7 absorbed + 0 in the river.
      Black wins, 22 to 20.

      """)
  })
}

test "a capture is announced and drawn" with scenarios {
  on_machine(() => {
    printed = printed_by(both_human, "b1\na2\n")
    expect printed.contains("Brown plays a2.\nThe river shifts. Brown loses a3.\n")
    expect printed.contains("After the shift") and printed.contains("a >    . = o = . ~ = ~ ~ =\n")
  })
}

test "both colors can lose a patch in the last round" with scenarios {
  on_machine(() => {
    expect printed_by("--river 7 --brown human --length 2", "d2\nc2\nd3\nc2\n") == two_rounds
  })
}

test "a refused move is explained, and costs no turn" with scenarios {
  on_machine(() => {
    printed = printed_by(both_human, "a1\na7\nz9\nc3\n")
    prompt = "Black (X) to play, with one reply before the shift."
    expect printed.contains("""
      {prompt}
      That cell is taken. Choose open water, shown as a period.
      {prompt}
      That's too far downstream. Patches are added in columns 1 to 5.
      {prompt}
      Type a cell, such as c3, or help for the rules and commands.
      {prompt}
      Black plays c3.
      """)
  })
}

test "each kind of mistake gets its own reply" with scenarios {
  typed = "a6\na3\nf1\npreview 26\ntry\ntry a3\n T E5 1\nu\n\n"
  on_machine(() => { expect printed_by("--river 7 --length 2", typed) == mistakes })
}

test "quitting and the end of input both leave the game" with scenarios {
  on_machine(() => {
    printed = printed_by(both_human, each("", "quit\nc3\n"))
    expect printed.ends_with("The game is left unfinished.\n") and not printed.contains(" plays ")
  })
}

test "help has the rules, and board shows the river again" with scenarios {
  on_machine(() => {
    printed = printed_by(both_human, "help\nboard\n")
    expect printed.contains("RULES") and printed.count("Round 1 of 16") == 2
  })
}

test "the help gives the game's real limits" with scenarios {
  on_machine(() => {
    printed = printed_by(both_human, "help\n")
    expect printed.contains("open water in columns 1 to {game.headwaters},")
    expect printed.contains("the mouth, after column {board.column_count},")
    expect printed.contains("After {game.most_rounds} rounds,")
  })
}

test "try shows a move's future, and doesn't play it" with scenarios {
  on_machine(() => {
    printed = printed_by(both_human, "b1\ntry a2 4\ntry a1\npreview 1\n")
    expect printed.contains("""
             Shift +1                Shift +2                Shift +3
             1 2 3 4 5 6 7 8 9 10    1 2 3 4 5 6 7 8 9 10    1 2 3 4 5 6 7 8 9 10
             --- Black's bank ---    --- Black's bank ---    --- Black's bank ---
      a >    . = o = . ~ = ~ ~ =     . . = . = ~ ~ = ~ ~     . . . = . = ~ ~ = ~
      """)
    expect printed.count("Shift +4") == 1 and printed.count("Shift +1  ") == 1
    expect printed.count("Shift +1: Brown loses a3.") == 1
    expect printed.count("the score would end Black 2, Brown 0.") == 2
    expect printed.contains("That cell is taken.") and not printed.contains("Brown plays")
  })
}

test "undo takes back a move and the replies, as if they'd never been played" with scenarios {
  on_machine(() => {
    direct = printed_by("--river 1", "e2\n")
    undone = printed_by("--river 1", "a1\nc3\nundo\nundo\ne2\n")
    expect undone.count("The move is taken back.") == 1
    expect undone.count("There's no move to take back.") == 1
    expect undone.cut_text("Black plays e2.").1 == direct.cut_text("Black plays e2.").1
    expect direct.contains("Black plays e2.")
  })
}

test "between two people, undo returns the turn to whoever moved last" with scenarios {
  on_machine(() => {
    printed = printed_by(both_human, "b1\na2\nundo\nundo\nb1\n")
    expect printed.count("Round 1 of 16") == 5 and printed.count("Black plays b1.") == 2
  })
}

test "undo keeps the length, and a preview goes past the last round" with scenarios {
  on_machine(() => {
    typed = "e4\na1\nb4\nd1\ne4\nundo\ne4\npreview 4\na4\n"
    expect printed_by("--river 7 --brown human --length 3", typed) == three_rounds
    expect printed_by("--length 1", "preview 25\n").contains("Shift +25")
  })
}

test "a game of one round ends after two patches, and can't be undone" with scenarios {
  on_machine(() => {
    expect printed_by("--river 7 --brown human --length 1", "e5\na1\nc2\nundo\n") == one_round
  })
}

test "at any length, each player adds that many patches" with scenarios {
  rounds = each(1..=16)
  on_machine(() => {
    printed = printed_by("--river 7 --black easy --brown medium --length {rounds}")
    expect printed.count("Black plays") == rounds and printed.count("Brown plays") == rounds
    expect printed.contains("\nRound {rounds} of {rounds}\n")
  })
}
