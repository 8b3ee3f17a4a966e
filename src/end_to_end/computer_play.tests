// The computer's play and its hints, as a player sees them.
import server/scenarios
import ../computer
import ../game { Game }
import ../helpers/machine { on_machine, printed_by }
import ../player { Player }

const watched: Str = embed "../transcripts/watched.txt"
const last_hint: Str = embed "../transcripts/last_hint.txt"
const short_against_hard: Str = embed "../transcripts/short_against_hard.txt"

test "the computer replies, and then leads the next round" with scenarios {
  on_machine(() => {
    printed = printed_by("--river 1", "c3\n")
    expect printed.count("Black plays") == 1 and printed.count("Brown plays") == 2
    expect printed.contains("Round 2 of 16") and printed.count("The river shifts.") == 1
  })
}

test "the computer can play itself, and a river's number repeats the game" with scenarios {
  arguments = "--river 7 --black easy --brown medium"
  on_machine(() => {
    printed = printed_by(arguments)
    expect printed.count(" plays ") == 32 and printed.count("\nRound ") == 16
    expect printed.lines().last() is some(line) and line.starts_with("Brown wins, ")
    expect printed_by(arguments) == printed
  })
}

test "a game between computers shows each round" with scenarios {
  on_machine(() => {
    expect printed_by("--river 15 --black hard --brown hard --length 2") == watched
  })
}

// On these rivers, each level's first move sets it apart from any other depth up to six turns.
const telling_rivers = [1, 2, 8, 10, 96]

test "each level looks as far ahead as README.md says" with scenarios {
  (level, depth) = each((Player.easy, 1), (Player.medium, 2), (Player.hard, 4), (Player.expert, 6))
  expect level.depth == depth

  number = each(telling_rivers)
  expected = computer.choose(Game(number), depth, number)
  on_machine(() => {
    printed = printed_by("--river {number} --black {level.name} --brown human")
    expect printed.contains("\nBlack plays {expected.name()}.\n")
  })
}

test "the computer knows when the game ends" with scenarios {
  on_machine(() => {
    expect printed_by("--river 15 --brown hard --length 2", "d2\nd1\n") == short_against_hard
  })
}

test "a hint is the hard level's move, and isn't played" with scenarios {
  river = "--river {each(telling_rivers)}"
  on_machine(() => {
    printed = printed_by(river, "hint\n")
    expect not printed.contains(" plays ")
    cell = printed.cut_text("\nTry ").1 else panic("no hint")
    expect printed_by("{river} --black hard --brown human").contains("Black plays {cell[..3]}")
  })
}

test "a hint knows that the last patch can't be answered" with scenarios {
  on_machine(() => {
    typed = "d5\na1\nb4\nhint\ntry a3\na3\n"
    expect printed_by("--river 99 --brown human --length 2", typed) == last_hint
  })
}
