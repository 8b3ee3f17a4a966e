// The options of a new game. The tests of the whole program's other jobs are in end_to_end/.
import server/scenarios { read_file }
import ./game
import ./helpers/machine { on_machine, printed_by, refusal_of }
import ./helpers/records { heading }

const full_length: Str = embed "transcripts/full_length.txt"

test "with no options, a person plays medium on a river whose number repeats it" with scenarios {
  on_machine(() => {
    printed = printed_by("", "preview 25\n")
    number = printed.cut_text("on river ").1?.cut('.').0 else panic("the river isn't named")
    expect printed_by("--river {number} --black human --brown medium", "preview 25\n") == printed
  })
}

test "a wrong option is refused" with scenarios {
  arguments = each("--black wizard", "--river x", "extra")
  on_machine(() => { _ = refusal_of(arguments, 2) })
}

test "a length of 16 prints and keeps what no length does" with scenarios {
  option = each("--length 16", "")
  on_machine(() => {
    expect printed_by("--river 7 --brown human {option}", "e5\na1\nq\n") == full_length
    _ = printed_by("--river 7 --brown human {option} --game g.txt", "e5\na1\nq\n")
    expect read_file("g.txt") == "{heading}e5 a1\n"
  })
}

test "a length has to be a whole number from 1 to 16" with scenarios {
  wrong = each("0", "17", "-1", "2.5", "six", "''", "", "99999999999999999999")
  on_machine(() => {
    expect refusal_of("--game g.txt --length {wrong}", 2).contains("--length")
    expect read_file("g.txt") is none
  })
}

test "both kinds of help explain --length" with scenarios {
  on_machine(() => {
    expect printed_by("--help").contains("--length N")
    expect printed_by("--length 2", "help\n").contains("--length N, from 1 to {game.most_rounds}.")
  })
}
