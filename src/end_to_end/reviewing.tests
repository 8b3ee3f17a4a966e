// `--review` tells what each move of a record gave away.
import server/scenarios { read_file, write_file }
import ../helpers/machine { on_machine, printed_by, refusal_of }
import ../helpers/records {
  black_wins, finished_record, random_record, record_after, three_round_record,
}
import ../models/model_review
import ../record { Record }

test "a review names each costly move, and the earliest of the costliest" with scenarios {
  on_machine(() => {
    write_file("done.txt", finished_record)
    expect printed_by("--review done.txt") == """
      Round 1: Brown's a1 cost 1. Better was a5.
      Round 3: Black's e2 cost 2. Better was d5.
      Round 4: Black's d2 cost 1. Better was d5.
      Round 5: Black's e1 cost 2. Better was c3.
      Round 9: Black's e2 cost 3. Better was e1.
      Round 9: Brown's b1 cost 2. Better was b5.
      Round 11: Brown's a1 cost 1. Better was d1.
      Round 12: Brown's a1 cost 5. Better was b3.
      Round 15: Black's e1 cost 3. Better was d4.
      Round 15: Brown's a5 cost 2. Better was a4.
      Black gave away 11, most in round 9.
      Brown gave away 11, most in round 12.

      """
  })
}

test "another level can judge an unfinished game, which is left as it was" with scenarios {
  untidy = "River 7\r\nblack  human brown HARD\r\n\r\nE5\te4 a3"
  on_machine(() => {
    write_file("short.txt", untidy)
    expect printed_by("--review short.txt --judge expert") == """
      Round 2: Brown's a3 cost 3. Better was a5.
      Black gave nothing away.
      Brown gave away 3, most in round 2.

      """
    expect read_file("short.txt") == untidy
  })
}

test "a short game's review covers its last round" with scenarios {
  on_machine(() => {
    write_file("three.txt", three_round_record)
    expect printed_by("--review three.txt") == """
      Round 1: Black's c2 cost 2. Better was e5.
      Round 1: Brown's d1 cost 3. Better was a5.
      Round 2: Brown's b1 cost 4. Better was b4.
      Round 2: Black's d5 cost 1. Better was e5.
      Round 3: Brown's c1 cost 2. Better was a4.
      Black gave away 3, most in round 1.
      Brown gave away 9, most in round 2.

      """
    expect read_file("three.txt") == three_round_record
  })
}

const faultless = "Black gave nothing away.\nBrown gave nothing away.\n"

test "a game with no moves has no faults" with scenarios {
  on_machine(() => {
    write_file("g.txt", "river 7 black human brown human")
    expect printed_by("--review g.txt") == faultless
  })
}

test "a level never faults its own moves" with scenarios {
  level = each("easy", "medium", "hard")
  length = each("", "--length 3")
  on_machine(() => {
    _ = printed_by("--river 4 --black {level} --brown {level} {length} --game g.txt")
    expect printed_by("--review g.txt --judge {level}") == faultless
  })
}

fn expect_review_as_modeled(game: Record, level: Str, depth: Int) {
  on_machine(() => {
    write_file("g.txt", game.text())
    expect printed_by("--review g.txt --judge {level}") == model_review.review(game, depth)
  })
}

test "easy's review of any game is what the model says" (number: Int, count: u8) with scenarios {
  expect_review_as_modeled(random_record(number, count % 33), "easy", 1)
}

test "medium's review of a whole game is what the model says" with scenarios {
  expect_review_as_modeled(each(record_after(3, black_wins), random_record(1, 32)), "medium", 2)
}

test "a short game is judged at its own length, as the model says" with scenarios {
  (level, depth, rounds) =
    each(("easy", 1, 15), ("medium", 2, 1), ("medium", 2, 5), ("hard", 4, 2), ("expert", 6, 2))
  expect_review_as_modeled(random_record(15, 2 * rounds, rounds), level, depth)
}

test "a review needs a sound record" with scenarios {
  on_machine(() => {
    expect refusal_of("--review gone.txt", 1).contains("gone.txt")
    write_file("long.txt", "{finished_record}c1")
    expect refusal_of("--review long.txt", 1).contains("long.txt: move 33 ")
  })
}

test "a review takes no option but a judge, which has to be a level" with scenarios {
  other = each(
    "--black human",
    "--brown medium",
    "--river 7",
    "--length 16",
    "--game new.txt",
    "--round 1",
  )
  on_machine(() => {
    write_file("g.txt", finished_record)
    for arguments in ["--review g.txt {other}", "--review g.txt --judge human", "--judge hard"] {
      _ = refusal_of(arguments, 2)
    }

    expect read_file("new.txt") is none
  })
}
