// Makes up whole sittings, and compares all that they print and keep with the model.
import random
import server/scenarios { read_file }
import ../game { Round }
import ../helpers/machine { on_machine, printed_by }
import ../models/model_session { Sitting, file_names }

fn expect_sitting_as_modeled(sitting: Sitting, options: Str = "") {
  [black, brown] = sitting.asked_for
  arguments = "--river {sitting.river_number} --black {black} --brown {brown} {options}"
  expect printed_by(arguments, sitting.typed) == sitting.printed
  for name in file_names { expect read_file(name) == sitting.files.get(name) }
}

const pairings = [["human", "human"], ["human", "easy"], ["medium", "human"], ["easy", "medium"]]

test "all that a sitting prints is what the model says" (number: Int, seed: Int, line_count: u8)
    with scenarios {
  players = pairings[seed.floor_mod(pairings.size)]
  on_machine(() => expect_sitting_as_modeled(Sitting(number, players, seed, line_count)))
}

// A generated sitting may stop early, so these make sure that whole games are compared too.
test "all that a whole game prints is what the model says" with scenarios {
  number = each(1..=3)
  sitting = Sitting(number, each(pairings), seed: number, line_count: 1000)
  expect sitting.moves.size == 32 and sitting.printed.contains(" loses ")
  on_machine(() => expect_sitting_as_modeled(sitting))
}

// Plays a sitting that's started with `options`, and then another that takes its game up.
fn expect_taken_up_as_modeled(
  number: Int,
  rounds: Round,
  options: Str,
  seed: Int,
  line_counts: [u8; 2],
) {
  var rng = random.new(seed)
  players = pairings[rng.below(pairings.size)]
  first = Sitting(number, players, seed, line_counts[0], kept_as: "g.txt", rounds: rounds)
  reached = min(first.moves.size / 2 + 1, rounds)
  round: Int? = if rng.below(2) == 0 { 1 + rng.below(reached) } else { none }
  later = first.taken_up(pairings[rng.below(pairings.size)], round, rng.below(1000), line_counts[1])

  name = first.kept_as else panic("the game wasn't kept")
  on_machine(() => {
    expect_sitting_as_modeled(first, "--game g.txt {options}")
    expect_sitting_as_modeled(later, "--game '{name}' {round.map(n => "--round {n}") else ""}")
  })
}

test "a game that's taken up prints and keeps what the model says" (
  number: Int,
  seed: Int,
  line_counts: [u8; 2],
) with scenarios {
  expect_taken_up_as_modeled(number, 16, "", seed, line_counts)
}

test "a game of any length prints and keeps what the model says, even once it's taken up" (
  number: Int,
  rounds: Round,
  seed: Int,
  line_counts: [u8; 2],
) with scenarios {
  expect_taken_up_as_modeled(number, rounds, "--length {rounds}", seed, line_counts)
}
