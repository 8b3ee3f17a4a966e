// Records and games for the tests to share.
import random
import ../board { Spot }
import ../game { Round }
import ../record { Record }

// The first lines of a record of two people's game on river 7.
pub const heading = "river 7\nblack human\nbrown human\n"

// The record of a whole game of one round, which is drawn, 5 to 5.
pub const drawn_record = "{heading}length 1\ne5 a1\n"

// Two whole games on river 3.
pub const black_wins =
  "e4 e5 a4 a3 d4 b2 b5 e2 e1 e4 e1 d5 d3 a2 a1 a4 a1 b1 b1 b2 b3 a1 a1 e4 d1 e4 d4 a2 e2 e1 a2 b4"

pub const brown_wins =
  "e4 e5 a3 e1 e1 a5 d1 d4 e1 a1 a1 e4 b1 b2 e3 d2 e1 a1 e1 a3 d1 a1 a1 d4 d2 d1 a2 e1 e1 a1 a1 d4"

// The record of two people's game on this river after the listed moves, such as "b1 a2".
pub fn record_after(river_number: Int, moves: Str) -> Record {
  var record = Record(river_number, :human, :human)
  for move in moves.words() {
    _ = record.play(Spot.from_name(move) else panic("not a cell"))
  }

  record
}

// The record of a whole game that Brown won, 22 to 19.
pub const finished_record = """
  river 7
  black human
  brown medium
  e5 a1
  e5 a3
  e2 e1
  b5 d2
  e1 c3
  e1 d4
  d2 a2
  a5 a2
  e2 b1
  e2 b2
  d2 a1
  a1 d1
  b1 b4
  d4 e1
  e1 a5
  d2 a5

  """

// The record of a whole game of three rounds.
pub const three_round_record = "river 15\nblack human\nbrown human\nlength 3\nc2 d1\nb1 d5\nd3 c1\n"

// The record of `count` moves that two people chose at random.
pub fn random_record(river_number: Int, count: Int, rounds: Round = 16) -> Record {
  var record = Record(river_number, :human, :human, rounds), rng = random.new(river_number)
  for _ in 0..count {
    _ = record.play(rng.choice(record.game.moves()) else panic("no moves"))
  }

  record
}
