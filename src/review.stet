// Goes through a record, and tells what each move gave away.
import system { Stdout }
import ./board { Color, Spot }
import ./computer { Depth }
import ./record { Record }

// `best` is the move that the judge would have played, and `cost` is how much more it's worth.
data Verdict { round: Int, color: Color, played: Spot, best: Spot, cost: Int }

// Judges as a computer that looks `depth` turns ahead.
pub fn run(record: Record, depth: Depth) uses Console, Stdout {
  var faults = List<Verdict>()
  for turn in 0..record.moves.size {
    _ = Stdout.flush()  // As in a sitting, nothing is held back while the computer thinks.
    verdict = judge(record, turn, depth)
    if verdict.cost > 0 {
      Console.print(verdict.text())
      faults.push(verdict)
    }
  }

  for color in Color.all { Console.print(summary(color, faults)) }
}

fn judge(record: Record, turn: Size, depth: Depth) -> Verdict {
  now = record.first_moves(turn).game
  color = now.to_move() else panic("a move was recorded with no turns left")
  played = record.moves[turn]
  best = computer.choose(now, depth, record.river_number)
  cost = computer.value(now, best, depth) - computer.value(now, played, depth)
  Verdict { round: now.round(), color, played, best, cost }
}

fn Verdict.text(self) -> Text {
  "Round {@round}: {@color.title}'s {@played.name()} cost {@cost}. Better was {@best.name()}."
}

fn summary(color: Color, faults: [Verdict]) -> Text {
  own = faults.filter(fault => fault.color == color)
  worst =
    own.max_by(fault => (fault.cost, -fault.round)) else return "{color.title} gave nothing away."

  "{color.title} gave away {own.sum(fault => fault.cost)}, most in round {worst.round}."
}
