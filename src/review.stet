// Goes through a record, and tells what each move gave away.
import system { Stdout }
import ./board { Color, Spot }
import ./computer { Depth, forced, forced_by }
import ./game { Game }
import ./record { Record }

// `best` is the move that the judge would have played, and `cost` is how much more it's worth.
data Verdict { round: Int, color: Color, played: Spot, best: Spot, cost: Int }

// Judges as a computer that looks `depth` turns ahead.
pub fn run(record: Record, depth: Depth) uses Console, Stdout {
  // As in a sitting, nothing that's been printed is held back while the computer thinks.
  claim before judge(_, _, _, _) {
    after Console.print(_) returned _ { Stdout.flush called }
  }

  var faults = List<Verdict>()
  for turn, played in record.moves {
    _ = Stdout.flush()  // If output is lost, the runtime reports that at exit.
    verdict = judge(record.first_moves(turn).game, played, depth, record.river_number)
    if verdict.cost > 0 {
      Console.print(verdict.text())
      faults.push(verdict)
    }
  }

  for color in Color.all { Console.print(summary(color, faults)) }
}

fn judge(now: Game, played: Spot, depth: Depth, river_number: Int) -> Verdict {
  claim result.played == played and now.to_move() == result.color

  // The cost is exact: it's what trying every line of play would give.
  claim result.cost
    == forced(now, result.color, depth) - forced_by(now, played, result.color, depth)
  claim forced_by(now, result.best, result.color, depth) == forced(now, result.color, depth)

  // No move beats the judge's, and a level never faults its own.
  claim if now.allows(played) { result.cost >= 0 }
  claim if played == computer.choose(now, depth, river_number) { result.cost == 0 }

  color = now.to_move() else panic("a move was recorded with no turns left")
  best = computer.choose(now, depth, river_number)
  cost = computer.value(now, best, depth) - computer.value(now, played, depth)
  Verdict { round: now.round(), color, played, best, cost }
}

fn Verdict.text(self) -> Text {
  "Round {@round}: {@color.title}'s {@played.name()} cost {@cost}. Better was {@best.name()}."
}

fn summary(color: Color, faults: [Verdict]) -> Text {
  own = faults.filter(fault => fault.color == color)
  worst =
    own.max_by(fault => (fault.cost, -fault.round)) else return "{color.title} gave nothing away."

  "{color.title} gave away {own.sum(fault => fault.cost)}, most in round {worst.round}."
}
