// Reads a line that a player typed.
import ./board { Column, Spot, lane_names }

pub type Command = place(Spot) | board | help | quit

pub table Mistake | message: Str {
  unknown         | "Type a cell, such as c3, or help for the rules and commands."
}

pub fn parse(line: Str) -> Command {
  lowered = line.lower_ascii()
  match lowered.words().list() {
    [] | ["board"] => :board
    ["help" | "rules" | "?"] => :help
    ["quit" | "q"] => :quit
    [cell] => :place(parse_spot(cell) else fail Mistake.unknown)
    else => fail Mistake.unknown
  }
}

fn parse_spot(word: Str) -> Spot? {
  lane = try lane_names.find(try word.get(0))
  number = try word.bytes[1..].parse_digits(10)
  if number == 0 { return none }
  Spot { lane, column: try Column.of(number - 1) }
}
