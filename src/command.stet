// Reads a line that a player typed.
import ./board { Spot, column_count }
import ./game { most_rounds }

// No game has more shifts than this.
const most_shifts = most_rounds + column_count - 1
const usual_shifts = 3

pub type ShiftCount = Int where 1 <= it <= most_shifts

pub type Command =
  | place(Spot)
  | preview(trial: Spot?, count: ShiftCount)
  | hint
  | undo
  | save(name: Text)
  | board
  | help
  | quit

pub table Mistake | message: Str {
  unknown         | "Type a cell, such as c3, or help for the rules and commands."
  bad_trial       | "Name a cell to try, as in try c3, or try c3 6 to see six shifts."
  bad_count       | "A preview shows from 1 to 25 shifts, as in preview 6."
  no_file         | "Name a file, as in save monday.txt."
}

pub fn parse(line: Str) -> Command {
  lowered = line.lower_ascii()
  match lowered.words().list() {
    [] | ["board"] => :board
    ["hint"] => :hint
    ["undo" | "u"] => :undo
    ["save"] => fail Mistake.no_file
    ["save", ..] => :save(line.trim()["save".size..].trim())
    ["help" | "rules" | "?"] => :help
    ["quit" | "q"] => :quit
    ["preview" | "p"] => :preview(none, usual_shifts)
    ["preview" | "p", count] => :preview(none, parse_count(count))
    ["preview" | "p", ..] => fail Mistake.bad_count
    ["try" | "t", cell] => :preview(parse_trial(cell), usual_shifts)
    ["try" | "t", cell, count] => :preview(parse_trial(cell), parse_count(count))
    ["try" | "t", ..] => fail Mistake.bad_trial
    [cell] => :place(Spot.from_name(cell) else fail Mistake.unknown)
    else => fail Mistake.unknown
  }
}

fn parse_trial(word: Str) -> Spot { Spot.from_name(word) else fail Mistake.bad_trial }

fn parse_count(word: Str) -> ShiftCount {
  number = word.parse_digits(10) else fail Mistake.bad_count
  ShiftCount.of(number) else fail Mistake.bad_count
}
