import ./board { lane_count, column_count }

test "every cell can be typed as it's shown" {
  spot = Spot { lane: each(0..lane_count), column: each(0..column_count) }
  expect parse(spot.name()) == :place(spot)
}

expect parse("  C3\t") == :place(Spot { lane: 2, column: 2 })
expect parse("") == :board
expect parse("Quit") == :quit

expect parse(each("undo", "u")) == :undo
expect parse(each("quit", "q")) == :quit
expect parse(each("help", "rules", "?")) == :help

expect parse(each("preview", "p")) == :preview(none, 3)
expect parse("p 25") == :preview(none, 25)
expect parse("try b1") == :preview(Spot { lane: 1, column: 0 }, 3)
expect parse("t b1 1") == :preview(Spot { lane: 1, column: 0 }, 1)

expect parse("  SAVE\t Monday  Night.txt ") == :save("Monday  Night.txt")
expect parse("save save") == :save("save")
expect parse(each("save", " Save \t")) fails :no_file
expect parse("saved.txt") fails :unknown

test "a preview's arguments are checked" {
  expect parse(each("p 0", "p 26", "p -1", "p c3", "p 1 2", "try c3 0")) fails :bad_count
  expect parse(each("try", "try 3", "try f1", "try c3 1 2")) fails :bad_trial
}

test "anything else is refused" {
  line =
    each("a", "a0", "a11", "f1", "a-1", "a+1", "3c", "é1", "aé", "a1 b2", "a99999999999999999999")
  expect parse(line) fails :unknown
}

test "no line causes a panic" (line: Text) {
  _ = parse(line) catch _ { return }
}
