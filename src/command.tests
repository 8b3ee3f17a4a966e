import ./board { lane_count, length }

test "every cell can be typed as it's shown" {
  spot = Spot { lane: each(0..lane_count), column: each(0..length) }
  expect parse(spot.name()) == :place(spot)
}

expect parse("  C3\t") == :place(Spot { lane: 2, column: 2 })
expect parse("") == :board
expect parse("Quit") == :quit

test "anything else is refused" {
  line =
    each("a", "a0", "a11", "f1", "a-1", "a+1", "3c", "é1", "aé", "a1 b2", "a99999999999999999999")
  expect parse(line) fails :unknown
}

test "no line causes a panic" (line: Text) {
  _ = parse(line) catch _ { return }
}
