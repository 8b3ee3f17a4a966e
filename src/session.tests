import system { FakeStdin, Stdin, Stdout }

// Standard output as a pipe or a file has it: what's printed is held back until it's flushed.
type Pipe { held: Text = "", delivered: List<Text> = [] }

Pipe is Console {
  fn print(edit self, text: Str) { @held += "{text}\n" }

  fn line(edit self, _line: LogLine) { panic("a sitting only prints") }
}

Pipe is Stdout {
  fn flush(edit self) -> Stdout.flush {
    @delivered.push(replace(edit @held, ""))
    :done
  }

  fn write(edit self, _data: [u8]) { panic("a sitting only prints") }

  fn write_unbuffered(edit self, _data: [u8], _more_ms: Int) -> Stdout.write_unbuffered {
    panic("a sitting only prints")
  }
}

with Console, Stdout = Pipe {}

test "a game that's watched through a pipe arrives a move at a time"
    with Stdin = FakeStdin.new("") {
  run(Record(7, :easy, :easy), :new_game(kept_in: none))
  expect Stdout.delivered.map(text => text.count(" plays ")) == [0] + List.filled(31, 1)
  expect Stdout.delivered[0].starts_with("Where Two Rivers Meet, on river 7.")
  expect Stdout.delivered[0].contains("Round 1 of 16")
}

test "nothing is held back while the computer thinks of a hint or a reply"
    with Stdin = FakeStdin.new("hint\nc3\n") {
  run(Record(1, :human, :easy), :new_game(kept_in: none))
  expect Stdout.delivered.map(text => text.lines().last() else "") == [
    "Black (X) to play, with one reply before the shift.",
    "Black plays c3.",
    "The river shifts.",
  ]
}
