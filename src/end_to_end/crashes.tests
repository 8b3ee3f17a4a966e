// The program is killed, its power is cut and its disk fails while it keeps a game.
import server/scenarios { read_file, run_command }
import ../helpers/machine { on_machine, printed_by }

const arguments = "--river 7 --black human --brown easy"
const easy_heading = "river 7\nblack human\nbrown easy\n"

// On a terminal, each line is seen as soon as it's printed.
fn seen_despite_faults(options: Str, typed: Str) -> Text {
  simulate(() => run_command("{arguments} {options}", input: typed, has_terminal: true).stdout)
}

// How many moves had been announced by the last one that came with no warning.
fn moves_promised(seen: Str) -> Int {
  var announced = 0, promised = 0, is_warned = false
  for line in seen.lines() {
    if line.contains(" plays ") {
      announced += 1
      if not is_warned { promised = announced }
    }

    is_warned = line.starts_with("Couldn't save to ")
  }

  promised
}

// The file has to be the whole record of the game up to some move, and at least `count` moves in.
fn expect_kept(name: Str, count: Int) {
  kept = read_file(name) else panic("{name} was lost")
  wholes = ["", "e5\n", "e5 e4\n", "e5 e4\na3\n"].map(moves => easy_heading + moves)
  expect wholes[count..].has(kept)
}

test "whatever fails, a new game's record is whole and has every move that was seen"
    with scenarios {
  on_machine(() => {
    promised = moves_promised(seen_despite_faults("--game g.txt", "e5\nq\n"))
    if promised > 0 or read_file("g.txt") is not none { expect_kept("g.txt", promised) }
  })
}

test "whatever fails, a game that's taken up loses nothing, and can be taken up again"
    with scenarios {
  on_machine(() => {
    _ = printed_by("{arguments} --game g.txt")
    expect_kept("g.txt", moves_promised(seen_despite_faults("--game g.txt", "e5\nq\n")))
    expect printed_by("--game g.txt").contains("Taken up after ")
  })
}

test "whatever fails, save leaves the game in the file that it last named" with scenarios {
  on_machine(() => {
    _ = printed_by("{arguments} --game g.txt")
    seen = seen_despite_faults("--game g.txt", "save h.txt\ne5\nq\n")
    expect_kept(
      if seen.contains("Saved to h.txt.") { "h.txt" } else { "g.txt" },
      moves_promised(seen),
    )
  })
}

// A search of all faults would also fail the removal, and no program could leave nothing then.
test "a save that fails at its very end leaves no file, and can be tried again" with scenarios {
  fault = each("Disk.sync_yielding, 1", "Disk.sync_yielding, 2", "Disk.close, 1")
  on_machine(() => {
    seen = simulate(
      replay: "error({fault}, failed(other))",
      () => printed_by(arguments, "save h.txt\nsave h.txt\n"),
    )
    expect seen.count("Couldn't save to h.txt.") == 1 and seen.count("Saved to h.txt.") == 1
  })
}

test "a write that fails at any step isn't later taken for someone else's" with scenarios {
  fault = each("Disk.sync_yielding, 3", "Disk.sync_yielding, 4")
  on_machine(() => {
    seen = simulate(
      replay: "error({fault}, failed(other))",
      () => printed_by("{arguments} --game g.txt", "e5\n"),
    )
    expect seen.contains("Couldn't save to g.txt.\nBlack plays e5.")
    expect seen.count("Couldn't save") == 1 and read_file("g.txt") == "{easy_heading}e5 e4\na3\n"
  })
}

// The sync is the one after the record is in place, and the read is the look that follows it.
test "a record that can't be read back after a failed write counts as something else"
    with scenarios {
  on_machine(() => {
    seen = simulate(
      replay: "error(Disk.sync_yielding, 4, failed(other)), error(Fs.read, 5, failed(other))",
      () => printed_by("--river 7 --brown human --game g.txt", "e5\na1\n"),
    )
    expect seen.contains("Couldn't save to g.txt.\nBlack plays e5.")
    expect seen.contains("to g.txt, which now holds something else.\nBrown plays a1.")
  })
}

test "a new file that can't be read back after a failed save isn't removed" with scenarios {
  on_machine(() => {
    seen = simulate(
      replay: "error(Disk.sync_yielding, 2, failed(other)), error(Fs.read, 1, failed(other))",
      () => printed_by(arguments, "save h.txt\nsave h.txt\n"),
    )
    expect seen.lines().filter(line => line.contains("h.txt"))
      == ["Couldn't save to h.txt.", "h.txt already exists."]
  })
}
