// These tests look at games that are finished.
import server/scenarios { main_host, read_file, write_file }
import ./game { Round }
import ./helpers/machine { on_machine, printed_by }
import ./helpers/records { drawn_record, random_record }
import ./player { Player }

const only_shown: Str = embed "transcripts/only_shown.txt"

test "a finished game is shown with its recorded players, whatever the options say" with scenarios {
  on_machine(() => {
    write_file("Rescue.txt", drawn_record)
    expect printed_by("--game Rescue.txt --black hard --brown easy") == only_shown
    expect read_file("Rescue.txt") == drawn_record
  })
}

fn disk_changes() -> Int { main_host().edit_disk(disk => disk.changes_tried) }

test "looking at any finished game names its players, and doesn't touch the disk" (
  number: Int,
  rounds: Round,
  recorded: (Player, Player),
  asked: (Player?, Player?),
  is_untidy: Bool,
) with scenarios {
  var finished = random_record(number, 2 * rounds, rounds)
  (finished.black, finished.brown) = recorded
  text = if is_untidy { "\u{feff} {finished.text().upper_ascii()}\r\n" } else { finished.text() }
  black = asked.0.map(player => "--black {player.name}") else ""
  brown = asked.1.map(player => "--brown {player.name}") else ""
  on_machine(() => {
    write_file("done.txt", text)
    changes = disk_changes()
    printed = printed_by("--game done.txt {black} {brown}", "undo\nsave done.txt\nsave new.txt\n")
    expect printed.lines()[1] == "Black (X): {recorded.0.name}. Brown (O): {recorded.1.name}."
    expect read_file("done.txt") == text and disk_changes() == changes
  })
}
