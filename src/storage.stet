// Records in files. A file goes by the name that the player gave it.
//
// A file is read for one of two reasons: to get a game from it, with `read_to_parse`, or to see
// what's there before or after a write, with `read_to_compare`.
import file_changes { Snapshot }
import io
import system
import ./record { Flaw, Record }

// No file is read past this, and a longer one isn't taken for a record.
pub const most_bytes = 10_000

pub data BadRecord { name: Text, problem: Problem }
pub type Problem = too_large | flawed(Flaw)

// A kept file wasn't written, since it holds something that this sitting didn't read or put there.
pub data HoldsOther {}

// The file that a game is kept in.
pub type KeptFile {
  pub readonly name: Text,
  known: List<u8>?,  // What this sitting took its game up from, or last put there.
}

// Returns the game in a file that has to exist, and won't be written.
pub fn load(name: Str) -> Record { parse(name, read_to_parse(name)) }

// Returns the file to keep a game in, and the game that's there, if there's one.
pub fn open(name: Str) -> (KeptFile, Record?) {
  claim if succeeds {
    result.0.name == name
      and if result.0.known is some(known) { io.read returned known } else { result.1 is none }
  }

  bytes = read_to_parse(name) catch io.Error { reason: :missing | :not_folder, .. } {
    return (KeptFile { name, known: none }, none)
  }

  (KeptFile { name, known: bytes }, parse(name, bytes))
}

// Reads whatever the player named, even a pipe. A missing file fails with an `io.Error`.
fn read_to_parse(name: Str) -> List<u8> {
  io.read(path(name), most_bytes) catch io.Error { reason: :too_large, .. } {
    fail BadRecord { name, problem: :too_large }
  }
}

fn parse(name: Str, bytes: [u8]) -> Record {
  record.parse(bytes.utf8_lossy()) catch flaw { fail BadRecord { name, problem: :flawed(flaw) } }
}

// Whatever stops this, the file has the old record or the new one, and never a part.
pub fn KeptFile.write(edit self, kept: Record) {
  // It only asks to replace what the sitting knows, or to fill a name that's free.
  claim before Snapshot.replace_if_unchanged(expected, _, _, _) {
    expected.bytes is none or expected.bytes == old @known
  }

  // It only comes to know a record that it tried to write, and not whatever it finds there.
  claim @known == old @known
    or any Snapshot.replace_if_unchanged(_, _, written, _) returned _ { @known == written }
    or any Snapshot.replace_if_unchanged(_, _, written, _) failed _ { @known == written }

  // If it succeeds, the record was written, and the next write will know it.
  claim if succeeds {
    any Snapshot.replace_if_unchanged(_, _, written, _) returned _ {
      written == kept.text().bytes and @known == written
    }
  }

  (file, bytes) = (path(@name), kept.text().into_bytes())
  found = read_to_compare(file)
  if found is not none and found != @known { fail HoldsOther {} }

  // This looks again just before it writes, and takes turns with other sittings.
  Snapshot { bytes: found }.replace_if_unchanged(file, bytes) catch error {
    if error.reason == :changed { fail HoldsOther {} }

    // A disk can fail after the record is in place, and the next write has to know it. If this
    // look fails too, its failure is the one that's passed on, and the record stays unknown. So if
    // it is in place, later writes take it for something else.
    if read_to_compare(file) == bytes { @known = bytes }
    fail error
  }

  @known = bytes
}

// Fails with `:exists` if the name is taken, even by a sitting that saves just then.
pub fn write_new(name: Str, kept: Record) -> KeptFile {
  claim if succeeds {
    any io.save_new(_, written, _) returned _ { result.name == name and result.known == written }
  }

  (file, bytes) = (path(name), kept.text().into_bytes())
  if io.exists(file) { fail io.error(file, :exists) }
  io.save_new(file, bytes) catch error {
    // A disk can fail after the file has its name, and a failed save has to change nothing. If
    // this look or the removal fails too, that failure is passed on, and any file stays there.
    if error.reason != :exists and read_to_compare(file) == bytes { io.remove(file) }
    fail error
  }

  KeptFile { name, known: bytes }
}

// Returns none if the file is missing. One that's too large, or a device, can't be a record that
// this sitting wrote, so it fails with `HoldsOther`. A device or a pipe isn't read, as that could
// wait forever.
fn read_to_compare(file: Path) -> List<u8>? {
  match (try io.stat(file)).kind {
    :file => io.read(file, most_bytes) catch io.Error { reason: :too_large, .. } {
      fail HoldsOther {}
    }
    :char_device | :block_device => fail HoldsOther {}
    else => fail io.error(file, :not_file)
  }
}

// Only the player names a file, and it may be anywhere that they can write.
fn path(name: Str) -> Path { system.any_path(name) }
