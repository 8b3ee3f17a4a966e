// Records in files. A file goes by the name that the player gave it.
import io
import system
import ./record { Flaw, Record, most_bytes }

pub data BadRecord { name: Text, flaw: Flaw }

pub fn load(name: Str) -> Record {
  bytes = io.read(path(name), most_bytes) catch io.Error { reason: :too_large, .. } {
    fail BadRecord { name, flaw: :too_large }
  }

  record.parse(bytes.utf8_lossy()) catch flaw { fail BadRecord { name, flaw } }
}

pub fn load_if_present(name: Str) -> Record? {
  load(name) catch io.Error { reason: :missing | :not_folder, .. } { return none }
}

// Whatever stops this, the file has the old record or the new one, and never a part.
pub fn save(name: Str, kept: Record) { io.save(path(name), kept.text()) }

// The same, but fails with `:exists` if the name is taken, even by a sitting that saves just then.
pub fn save_new(name: Str, kept: Record) {
  (file, text) = (path(name), kept.text())
  if io.exists(file) { fail io.error(file, :exists) }
  io.save_new(file, text) catch error {
    // A disk can fail after the file has its name, and a failed save has to change nothing.
    if error.reason != :exists and io.read(file, most_bytes) == text.bytes { io.remove(file) }
    fail error
  }
}

// Only the player names a file, and it may be anywhere that they can write.
fn path(name: Str) -> Path { system.any_path(name) }
