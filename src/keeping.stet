// Keeps a game in a file while it's played, and tells the player when that fails.
import io
import ./record { Record }
import ./storage { HoldsOther, KeptFile }

// A kept game is unsaved if the latest try to write its file failed.
pub type Keeping = not_kept | kept(file: KeptFile, is_unsaved: Bool)

pub fn Keeping.is_unsaved(self) -> Bool { self is :kept(_, true) }

// Brings a kept game's file up to date. Returns whether the record was written.
pub fn Keeping.keep(edit self, record: Record) -> Bool {
  claim before KeptFile.write(written, _) { (old self).file_name() == written.name }

  :kept(file, is_unsaved) = edit self else return false
  file.write(record) catch error {
    report_unsaved(file.name, holds_other: error is HoldsOther(_))
    is_unsaved = true
    return false
  }

  is_unsaved = false
  true
}

// Carries out the player's `save` command.
pub fn Keeping.save(edit self, name: Str, record: Record) {
  // It only replaces the file that the game is kept under, and only moves to one that it wrote.
  claim before KeptFile.write(replaced, _) { (old self).file_name() == replaced.name }
  claim @file_name()
    == if storage.write_new(name) returned _ { name } else { (old self).file_name() }

  is_same_name = self is :kept(file, _) and file.name == name
  is_written = if is_same_name { @keep(record) } else { @move_to(name, record) }
  if is_written { Console.print("Saved to {name}.") }
}

// Keeps the game in a new file from now on. Returns false, and changes nothing, if that fails.
fn Keeping.move_to(edit self, name: Str, record: Record) -> Bool {
  file = storage.write_new(name, record) catch error {
    if error is io.Error { reason: :exists, .. } {
      Console.print("{name} already exists.")
    } else {
      report_unsaved(name)
    }

    return false
  }

  self = :kept(file, is_unsaved: false)
  true
}

fn report_unsaved(name: Str, holds_other: Bool = false) {
  why = if holds_other { ", which now holds something else" } else { "" }
  Console.print("Couldn't save to {name}{why}.")
}

pub spec fn Keeping.file_name(self) -> Str? {
  if self is :kept(file, _) { file.name } else { none }
}
