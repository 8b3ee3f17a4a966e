// Works out what a sitting should reply and write while others change its files, and checks the
// real program against that. It uses nothing from keeping.stet or storage.stet.
import server/scenarios { HostProcess, main_host, read_file, remove_file, write_file }
import ../game { Round }
import ../helpers/machine { make_folder, offer, on_machine, rename, reply_to, start_sitting }
import ../record { Record }

pub type Name = g | h

// What someone else may put in a file. The last four are easily taken for the sitting's own.
pub type Contents = nothing | shopping_list | huge | last_known | respelled | game_now | game_next

// The files are on a drive, which may be unplugged, or may deny access to them.
pub type Drive = ready | unplugged | denying

pub type Step = move | undo | save(Name) | put(Name, Contents) | remove(Name) | drive(Drive)

pub type Start = new_game | taken_up | unplugged_over_a_game

// What should be so. `known` is what the sitting last read from its kept file, or put there.
data World {
  record: Record,
  kept_as: Name = :g,
  known: Text? = none,
  files: Map<Name, Text> = Map(),
  drive: Drive = :ready,
  is_saved: Bool = false,  // Whether the latest write of the kept file worked.
}

fn World.real_name(self, name: Name) -> Text {
  "{if @drive == :unplugged { "away" } else { "usb" }}/{name.name}"
}

// Returns the warning that's due, if there's one.
fn World.keep(edit self) -> Text {
  @is_saved = false
  if @drive != :ready { return "Couldn't save to usb/{@kept_as.name}.\n" }
  if @files.has(@kept_as) and @files.get(@kept_as) != @known {
    return "Couldn't save to usb/{@kept_as.name}, which now holds something else.\n"
  }

  @files[@kept_as] = @record.text()
  @known = @record.text()
  @is_saved = true
  ""
}

fn World.save(edit self, name: Name) -> Text {
  if name != @kept_as {
    if @drive != :ready { return "Couldn't save to usb/{name.name}.\n" }
    if @files.has(name) { return "usb/{name.name} already exists.\n" }
    @kept_as = name
  }

  warning = @keep()
  if warning == "" { "Saved to usb/{name.name}.\n" } else { warning }
}

fn World.text_of(self, contents: Contents) -> Text {
  known = @known else ""
  var next = @record
  if next.game.moves().first() is some(spot) { _ = next.play(spot) }
  match contents {
    :nothing => ""
    :shopping_list => "milk\n"
    :huge => known + " ".repeat(10_001)
    :last_known => known
    :respelled => known.replace("\n", " ")
    :game_now => @record.text()
    :game_next => next.text()
  }
}

fn World.set_drive(edit self, drive: Drive) {
  if @drive == :unplugged { rename("away", "usb") }
  if drive == :unplugged { rename("usb", "away") }
  @drive = drive
}

fn deny_access(is_denied: Bool) {
  main_host()
    .edit_disk((edit disk) => disk.denied = if is_denied { ["usb/g", "usb/h"] } else { [] })
}

fn World.put(edit self, name: Name, text: Str) {
  write_file(@real_name(name), text)
  @files[name] = text
}

fn World.expect_reply(self, sitting: HostProcess, line: Str, start: Str) {
  deny_access(@drive == :denying)
  expect reply_to(sitting, line).starts_with(start)
  deny_access(false)
}

fn World.take_step(edit self, sitting: HostProcess, step: Step) {
  match step {
    :move => {
      color = @record.game.to_move() else return
      spot = @record.game.moves()[0]
      _ = @record.play(spot)
      warning = @keep()
      @expect_reply(sitting, spot.name(), "{warning}{color.title} plays {spot.name()}.\n")
    }
    :undo => {
      if @record.game.is_finished() { return @expect_reply(sitting, "undo", offer) }
      @record = @record.undone() else return
      warning = @keep()
      @expect_reply(sitting, "undo", "{warning}The move is taken back.\n")
    }
    :save(name) => {
      reply = @save(name)
      @expect_reply(sitting, "save usb/{name.name}", reply)
    }
    :put(name, contents) => @put(name, @text_of(contents))
    :remove(name) => if @files.swap_remove(name) is not none { remove_file(@real_name(name)) }
    :drive(drive) => @set_drive(drive)
  }
}

// Plays the steps, until they run out or the sitting should have ended.
pub fn expect_files_as_modeled(rounds: Round, start: Start, steps: [Step]) {
  on_machine(() => {
    var world = World { record: Record(7, :human, :human, rounds) }
    make_folder("usb")
    if start != :new_game {
      world.put(:g, "\u{feff}RIVER 7 black human brown human length {rounds}")
    }

    if start == :taken_up { world.known = world.files.get(:g) }
    if start == :unplugged_over_a_game { world.set_drive(:unplugged) }

    sitting = start_sitting("--river 7 --brown human --length {rounds} --game usb/g")
    expect sitting.stdout().contains(".\n{world.keep()}\nRound 1 ")

    for step in steps {
      world.take_step(sitting, step)
      for name in Name.all {
        expect read_file(world.real_name(name)) == world.files.get(name)
      }

      is_finished = world.record.game.is_finished()
      expect sitting.stdout().ends_with(offer) == (is_finished and not world.is_saved)
      expect (sitting.exit_code() is not none) == (is_finished and world.is_saved)
      if sitting.exit_code() is some(code) {
        expect code == 0 and read_file(world.real_name(world.kept_as)) == world.record.text()
        break
      }
    }
  })
}
