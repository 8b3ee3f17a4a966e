// One sitting at the terminal: it asks for moves, and tells the players what happens.
import io
import system { Stdout }
import ./board { Color, Spot }
import ./command { Command, Mistake }
import ./computer { Depth }
import ./game { Refusal }
import ./keeping { Keeping }
import ./player { Player }
import ./record { Record }
import ./river { Shift }
import ./storage { KeptFile }
import ./view

const help: Str = embed "help.txt"

// A hint is the move that the hard level would play.
const hint_depth: Depth = Player.hard.depth else panic("hard is a computer level")

// The three ways to start playing. Another line starts from an earlier round of a recorded game,
// and leaves that game's file alone.
pub type Start = new_game(kept_in: KeptFile?) | taken_up(kept_in: KeptFile) | another_line

type Session { record: Record, keeping: Keeping }

// Plays one game, until it ends or the player leaves.
pub fn run(take record: Record, take start: Start) {
  // This may write a file, so a finished game has to go to `show_finished`.
  proved require not record.game.is_finished()

  // Nothing that's been printed is held back while the computer thinks.
  claim before computer.choose(_, _, _) {
    after Console.print(_) returned _ { Stdout.flush called }
  }

  // Whatever is played or taken back, the computer thinks about a game of the chosen length, and
  // that game only ends once each player has added a patch for each of its rounds.
  spec rounds = (old record).game.rounds
  claim before computer.choose(now, _, _) { now.rounds == rounds }
  claim before Session.finish(ended) {
    ended.record.game.river.black.placed == rounds
      and ended.record.game.river.brown.placed == rounds
  }

  // If the game is unsaved at its result, the player is asked for another line.
  claim after Session.finish(ended) returned _ {
    ended.keeping is not :kept(_, is_unsaved: true) or io.Reader.read_line called
  }

  // Nothing else announces a move, or writes a file.
  claim never uses announce except [Session.play]
  claim never uses files except [files.read, Keeping.keep, Keeping.save]

  greet(record, is_taken_up: start is not :new_game(_))
  var session = Session { record, keeping: keeping_from(start) }, input = io.stdin()
  _ = session.keeping.keep(session.record)
  while session.record.game.to_move() is some(color) {
    invariant session.record.game.rounds == rounds

    if session.record.player(color).depth is some(depth) {
      session.take_computer_turn(color, depth)
    } else if not session.take_human_turn(color, edit input) {
      Console.print("The game is left unfinished.")
      return
    }
  }

  session.finish()
  session.offer_to_save(edit input)
}

// Goes straight to a finished game's ending.
pub fn show_finished(take record: Record) {
  proved require record.game.is_finished()

  // Looking at a finished game writes no file.
  claim never uses files

  // As in `run`, the game only ends once each player has added a patch for each of its rounds.
  spec rounds = (old record).game.rounds
  claim before Session.finish(ended) {
    ended.record.game.river.black.placed == rounds
      and ended.record.game.river.brown.placed == rounds
  }

  greet(record, is_taken_up: true)
  Session { record, keeping: :not_kept }.finish()
}

fn greet(record: Record, is_taken_up: Bool) {
  Console.print("Where Two Rivers Meet, on river {record.river_number}. Type help for the rules.")
  Console.print(
    "{view.label(:black)}: {record.black.name}. {view.label(:brown)}: {record.brown.name}."
  )
  if is_taken_up {
    Console.print("Taken up after {record.moves.size.with_noun("move", "moves")}.")
  }
}

fn keeping_from(take start: Start) -> Keeping {
  match start {
    :new_game(some(file)) | :taken_up(file) => :kept(file, is_unsaved: false)
    :new_game(none) | :another_line => :not_kept
  }
}

fn Session.take_computer_turn(edit self, color: Color, depth: Depth) {
  claim @record.game.rounds == old @record.game.rounds

  // With nobody to prompt, show each round to whoever is watching.
  if @record.black != :human and @record.brown != :human and @record.game.turns % 2 == 0 {
    @show_position()
  }

  spot = @think(depth)
  @play(color, spot) catch _ { panic("the computer's move was refused") }
}

// A search can be slow, and output to a pipe or a file would wait for it, or be lost to Ctrl-C.
fn Session.think(self, depth: Depth) -> Spot {
  _ = Stdout.flush()  // If output is lost, the runtime reports that at exit.
  computer.choose(@record.game, depth, @record.river_number)
}

// Answers commands until one changes the game. Returns false if the player leaves.
fn Session.take_human_turn(edit self, color: Color, edit input: io.Reader) -> Bool {
  claim @record.game.rounds == old @record.game.rounds

  @show_position()
  loop {
    Console.print("{view.label(color)} to play, {view.turn_order(@record.game)}.")
    {
      match read_command(edit input) {
        :place(spot) => {
          @play(color, spot)
          return true
        }
        :preview(trial, count) => {
          start = if trial is some(spot) { @record.game.trial(spot) } else { @record.game.river }
          Console.print(view.preview(start, count))
        }
        :hint => Console.print("Try {@think(hint_depth).name()}.")
        :undo => if @undo() { return true }
        :save(name) => @keeping.save(name, @record)
        :board => @show_position()
        :help => Console.print(help)
        :quit => return false
      }
    } catch problem {
      Console.print(match problem {
        Mistake(mistake) => mistake.message
        Refusal(refusal) => view.explanation(refusal)
        io.Error(error) => fail error
      })
    }
  }
}

// Waits for the player's next line. The end of input counts as `quit`.
fn read_command(edit input: io.Reader) -> Command {
  line = input.read_line() else return :quit
  command.parse(system.decode_file_name(line))
}

fn Session.show_position(self) {
  Console.print("\nRound {@record.game.round()} of {@record.game.rounds}")
  Console.print(view.position(@record.game.river))
  Console.print(view.accounts(@record.game.river))
}

fn Session.play(edit self, color: Color, spot: Spot) {
  // A move isn't shown until it's in the file, or the player has been told that saving failed. So a
  // kill can't lose a move that's been seen.
  claim before announce(_, _, _) {
    if (old @keeping).file_name() is some(name) {
      keeping.report_unsaved(name) called
        or any KeptFile.write(file, kept) returned _ {
          file.name == name and kept.moves == old @record.moves + [spot]
        }
    }
  }

  // A kept game counts as unsaved just when this move didn't reach its file.
  claim if succeeds and old @keeping is not :not_kept {
    (@keeping is :kept(_, is_unsaved: true)) == (KeptFile.write never returned _)
  }

  ending = @record.play(spot)
  _ = @keeping.keep(@record)
  announce(color, spot, ending)
}

fn announce(color: Color, spot: Spot, ending: Shift?) {
  Console.print("{color.title} plays {spot.name()}.")
  if ending is some(shift) { report(shift) }
}

fn Session.undo(edit self) -> Bool {
  earlier = @record.undone() else {
    Console.print("There's no move to take back.")
    return false
  }

  @record = earlier
  _ = @keeping.keep(@record)
  Console.print("The move is taken back.")
  true
}

fn Session.finish(self) {
  Console.print("\nThat was the last round. The river runs on until it's clear.")
  var last = @record.game
  while last.run_on() is some(shift) { report(shift) }
  Console.print("\n{view.accounts(last.river)}")
  Console.print(view.outcome(last))
}

// Gives an unsaved game a last chance, until it's saved or the player leaves.
fn Session.offer_to_save(edit self, edit input: io.Reader) {
  // It only gives up on an unsaved game when the player leaves.
  claim if succeeds and old @keeping is :kept(_, is_unsaved: true) {
    KeptFile.write returned _
      or storage.write_new returned _
      or command.parse returned :quit
      or io.Reader.read_line returned none
  }

  while @keeping.is_unsaved() {
    Console.print("This game isn't saved. Type save FILE to keep it, or quit.")
    typed = read_command(edit input) catch Mistake(mistake) {
      if mistake == :no_file { Console.print(mistake.message) }
      continue
    }

    match typed {
      :save(name) => @keeping.save(name, @record)
      :quit => return
      else => {}
    }
  }
}

// A capture gets a picture, since the board has no trace of it afterward.
fn report(shift: Shift) {
  Console.print("The river shifts.{view.events(shift)}")
  if shift.absorbed.any(row => row.has(true)) { Console.print(view.shift_picture(shift)) }
}
