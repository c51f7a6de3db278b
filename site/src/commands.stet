// What the game's buttons and keys do. Both come from one table, so they can't disagree.
import widgets/shortcuts
import ./play

pub table Command | label: Str   | keys: Str | key_name: Str {
  swap            | "Swap"       | "space"   | "Space"
  turn_back       | "Turn back"  | "left"    | "←"
  pause           | "Pause"      | "p"       | "P"
  turn_ahead      | "Turn ahead" | "right"   | "→"
  undo            | "Undo"       | "u"       | "U"
  restart         | "Restart"    | "r"       | "R"
  hint            | "Hint"       | "h"       | "H"
}

pub const all_shortcuts =
  Command.all.map(id => shortcuts.Command { id, label: id.label, keys: id.keys })

var listener = shortcuts.Listener()

pub fn run(command: Command) {
  match command {
    :swap => if play.is_over { play.next_round() } else { play.swap() }
    :turn_back => play.turn_back()
    :pause => play.toggle_pause()
    :turn_ahead => play.turn_ahead()
    :undo => play.undo()
    :restart => play.restart()
    :hint => play.show_hint()
  }
}

pub fn press_key(event: KeyEvent) {
  command = @listener.press(event, all_shortcuts) else return

  // A held arrow turns the wheels as fast as they can follow. A held Space mustn't run up swaps.
  may_repeat = command is :turn_ahead | :turn_back and not play.motion.is_catching_up()
  if may_repeat or not event.repeat { run(command) }
}
