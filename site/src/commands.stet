// All that the game's buttons and keys can do. keys.stet says how the keys are heard.
import widgets/shortcuts
import ./play

// A command that repeats is run again while its key is held.
pub table Command | label: Str   | keys: Str | key_name: Str | repeats: Bool {
  swap_or_go_on   | "Swap"       | "space"   | "Space"       | false
  turn_back       | "Turn back"  | "left"    | "←"           | true
  pause           | "Pause"      | "p"       | "P"           | false
  turn_ahead      | "Turn ahead" | "right"   | "→"           | true
  undo            | "Undo"       | "u"       | "U"           | false
  restart         | "Restart"    | "r"       | "R"           | false
  hint            | "Hint"       | "h"       | "H"           | false
}

pub const all_shortcuts =
  Command.all.map(id => shortcuts.Command { id, label: id.label, keys: id.keys })

pub fn run(command: Command) {
  match command {
    :swap_or_go_on => if play.is_over { play.next_round() } else { play.swap() }
    :turn_back => play.turn_back()
    :pause => play.toggle_pause()
    :turn_ahead => play.turn_ahead()
    :undo => play.undo()
    :restart => play.restart()
    :hint => play.show_hint()
  }
}
