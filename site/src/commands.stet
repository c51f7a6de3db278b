// What the game's buttons and keys do. Both come from one table, so they can't disagree.
import browser
import widgets/shortcuts
import ./panels
import ./play

pub table Command | label: Str   | keys: Str | key_name: Str {
  swap            | "Swap"       | "space"   | "Space"
  turn_back       | "Turn back"  | "left"    | "←"
  pause           | "Pause"      | "p"       | "P"
  turn_ahead      | "Turn ahead" | "right"   | "→"
  undo            | "Undo"       | "u"       | "U"
  restart         | "Restart"    | "r"       | "R"
  hint            | "Hint"       | "h"       | "H"
}

pub const all_shortcuts =
  Command.all.map(id => shortcuts.Command { id, label: id.label, keys: id.keys })

var listener = shortcuts.Listener()

pub fn run(command: Command) {
  match command {
    :swap => if play.is_over { play.next_round() } else { play.swap() }
    :turn_back => play.turn_back()
    :pause => play.toggle_pause()
    :turn_ahead => play.turn_ahead()
    :undo => play.undo()
    :restart => play.restart()
    :hint => play.show_hint()
  }
}

pub fn press_key(event: KeyEvent) {
  // The task below takes Space.
  if event.key == " " { return }
  command = @listener.press(event, all_shortcuts) else return

  // A held arrow turns the wheels as fast as they can follow. Any other key acts once.
  may_repeat = command is :turn_ahead | :turn_back and not play.motion.is_catching_up()
  if may_repeat or not event.repeat { run(command) }
}

// Outside a dialog, Space presses the big button or none. This listens to the whole document,
// because Stet's notice of a failed save has a button that's outside the page's view.
task keep_space_for_the_big_button {
  document.on_keydown(event => {
    if not is_space_in_game(event) { return }
    event.prevent_default()

    // A held Space mustn't run up swaps.
    if not (event.repeat or event.ctrl_key or event.alt_key or event.meta_key) { run(:swap) }
  })

  // Letting go of Space would press a button that the mouse is holding down.
  document.on_keyup(event => if is_space_in_game(event) { event.prevent_default() })
}

// On some keyboards, Shift or Alt makes the space bar type another character.
fn is_space_in_game(event: KeyboardEvent) -> Bool {
  (event.key == " " or event.code == "Space") and panels.current is none
}
