// Hears the keys, and runs the commands that the table in commands.stet gives them. Space takes
// more care than the rest, since a browser also uses it to press whichever button has the focus.
import browser
import widgets/shortcuts
import ./commands { Command, all_shortcuts }
import ./panels
import ./play

const space_command = Command.all.first_where(it => it.keys == "space") else panic("none has Space")

var listener = shortcuts.Listener()

// On some keyboards, Shift or Alt makes the space bar type another character.
fn is_space(key: Str, code: Str) -> Bool { key == " " or code == "Space" }

// A held key acts once, unless its command repeats, and then only as fast as the wheels can follow.
fn press(command: Command, is_repeat: Bool) {
  if is_repeat and (not command.repeats or play.motion.is_catching_up()) { return }
  commands.run(command)
}

// This takes every key but Space. A key that's pressed in a dialog never gets here.
pub fn press_in_game(event: KeyEvent) {
  if is_space(event.key, event.code) { return }
  if @listener.press(event, all_shortcuts) is some(command) { press(command, event.repeat) }
}

// If the Space that opened a dialog is still held, its repeats mustn't press Close.
pub fn press_in_dialog(event: KeyEvent) {
  if is_space(event.key, event.code) and event.repeat and not event.in_text_field {
    event.prevent_default()
  }
}

// Outside a dialog, Space runs its command or does nothing. This listens to the whole document,
// because Stet's notice of a failed save has a button that's outside the page's view.
task take_space_in_game {
  document.on_keydown(event => {
    if not is_space_in_game(event) { return }
    event.prevent_default()
    if not (event.ctrl_key or event.alt_key or event.meta_key) {
      press(space_command, event.repeat)
    }
  })

  // Letting go of Space would press a button that the mouse is holding down.
  document.on_keyup(event => if is_space_in_game(event) { event.prevent_default() })
}

fn is_space_in_game(event: KeyboardEvent) -> Bool {
  is_space(event.key, event.code) and panels.current is none
}
