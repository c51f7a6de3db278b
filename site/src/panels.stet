// The dialogs that can cover the game. The wheels wait while one is open.
import icons { Icon }
import widgets/dialog

pub table Panel | title: Str {
  rounds        | "Rounds"
  maker         | "Your own words"
  help          | "How to play"
}

pub var current: Panel? = none

pub fn open(panel: Panel) { @current = panel }

pub fn close() { @current = none }

pub view PanelFrame(panel: Panel, children: view()) {
  <dialog.Dialog
    class="panel-{panel.name}"
    aria-label={panel.title}
    on.close={close()}
    on.keydown={ignore_held_space(event)}
  >
    <header>
      <h2>{panel.title}</h2>
      <button type="button" class="ghost icon" aria-label="Close" on.click={close()}>
        <Icon name={icons.x}/>
      </button>
    </header>
    children()
  </dialog.Dialog>
}

// If the Space that opened a panel is still held, its repeats mustn't press Close.
fn ignore_held_space(event: KeyEvent) {
  if event.key == " " and event.repeat and not event.in_text_field { event.prevent_default() }
}
