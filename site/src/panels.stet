// The dialogs that can cover the game. The wheels wait while one is open.
import icons { Icon }
import widgets/dialog

pub table Panel | title: Str {
  rounds        | "Rounds"
  maker         | "Your own words"
  help          | "How to play"
}

pub var current: Panel? = none

pub fn open(panel: Panel) { @current = panel }

pub fn close() { @current = none }

pub view PanelFrame(panel: Panel, children: view(), on.keydown: KeyEvent) {
  <dialog.Dialog
    class="panel-{panel.name}"
    aria-label={panel.title}
    on.close={close()}
    on.keydown={on.keydown(event)}
  >
    <header>
      <h2>{panel.title}</h2>
      <button type="button" class="ghost icon" aria-label="Close" on.click={close()}>
        <Icon name={icons.x}/>
      </button>
    </header>
    children()
  </dialog.Dialog>
}
