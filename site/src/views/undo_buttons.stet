// Undo and Redo, as buttons and as keys.
import icons { Icon }
import widgets/shortcuts { Command, Listener }
import ../state/history

pub type Step = undo | redo

const commands: List<Command<Step>> = [
  Command { id: :undo, label: "Undo", keys: "mod+z" },
  Command { id: :redo, label: "Redo", keys: "mod+shift+z" },
]

var listener = Listener()

pub fn hear_key(key: KeyEvent) {
  if @listener.press(key, commands) is some(step) { take_step(step) }
}

// `hear_key` leaves a field its keys. This is for one that wants them, in place of the browser's
// Undo.
pub fn step_in_field(key: KeyEvent) -> Step? {
  @listener.press(KeyEvent { ..key, in_text_field: false }, commands)
}

pub fn take_step(step: Step) {
  match step {
    :undo => history.undo()
    :redo => history.redo()
  }
}

pub view UndoButtons() {
  <button
    class="ghost icon"
    aria-label="Undo"
    data-tip="Undo"
    disabled={not history.can_undo}
    on.click={history.undo()}
  >
    <Icon name={icons.undo_2}/>
  </button>
  <button
    class="ghost icon"
    aria-label="Redo"
    data-tip="Redo"
    disabled={not history.can_redo}
    on.click={history.redo()}
  >
    <Icon name={icons.redo_2}/>
  </button>
}
