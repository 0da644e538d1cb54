// The field for a stage's odds. It shows what's being typed, or else the odds that are in force.
import browser
import widgets/toasts
import ../rules/stage { Percent, Stage }
import ../state/edits
import ./undo_buttons { step_in_field, take_step }

data Typing { text: Text, is_undone: Bool = false }

pub view OddsField(stage: Stage, chance: Percent) {
  var typing: Typing? = none

  live typed: Text? = if @typing is some(typing) and not typing.is_undone {
    typing.text
  } else {
    none
  }

  fn enter() {
    if @typed is some(typed) { put_in_force(stage, typed) }
    @typing = none
  }

  fn hear_key(key: KeyEvent) {
    step = step_in_field(key) else return
    if edit @typing is some(typing) { typing.is_undone = step == :undo } else { take_step(step) }
  }

  // The browser sends no change for text that Redo has put back, so Enter and leaving count too.
  // Its own Undo would bring back odds that aren't in force, even from another field.
  <input
    inputmode="numeric"
    aria-label="Odds for {stage.label}"
    value={@typed else "{chance}"}
    on.input={@typing = Typing { text: value }}
    on.change={enter()}
    on.keydown.enter={enter()}
    on.blur={enter()}
    on.keydown={hear_key(event)}
    on.beforeinput={if event.input_type.starts_with("history") { event.prevent_default() }}
  />
}

fn put_in_force(stage: Stage, typed: Str) {
  if typed.replace("%", "").trim().to_int() is some(number) and Percent.of(number) is some(odds) {
    _ = edits.set_odds(stage, odds)
  } else {
    toasts.show("Odds are a whole number from 0 to 100.", kind: :warning)
  }
}
