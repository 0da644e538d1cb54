// The dialog that every form is in, with its alert and its buttons.
import widgets/dialog

// `intro` goes above the form, and `other_buttons` before Cancel. The caller's `on.submit` goes to
// the form, which takes no second press while that's waiting.
pub view FormDialog(
  title: Str,
  problem: Text?,
  intro: view(),
  children: view(),
  other_buttons: view(),
  on.close,
  ...form,
) {
  // A stray click outside doesn't close an AlertDialog, so it can't lose what's been typed.
  <dialog.AlertDialog aria-labelledby="form-title" on.close={on.close()}>
    <h2 id="form-title">{title}</h2>
    intro()
    <form ...>
      children()
      if problem is some(text) { <p class="alert danger" role="alert">{text}</p> }
      <footer>
        other_buttons()
        <button type="button" on.click={on.close()}>"Cancel"</button>
        <button class="primary">"Save"</button>
      </footer>
    </form>
  </dialog.AlertDialog>
}
