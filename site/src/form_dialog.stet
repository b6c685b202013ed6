// The frame and the buttons of a dialog that holds a form.
import widgets/dialog

// A click outside does nothing, so that a slip of the mouse can't throw away what was typed.
pub view FormDialog(title: Str, children: view(), on.close) {
  <dialog.AlertDialog class="form-dialog" aria-label={title} on.close={on.close()}>
    <div class="stack">
      <h2>{title}</h2>
      children()
    </div>
  </dialog.AlertDialog>
}

pub view Buttons(accept: Str, on.cancel) {
  <footer>
    <button type="button" on.click={on.cancel()}>"Cancel"</button>
    <button class="primary">{accept}</button>
  </footer>
}
