// The pieces that every form is made from.
import widgets/dialog

// A stray click outside it does nothing, so a form that's half filled in isn't lost.
pub view FormDialog(title: Str, children: view(), on.close, ...dialog.AlertDialog) {
  <dialog.AlertDialog role="dialog" aria-label={title} on.close={on.close()} ...>
    <h2>{title}</h2>
    children()
  </dialog.AlertDialog>
}

pub view FormButtons(problem: Text?, children: view(), on.cancel) {
  if problem is some(message) { <p class="alert danger" role="alert">{message}</p> }
  <footer>
    children()
    <button type="button" on.click={on.cancel()}>"Cancel"</button>
    <button class="primary">"Save"</button>
  </footer>
}
