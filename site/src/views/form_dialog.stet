// The frame that the page's dialogs share.
import widgets/dialog
import ../desk

// A click outside does nothing, so that a form that's half filled isn't lost by accident.
pub view FormDialog(title: Str, accept: Str, on.accept, children: view()) {
  <dialog.AlertDialog role="dialog" aria-label={title} on.close={desk.close_form()}>
    <form on.submit={on.accept()}>
      <h2>{title}</h2>
      children()
      <footer>
        <button class="primary">{accept}</button>
        <button type="button" on.click={desk.close_form()}>"Cancel"</button>
      </footer>
    </form>
  </dialog.AlertDialog>
}
