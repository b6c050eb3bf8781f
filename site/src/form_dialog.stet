import widgets/dialog

// A dialog with a heading, for a short form.
pub view FormDialog(title: Str, on.close, children: view()) {
  <dialog.Dialog aria-label={title} class="form-dialog" on.close={on.close()}>
    <h2>{title}</h2>
    children()
  </dialog.Dialog>
}

// These go inside the form, so that neither can be pressed while it's being sent.
pub view DialogButtons(accept: Str, on.cancel) {
  <footer>
    <button type="button" on.click={on.cancel()}>"Cancel"</button>
    <button class="primary">{accept}</button>
  </footer>
}
