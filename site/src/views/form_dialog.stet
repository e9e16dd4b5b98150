// The frame that the longer forms share.
import widgets/dialog

// A stray click outside doesn't close it, and Escape asks first, since either would lose what has
// been typed.
pub view FormDialog(
  title: Str,
  problem: Text?,
  is_changed: Bool,
  accept: Str = "Save",
  decline: Str = "Cancel",
  on.save,
  on.close,
  children: view(),
) {
  action escape() {
    skip if running

    if not is_changed
        or await dialog.confirm(
          "Discard what you've typed?",
          accept: "Discard",
          decline: "Keep editing",
          is_destructive: true,
        ) {
      await on.close()
    }
  }

  <dialog.AlertDialog aria-label={title} class="entry" on.close={escape()}>
    <form on.submit={on.save()}>
      <h2>{title}</h2>
      children()
      if problem is some(message) { <p class="alert danger problem" role="alert">{message}</p> }
      <footer>
        <button type="button" on.click={on.close()}>{decline}</button>
        <button class="primary">{accept}</button>
      </footer>
    </form>
  </dialog.AlertDialog>
}
