// The frame that the longer forms share.
import widgets/dialog
import ../rules/book { Refusal }
import ../rules/typed { Mistake }
import ../rules/words

// It closes once `save` succeeds, and otherwise shows the problem. A stray click outside doesn't
// close it, and Escape asks first, since either would lose what has been typed.
pub view FormDialog(
  title: Str,
  is_changed: Bool,
  accept: Str = "Save",
  decline: Str = "Cancel",
  save: later nonblocking fn() fails Mistake | Refusal,
  on.close,
  children: view(),
) {
  var problem: Text? = none

  fn submit() {
    if words.problem_with(() => save()) is some(found) { @problem = found } else { on.close() }
  }

  action escape() {
    skip if running

    if not is_changed
        or await dialog.confirm(
          "Discard what you've typed?",
          accept: "Discard",
          decline: "Keep editing",
          is_destructive: true,
        ) {
      await on.close()
    }
  }

  <dialog.AlertDialog aria-label={title} class="entry" on.close={escape()}>
    <form on.submit={submit()}>
      <h2>{title}</h2>
      children()
      if @problem is some(message) { <p class="alert danger problem" role="alert">{message}</p> }
      <footer>
        <button type="button" on.click={on.close()}>{decline}</button>
        <button class="primary">{accept}</button>
      </footer>
    </form>
  </dialog.AlertDialog>
}
