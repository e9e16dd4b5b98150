// The frame that the longer forms share.
import widgets/dialog

// A stray click outside doesn't close it, since that would lose what has been typed.
pub view FormDialog(title: Str, problem: Text?, on.save, on.close, children: view()) {
  <dialog.AlertDialog aria-label={title} class="entry" on.close={on.close()}>
    <form on.submit={on.save()}>
      <h2>{title}</h2>
      children()
      if problem is some(message) { <p class="alert danger problem" role="alert">{message}</p> }
      <footer>
        <button type="button" on.click={on.close()}>"Cancel"</button>
        <button class="primary">"Save"</button>
      </footer>
    </form>
  </dialog.AlertDialog>
}
