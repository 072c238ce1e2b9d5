// Asks why, before something is returned or undone.
import widgets/dialog
import ../../share/entries { Reason }

// `children` says what will happen, and who will read the reason.
pub view ReasonDialog(title: Str, verb: Str, children: view(), on.confirm: Reason, on.close) {
  fn confirm(reason: Reason) {
    await on.confirm(reason)
    await on.close()
  }

  <dialog.Dialog aria-label={title} on.close={on.close()}>
    <form on.submit={await confirm(form)}>
      <h2>{title}</h2>
      <p class="muted">children()</p>
      <div><label>"Reason" <textarea name="reason" required autofocus></textarea></label></div>
      <footer>
        <button type="button" on.click={on.close()}>"Cancel"</button>
        <button class="primary">{verb}</button>
      </footer>
    </form>
  </dialog.Dialog>
}
