import widgets/dialog
import ../screen

// A click outside doesn't close it, so a half-filled form isn't lost by accident.
pub view FormDialog(
  title: Str,
  submit: Str,
  is_ready: Bool = true,
  is_wide: Bool = false,
  on.submit,
  children: view(),
) {
  <dialog.AlertDialog
    aria-label={title}
    class="form-dialog"
    class.roomy={is_wide}
    on.close={screen.close_form()}
  >
    <form on.submit={if is_ready { on.submit() }}>
      <h2>{title}</h2>
      children()
      <footer>
        <button type="button" on.click={screen.close_form()}>"Cancel"</button>
        <button class="primary" disabled={not is_ready}>{submit}</button>
      </footer>
    </form>
  </dialog.AlertDialog>
}
