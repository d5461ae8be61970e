// The dialog in which a member writes to the moderators.
import widgets/dialog

pub view RequestDialog(title: Str, on.close, children: view(), ...form) {
  <dialog.Dialog aria-label={title} on.close={on.close()}>
    <form ...>
      <h2>{title}</h2>
      children()
      <footer>
        <button type="button" on.click={on.close()}>"Cancel"</button>
        <button class="primary">"Send"</button>
      </footer>
    </form>
  </dialog.Dialog>
}
