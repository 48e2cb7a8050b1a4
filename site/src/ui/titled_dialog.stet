// A dialog with a title, and a button that closes it.
import widgets/dialog { Dialog }

pub view TitledDialog(title: Str, on.close, children: view(), ...dialog) {
  <Dialog aria-label={title} on.close={on.close()} ...>
    <header class="row">
      <h2>{title}</h2>
      <button class="end" on.click={on.close()}>"Close"</button>
    </header>
    children()
  </Dialog>
}
