// A dialog whose fields make changes.
import widgets/dialog
import ../desk

pub view Sheet(on.close, heading: view(), children: view(), ...dialog) {
  // A field that closes with the focus in it gets no blur.
  fn close() {
    desk.leave_field()
    on.close()
  }

  <dialog.Dialog on.close={close()} ...>
    <header>
      heading()
      <button on.click={close()}>"Done"</button>
    </header>
    children()
  </dialog.Dialog>
}
