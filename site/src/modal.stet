// A dialog that opens at its top. The browser would scroll to the control that starts with the
// focus.
import widgets/dialog { Dialog }

pub view Modal(on.close, children: view(), ...dialog) {
  <Dialog id="modal" on.close={on.close()} on.mount={Window.scroll("modal", 0, 0)} ...>
    children()
  </Dialog>
}
