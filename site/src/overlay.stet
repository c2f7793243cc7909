// A dialog over the room, such as the help, the scrapbook or the arrival.
import widgets/dialog

pub view Overlay(on.close, children: view(), ...dialog) {
  // A browser gives the focus back to the button that had it, and Space would press that and not
  // dash. If another dialog opens in this one's place, that one keeps the focus.
  task focus_room_afterward {
    on_exit(() => Window.focus("room"))
    await until false
  }

  <dialog.Dialog on.close={on.close()} ...>children()</dialog.Dialog>
}
