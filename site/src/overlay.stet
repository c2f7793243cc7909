// A dialog over the room, such as the help, the scrapbook or the arrival.
import widgets/dialog
import ./focus

pub view Overlay(on.close, children: view(), ...dialog) {
  // A browser would give the focus back to the button that had it. If another dialog opens in this
  // one's place, that one keeps the focus.
  task focus_room_afterward {
    on_exit(() => focus.give_to_room())
    await until false
  }

  <dialog.Dialog on.close={on.close()} ...>children()</dialog.Dialog>
}
