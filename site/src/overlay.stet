// A dialog over the room, such as the help, the scrapbook or the arrival.
import widgets/dialog

pub view Overlay(on.close, children: view(), ...dialog) {
  // A browser gives the focus back to the button that had it, and Space would press that and not
  // dash. If another dialog opens in this one's place, that one keeps the focus.
  task focus_room_afterward {
    on_exit(() => Window.focus("room"))
    await until false
  }

  // An Escape that's still down from closing another dialog isn't meant for this one.
  <dialog.Dialog
    on.close={on.close()}
    on.keydown.escape={if event.repeat { event.prevent_default() }}
    ...
  >
    children()
  </dialog.Dialog>
}
