// The page: a canvas that fills the window, with words above and below the room.
import browser
import icons { Icon }
import widgets/dialog
import widgets/shortcuts
import widgets/tooltips
import ./album { Album }
import ./arrival { Arrival }
import ./hands
import ./help { Help }
import ./hud
import ./keeping
import ./keys { Action, commands }
import ./session

// Nothing empties the scrapbook unless the player has just agreed to that.
claim before keeping.forget_everything() { dialog.confirm returned true }

fn perform(action: Action) {
  // If a button kept the focus, Space would press it again and not dash.
  Window.focus("room")
  match action {
    :dash => session.hear(:dash)
    :rest => session.hear(:rest)
    :aim => session.hear(:toggle_aiming)
    :throw => session.hear(:throw)
    :guide => session.hear(:toggle_guide)
    :close_up => session.toggle_close_up()
    :start_over => session.start_over()
    :scrapbook => session.pause_for(:scrapbook)
    :help => session.pause_for(:help)
  }
}

fn presses_a_button(key: KeyEvent) -> Bool {
  key.key == " " and browser.document.active_element is some(focused) and focused.matches("button")
}

// A key's repeats go to whatever has the focus by then, which it wasn't meant for. This listens on
// their way in, since a key's event never leaves a dialog.
task disarm_held_keys {
  document.on_keydown(key => {
    is_on_button = document.active_element?.matches("button") else false
    would_press = key.key == "Escape" or (is_on_button and key.key is " " | "Enter")
    if key.repeat and would_press { key.prevent_default() }
  }, capture: true)

  await until false
}

fn is_on_button_round_room(event: PointerEvent) -> Bool {
  browser.event_of(event.handle)?.target?.as<Element>()?.closest("button:not(dialog *)") is not none
}

view Page() {
  var listener = shortcuts.Listener()

  <main
    class="dark"
    on.keydown={
      if presses_a_button(event) { return }
      hands.hear_key(event, is_down: true)
      if session.is_paused { return }
      if keys.action_for(edit @listener, event) is some(action) { perform(action) }
    }
    on.keyup={hands.hear_key(event, is_down: false)}
    // A browser would focus the button as a click began, and leave it so if that was cancelled.
    on.mousedown={if is_on_button_round_room(event) { event.prevent_default() }}
    on.pointerdown={if is_on_button_round_room(event) { Window.focus("room") }}
    // A finger's long press focuses it with no `mousedown`.
    on.contextmenu={if is_on_button_round_room(event) { Window.focus("room") }}
  >
    <canvas
      id="room"
      tabindex="-1"
      role="img"
      aria-label="A sitting room from above. A patterned carpet lies between your sofa and the kitchen."
      on.mount={await session.run(element)}
      on.pointerdown={hands.press(event)}
      on.mousedown={hands.press_button(event)}
      on.contextmenu={event.prevent_default()}
      on.pointerup={hands.release(event)}
      on.pointercancel={hands.release(event)}
    ></canvas>
    if session.hands.is_aiming { <hud.Sights/> }
    <hud.Heading/>
    if session.has_gpu == false {
      <p class="apology">"This page needs WebGPU."</p>
    } else {
      <footer><hud.Advice/><Buttons/></footer>
    }
    if session.arrival is some((finish, verdict)) { <Arrival finish={finish} verdict={verdict}/> }
    if session.reading == :help { <Help/> }
    if session.reading == :scrapbook { <Album/> }
    <dialog.ConfirmDialog/>
    <tooltips.Tooltips/>
  </main>
}

view Buttons() {
  <div class="row">
    <button
      aria-pressed={session.hands.is_aiming}
      disabled={session.status.socks_left == 0}
      on.click={perform(:aim)}
    >
      <Icon name={icons.footprints}/>"Throw a sock"
    </button>
    <button
      aria-pressed={session.status.is_guided}
      disabled={session.status.has_arrived}
      on.click={perform(:guide)}
    >
      "Show me"
    </button>
    <IconButton action={:close_up} icon={icons.zoom_in} aria-pressed={session.is_close_up}/>
    <IconButton action={:start_over} icon={icons.rotate_ccw}/>
    <IconButton action={:scrapbook} icon={icons.book_heart}/>
    <IconButton action={:help} icon={icons.circle_question_mark}/>
  </div>
}

view IconButton(action: Action, icon: icons.Drawing, ...button) {
  command = commands.first_where(command => command.id == action) else return
  <button
    class="ghost icon"
    aria-label={command.label}
    data-tip={command.label}
    data-tip-keys={command.keys.upper_ascii()}
    on.click={perform(action)}
    ...
  >
    <Icon name={icon}/>
  </button>
}
