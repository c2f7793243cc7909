// The page: a canvas that fills the window, with words above and below the room.
import browser
import icons { Icon }
import widgets/dialog
import widgets/tooltips
import ./album { Album }
import ./arrival { Arrival }
import ./events
import ./help { Help }
import ./hud
import ./keeping
import ./keys { Action, commands }
import ./session

// Nothing empties the scrapbook unless the player has just agreed to that.
claim before keeping.forget_everything() { dialog.confirm returned true }

view Page() {
  <main class="dark" on.keydown={events.press_key(event)} on.keyup={events.release_key(event)}>
    <canvas
      id="room"
      tabindex="-1"
      role="img"
      aria-label="A sitting room from above. A patterned carpet lies between your sofa and the kitchen."
      on.mount={await session.run(element)}
      on.contextmenu={event.prevent_default()}
    ></canvas>
    if session.hands.aim.is_being_taken { <hud.Sights/> }
    <hud.Heading/>
    if session.has_gpu == false {
      <p class="apology">"This page needs WebGPU."</p>
    } else {
      <footer><hud.Advice/><Buttons/></footer>
    }
    if session.arrival is some((finish, verdict)) { <Arrival finish={finish} verdict={verdict}/> }
    if session.reading == :help { <Help/> }
    if session.reading == :scrapbook { <Album/> }
    <dialog.ConfirmDialog/>
    <tooltips.Tooltips/>
  </main>
}

view Buttons() {
  <div class="row">
    <button
      aria-pressed={session.hands.aim.is_being_taken}
      disabled={session.status.socks_left == 0}
      on.click={session.perform(:aim)}
    >
      <Icon name={icons.footprints}/>"Throw a sock"
    </button>
    <button
      aria-pressed={session.status.is_guided}
      disabled={session.status.has_arrived}
      on.click={session.perform(:guide)}
    >
      "Show me"
    </button>
    <IconButton action={:close_up} icon={icons.zoom_in} aria-pressed={session.is_close_up}/>
    <IconButton action={:start_over} icon={icons.rotate_ccw}/>
    <IconButton action={:scrapbook} icon={icons.book_heart}/>
    <IconButton action={:help} icon={icons.circle_question_mark}/>
  </div>
}

view IconButton(action: Action, icon: icons.Drawing, ...button) {
  command = commands.first_where(command => command.id == action) else return
  <button
    class="ghost icon"
    aria-label={command.label}
    data-tip={command.label}
    data-tip-keys={command.keys.upper_ascii()}
    on.click={session.perform(action)}
    ...
  >
    <Icon name={icon}/>
  </button>
}
