// The page: a canvas that fills the window.
import browser
import widgets/shortcuts { Command }
import ./hands
import ./session
import ./visit { Input }

const commands: List<Command<Input>> = [
  Command { id: :dash, label: "Dash for the next perch", keys: "space" },
  Command { id: :rest, label: "Pull your foot in", keys: "x" },
]

view Page() {
  var listener = shortcuts.Listener()

  <main
    on.keydown={
      hands.hear_arrow(event, is_down: true)
      if @listener.press(event, commands) is some(input) { session.send(input) }
    }
    on.keyup={hands.hear_arrow(event, is_down: false)}
  >
    <canvas
      role="img"
      aria-label="A sitting room from above, with a patterned carpet."
      on.mount={await session.run(element)}
      on.pointerdown={hands.press(event)}
      on.pointermove={hands.move(event)}
      on.pointerup={hands.release()}
      on.pointercancel={hands.release()}
    ></canvas>
    if session.has_gpu == false { <p>"This page needs WebGPU."</p> }
  </main>
}
