// The page: it passes input to the game, steps it, and draws it on each frame.
import browser
import gpu
import shading { Vec2, vec2 }
import ./picture/scene { Scene }
import ./rules/floor { ticks_per_second }
import ./rules/furnishing
import ./rules/game { Game }
import ./rules/loom
import ./weaves/design { Design }

var screen: HTMLCanvasElement? = none
var has_gpu: Bool? = none
var pressed: Vec2? = none

// A browser may take its GPU away, as after a long sleep, and then have none for a while.
task find_gpu {
  loop {
    @has_gpu = await gpu.start()
    if @has_gpu == true {
      await gpu.lost()
      @has_gpu = none
    }

    await sleep(2s)
  }
}

task play {
  run while @has_gpu == true and @screen is some(canvas)

  var game = Game(furnishing.furnish(1), loom.weave(Design(1).pattern()))
  var scene = Scene(game)
  var last_frame = await Window.next_frame(), ticks_due = 0.0
  loop {
    now = await Window.next_frame()

    // A hidden tab gets no frames, so the gap is limited.
    seconds = min((now - last_frame) / 1000.0, 0.1)
    last_frame = now
    ticks_due += seconds * F64(ticks_per_second)
    while ticks_due >= 1.0 {
      game.step(if @pressed is some(spot) { :reach(scene.camera.point_under(spot)) } else { :stay })
      scene.track(game)
      ticks_due -= 1.0
    }

    scene.animate(F32(ticks_due), F32(seconds))
    scene.draw(game, canvas)
  }
}

view Page() {
  <main>
    <canvas
      role="img"
      aria-label="A sitting room from above, with a patterned carpet."
      on.mount={@screen = element}
      on.pointerdown={@pressed = vec2(F32(event.x / event.width), F32(event.y / event.height))}
    ></canvas>
    if @has_gpu == false { <p>"This page needs WebGPU."</p> }
  </main>
}
