// The whole picture, drawn from the floor up.
import browser
import graphics { Frame }
import shading { black, transparent, vec2 }
import ../rules/game { Game }
import ./camera { Camera, in_knots }
import ./fluff { Mood }
import ./house
import ./wool { Wool }

pub type Scene { pub readonly camera: Camera = Camera {}, wool: Wool, time: F32 = 0 }

pub fn Scene.new(game: Game) -> Scene { Scene { wool: Wool(game.carpet) } }

// Call this after each of the game's ticks.
pub fn Scene.track(edit self, game: Game) { @wool.track(game.carpet) }

// `between` is how far this frame is from the tick before to the latest one.
pub fn Scene.animate(edit self, between: F32, seconds: F32) {
  // The clock starts over each hour, before an F32 gets too coarse for smooth motion.
  @time = shading.modulo(@time + seconds, 3600)
  @wool.animate(between, seconds)
}

pub fn Scene.draw(edit self, game: Game, canvas: HTMLCanvasElement) {
  graphics.resize_to_display(canvas)
  var frame = Frame(canvas)
  @camera.window = vec2(F32(frame.width), F32(frame.height))
  (camera, heaps) = (@camera, @wool.heaps(edit frame))
  mood = Mood { time: @time, pixel: camera.pixel(), darling: in_knots(game.player.toe) }

  (long, short) = (max(frame.width, frame.height), min(frame.width, frame.height))
  picture = frame.render_to_texture(long, short, transparent, (edit pass) => {
    pass.camera = camera.view()
    pass.fill(
      pixel => house.colour_at(pixel.position_2d(), mood.pixel)
        * heaps.shade_at(pixel.position_2d())
    )
    @wool.draw(edit pass, heaps, mood, roused: false)
    @wool.draw(edit pass, heaps, mood, roused: true)
  })

  frame.render_to_screen(black, (edit pass) => pass.fill(pixel => {
    picture.sample(camera.in_picture(pixel.uv)).rgb()
      * house.light_at(camera.under(pixel.uv), mood.time)
  }))
}
