// The whole picture, drawn from the floor up.
import browser
import gpu
import graphics { Frame, RenderPass }
import shading { black, transparent, vec2 }
import ../rules/game { Game }
import ../rules/marbles { Marble }
import ../rules/race { Haul, Race }
import ./camera { Camera, Clearing }
import ./figure { Figure }
import ./fluff { Mood }
import ./furniture
import ./glassware
import ./heaps { Heaps }
import ./hearts { Hearts }
import ./house
import ./kettle
import ./marks
import ./piece { Piece }
import ./socks
import ./wool { Wool }

pub type Scene {
  pub readonly camera: Camera = Camera {},
  wool: Wool,
  furniture: gpu.Buffer<Piece>,
  figure: Figure,
  hearts: Hearts = Hearts(),
  is_lesson: Bool,
  time: F32 = 0,
  between: F32 = 0,
  heat: F32 = 0,
}

// A lesson marks where to dangle a foot.
pub fn Scene.new(game: Game, is_lesson: Bool) -> Scene {
  Scene {
    wool: Wool(game.carpet),
    furniture: gpu.Buffer.of(game.room.perches.flat_map(furniture.pieces_of)),
    figure: Figure(game.player),
    is_lesson,
  }
}

// Call this after each of the game's ticks.
pub fn Scene.track(edit self, game: Game) {
  @wool.track(game.carpet)
  @figure.track(game.player)
}

// `between` is how far this frame is from the tick before to the latest one.
pub fn Scene.animate(edit self, game: Game, race: Race, between: F32, seconds: F32, zoom: F32) {
  // The clock starts over each hour, before an F32 gets too coarse for smooth motion.
  @time = shading.modulo(@time + seconds, 3600)
  @between = between
  @heat = kettle.heat_of(race, game)
  @wool.animate(between, seconds)
  @figure.animate(game, between, seconds)
  @hearts.animate(game, seconds)
  @camera.close_in(@figure.at, zoom, seconds)
}

pub fn Scene.draw(
  edit self,
  game: Game,
  marbles: [Marble],
  collected: Haul,
  canvas: HTMLCanvasElement,
  clearing: Clearing,
) {
  graphics.resize_to_display(canvas)
  var frame = Frame(canvas)
  @camera.window = vec2(F32(frame.width), F32(frame.height))
  @camera.clearing = clearing

  var lost = List<Piece>()
  for number, marble in marbles {
    lost.extend(glassware.pieces_of(marble, collected[number], @time))
  }

  heaps = @wool.heaps(edit frame)
  (long, short) = (max(frame.width, frame.height), min(frame.width, frame.height))
  room = frame.render_to_texture(
    long,
    short,
    transparent,
    (edit pass) => @draw_room(edit pass, game, lost, heaps),
  )

  frame.render_to_screen(black, (edit pass) => pass.fill(pixel => {
    room.sample(@camera.in_picture(pixel.uv)).rgb() * house.light_at(@camera.under(pixel.uv), @time)
  }))
}

fn Scene.draw_room(self, edit pass: RenderPass, game: Game, lost: [Piece], heaps: Heaps) {
  mood = Mood { time: @time, pixel: @camera.pixel(), darling: @figure.toe }
  pass.camera = @camera.view()
  pass.fill(pixel => {
    at = pixel.position_2d()
    house.colour_at(at, mood.pixel) * heaps.shade_at(at)
  })

  piece.draw(edit pass, gpu.Buffer.of(lost), mood.pixel)
  @wool.draw(edit pass, heaps, mood, roused: false)
  @wool.draw(edit pass, heaps, mood, roused: true)
  piece.draw(edit pass, gpu.Buffer.of(marks.pieces_of(game, @time, @is_lesson)), mood.pixel)
  piece.draw(edit pass, @furniture, mood.pixel)
  piece.draw(edit pass, gpu.Buffer.of(@moving_pieces(game)), mood.pixel)
}

fn Scene.moving_pieces(self, game: Game) -> List<Piece> {
  kettle.pieces(@heat, @time)
    + game.socks.flat_map(sock => socks.pieces_of(sock, @between))
    + @figure.pieces(game, @time)
    + @hearts.pieces(@camera.upright())
}
