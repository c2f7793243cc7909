// All of the tufts, on the GPU.
import gpu
import graphics { Frame, RenderPass }
import random
import shading { Vec2, rgba, vec2 }
import ../rules/carpet { Carpet }
import ../rules/floor { knot }
import ../rules/tuft { tuft_count }
import ./fluff { Fluff, Mood }
import ./heaps { Heaps }

// `before` and `now` are the tufts' places at the last two ticks.
pub type Wool { fluff: gpu.Buffer<Fluff>, before: gpu.Buffer<u32>, now: gpu.Buffer<u32> }

// The tufts are drawn in a shuffled order, so that no side of a heap is always on top.
pub fn Wool.new(carpet: Carpet) -> Wool {
  var order = List.filled_by(tuft_count, number => u32(number)), rng = random.new(1)
  rng.shuffle(edit order)
  fluff = List.filled_by(tuft_count, turn => Fluff(carpet.tufts[order[turn]], order[turn], turn))
  Wool { fluff: gpu.Buffer.of(fluff), before: places_of(carpet), now: places_of(carpet) }
}

fn places_of(carpet: Carpet) -> gpu.Buffer<u32> {
  var words = List.filled(tuft_count, u32(0))
  for number, at in carpet.places { words[number] = (u32(at.y) << 16) | u32(at.x) }
  gpu.Buffer.of(words)
}

fn unpack(word: u32) -> Vec2 { vec2(F32(word & 0xffff), F32(word >> 16)) / F32(knot) }

pub fn Wool.track(edit self, carpet: Carpet) { @before = replace(edit @now, places_of(carpet)) }

// `between` is how far this frame is from the tick before to the latest one.
pub fn Wool.animate(edit self, between: F32, seconds: F32) {
  @fluff.each((_, edit fluff) => {
    (from, to) = (@before.items()[fluff.number], @now.items()[fluff.number])
    fluff.move(unpack(from), unpack(to), between, seconds)
  })
}

pub fn Wool.heaps(self, edit frame: Frame) -> Heaps {
  Heaps.measure(edit frame, (edit pass) => {
    view = pass.camera
    pass.draw(
      :points,
      tuft_count,
      1,
      :sum,
      (turn, _) => (view.project(@fluff.items()[turn].at), F32(1)),
      (_, count, _) => rgba(count, 0, 0, 0),
    )
  })
}

const corners = [vec2(-1, -1), vec2(1, -1), vec2(-1, 1), vec2(-1, 1), vec2(1, -1), vec2(1, 1)]

// This draws either the tufts that are up and about or those at home, so that the runners can go
// on top. They're all one instance, since a software GPU is very slow at many small ones.
pub fn Wool.draw(self, edit pass: RenderPass, heaps: Heaps, mood: Mood, roused: Bool) {
  view = pass.camera
  pass.draw(
    :triangles,
    tuft_count * 6,
    1,
    :alpha,
    (vertex, _) => {
      fluff = @fluff.items()[u32(vertex) / 6]
      if (fluff.joy > 0.05) != roused { return none }
      (at, look) = fluff.corner(corners[u32(vertex) % 6], heaps, mood)
      (view.project(at), look)
    },
    (_, look, _) => look.colour(),
  )
}
