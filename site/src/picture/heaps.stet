// How deep the tufts lie, which gives their heaps some shape and a shadow.
import graphics { Frame, RenderPass, Texture }
import shading { Camera2d, Vec2, clamp, direction, gray, log2, smoothstep, sqrt, transparent, vec2 }
import ./paint { shadow_fall }

// Each pixel of the map covers four knots.
const area = Camera2d { top_left: vec2(-20, -20), size: vec2(480, 240) }
const width = 240
const height = 120

const blur_samples = 24

// Turning by this much each time spreads samples evenly around a point.
const golden_angle: F32 = 2.4

pub type Heaps { map: Texture }

// `count` adds one to the pixel under each tuft.
pub fn Heaps.measure(edit frame: Frame, count: fn(edit RenderPass)) -> Heaps {
  counts = frame.render_to_texture(width, height, transparent, format: :r16_float, (edit pass) => {
    pass.camera = area
    count(edit pass)
  })

  map = frame.render_to_texture(width, height, transparent, format: :r16_float, (edit pass) => {
    pass.fill(pixel => gray(log2(1 + average_near(counts, pixel.uv) / 4)))
  })

  Heaps { map }
}

fn average_near(counts: Texture, uv: Vec2) -> F32 {
  var sum: F32 = 0
  for turn in 0..blur_samples {
    offset = direction(F32(turn) * golden_angle) * sqrt(F32(turn))
    sum += counts.sample(uv + offset / area.size).r
  }

  sum / F32(blur_samples)
}

// This is 0 on bare boards and 1 on the resting carpet, and rises by about 1 as the crowd doubles.
pub fn Heaps.height_at(self, at: Vec2) -> F32 { @map.sample((at - area.top_left) / area.size).r }

// A slope that faces the sun is brighter.
pub fn Heaps.light_at(self, at: Vec2) -> F32 {
  rise = @height_at(at + shadow_fall * 3) - @height_at(at - shadow_fall * 3)
  clamp(1 + rise * 0.3, 0.4, 1.5)
}

// How much light reaches the floor.
pub fn Heaps.shade_at(self, at: Vec2) -> F32 {
  1
    - 0.6 * smoothstep(0.3, 1.1, @height_at(at - shadow_fall))
    - 0.33 * smoothstep(1, 4, @height_at(at - shadow_fall * 7))
}
