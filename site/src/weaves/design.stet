// A carpet's design: a border around a field in one of five traditional styles.
import math { tau }
import random
import shading { Vec2, abs, cos, floor, modulo, sin, vec2 }
import ../rules/loom { Pattern, columns }
import ../rules/tuft { Yarn, tuft_count }
import ./motifs { Dye, Scheme, bronze, cream, flower, gold, gul, lozenge, medallion, tile }

pub table Style | title: Str {
  suzani        | "Suzani suns"
  tabriz        | "Tabriz medallion"
  bokhara       | "Bokhara guls"
  kilim         | "Anatolian kilim"
  garden        | "Bakhtiari garden"
}

// The scheme's trim is the ground that the motifs lie on.
pub data Design { style: Style, scheme: Scheme, lobes: F32, scale: F32, ornament: Int }

const half_size = vec2(200, 100)
const border_width: F32 = 25

// The styles take turns. The first few rooms have a red ground, which is the quicker to clear.
pub fn Design.new(seed: u32) -> Design {
  var rng = random.stream(seed, 1)
  on_red = Scheme { main: Dye(:blue), trim: Dye(:red) }
  Design {
    style: Style.all[seed % 5],
    scheme: if seed > 3 and rng.chance(0.55) { on_red.swapped() } else { on_red },
    lobes: F32(8 + 2 * rng.below(3)),
    scale: F32(0.88 + 0.12 * rng.float()),
    ornament: rng.below(1_000_000),
  }
}

pub fn Design.pattern(self) -> Pattern {
  List.filled_by(tuft_count, number => @yarn_at(number % columns, number / columns))
}

// One quarter is designed, and the others mirror it.
pub fn Design.yarn_at(self, column: Int, row: Int) -> Yarn {
  at = (vec2(F32(column), F32(row)) + 0.5 - half_size).abs()
  inset = half_size - at
  if min(inset.x, inset.y) < border_width { @border(inset) } else { @field(at) }
}

fn Design.border(self, inset: Vec2) -> Yarn {
  (depth, along) = (min(inset.x, inset.y), max(inset.x, inset.y))
  across = depth - border_width / 2
  if abs(across) > 11.5 { return @scheme.main.dark }
  if abs(across) > 8.5 {
    return if abs(modulo(along, 6) - 3) < abs(across) - 9 { cream } else { @scheme.trim.middle }
  }

  if abs(across) > 7.5 { return gold }

  at = vec2(along - border_width / 2, across)
  match @style {
    :tabriz | :suzani => @garland(at)
    :bokhara | :garden => @chain(at)
    :kilim => @sawtooth(at)
  }
}

fn Design.chain(self, at: Vec2) -> Yarn {
  link = tile(at, vec2(12.5, 50)).abs()
  dye = if abs(tile(at, vec2(25, 50)).x) < 6.25 { @scheme.trim } else { @scheme.main }
  bands = [cream, dye.dark, dye.light, dye.middle, bronze]
  bands.get(((link.x * 1.15 + link.y) / 1.6).to_int_clamped(0, 99)) else @scheme.main.dark
}

fn Design.sawtooth(self, at: Vec2) -> Yarn {
  above = at.y + abs(tile(at, vec2(12.5, 50)).x) * 1.6 - 5
  if abs(above) < 1.3 { cream } else if above < 0 { @scheme.main.dark } else { @scheme.trim.dark }
}

fn Design.garland(self, at: Vec2) -> Yarn {
  if flower(tile(at, vec2(50, 50)), 6.8, 8, @scheme.trim) is some(yarn) { return yarn }
  if flower(tile(at + vec2(25, 0), vec2(50, 50)), 6, 4, @scheme.main) is some(yarn) { return yarn }
  if abs(at.y - 4.5 * sin(at.x * tau / 25)) < 1.1 { bronze } else { @scheme.main.dark }
}

fn Design.field(self, at: Vec2) -> Yarn {
  match @style {
    :tabriz => @tabriz(at)
    :bokhara => @bokhara(at)
    :kilim => @kilim(at)
    :garden => @garden(at)
    :suzani => @suzani(at)
  }
}

fn Design.tabriz(self, at: Vec2) -> Yarn {
  medallion(at * vec2(0.85, 1), 68 * @scale, @lobes, @scheme)
    else medallion(at - vec2(108 * @scale, 0), 30, 6, @scheme)
    else medallion(at - (half_size - border_width), 52, @lobes, @scheme)
    else @vines(at)
}

fn Design.suzani(self, at: Vec2) -> Yarn {
  spacing = vec2(116, 150)
  medallion(tile(at, spacing), 46 * @scale, @lobes, @scheme)
    else medallion(tile(at + spacing / 2, spacing), 36, 6, @scheme)
    else @vines(at)
}

// A trellis of stems, with a flower in each gap.
fn Design.vines(self, at: Vec2) -> Yarn {
  spacing = vec2(32, 26)
  wave = cos(at.x * tau / spacing.x) + cos(at.y * tau / spacing.y)
  stem = wave + 0.5 * sin(at.x * tau / 16) * sin(at.y * tau / spacing.y)
  flower(tile(at, spacing), 4.6, 6, Dye(:gold))
    else flower(tile(at + spacing / 2, spacing), 4.2, 4, @scheme.trim)
    else (if abs(stem) < 0.3 { @scheme.trim.dark } else { @scheme.trim.middle })
}

fn Design.bokhara(self, at: Vec2) -> Yarn {
  spacing = vec2(86, 74)
  (major, minor) = (tile(at + spacing / 2, spacing), tile(at, spacing))
  is_on_grid = min(abs(major.x), abs(major.y)) < 1
  is_speck = tile(at, vec2(8.6, 7.4)).length() < 1.2
  gul(major * vec2(0.85, 1), 26 * @scale, @ornament, @scheme)
    else lozenge(minor * vec2(1.5, 2), 28, @scheme)
    else (if is_on_grid {
      @scheme.main.dark
    } else if is_speck {
      @scheme.trim.dark
    } else {
      @scheme.trim.middle
    })
}

fn Design.kilim(self, at: Vec2) -> Yarn {
  spacing = vec2(116, 104)
  zigzag = modulo(at.x + abs(modulo(at.y, 16) - 8), 14.5)
  lozenge(tile(at, vec2(116, 300)), 68 * @scale, @scheme)
    else gul(tile(at + spacing / 2, spacing), 16, @ornament, @scheme)
    else (if zigzag < 1.5 {
      @scheme.trim.light
    } else if zigzag < 5 {
      @scheme.trim.dark
    } else {
      @scheme.trim.middle
    })
}

// A chessboard of red and blue beds, with a different plant in each.
fn Design.garden(self, at: Vec2) -> Yarn {
  within = tile(at, vec2(50, 50))
  (column, row) = (floor(at.x / 50 + 0.5), floor(at.y / 50 + 0.5))
  scheme = if modulo(column + row, 2) < 1 { @scheme } else { @scheme.swapped() }
  if within.max_abs_component() > 24 { return gold }
  if within.max_abs_component() > 22 { return scheme.trim.dark }

  plant = @ornament + (column * 2 + row).to_int_clamped(0, 99)
  centrepiece = match plant % 3 {
    0 => gul(within, 16, plant, scheme)
    1 => medallion(within, 19, 4, scheme)
    else => lozenge(within * vec2(1.5, 2), 36, scheme)
  }

  centrepiece else flower(within.abs() - 17, 4, 4, scheme.trim) else scheme.trim.middle
}
