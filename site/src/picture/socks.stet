// A thrown sock tumbles through the air, is tossed about on its heap, and ends up flat and grey.
import shading { direction, saturate, sin, smoothstep, vec2 }
import ../rules/sock { Sock, flat_age, flight }
import ./camera { in_knots }
import ./figure { sock_wool }
import ./piece { Material, Piece, sausage }

const loved_flat = Material(:stripes, 0xcfcac0, accent: 0x8fa383)

// `between` is how much of a tick has passed since the latest one.
pub fn pieces_of(sock: Sock, between: F32) -> List<Piece> {
  age = min(F32(sock.age) + between, F32(flat_age))
  flown = saturate(age / F32(flight))
  altitude = 4 * flown * (1 - flown)
  freshness = smoothstep(F32(flat_age), F32(flat_age - 60), age)
  at = in_knots(sock.from).mix(in_knots(sock.to), flown)
  facing = direction(flown * 9 + sin(age * 0.4) * 0.35 * freshness)

  wool = Material {
    ..sock_wool,
    colour: loved_flat.colour.mix(sock_wool.colour, freshness),
    accent: loved_flat.accent.mix(sock_wool.accent, freshness),
  }

  shape(wool, 0.5 + 2 * freshness + 14 * altitude)
    .map(part => part.scaled(0.9 + 0.3 * freshness + 0.6 * altitude).placed(at, facing: facing))
}

fn shape(wool: Material, height: F32) -> List<Piece> {
  heel = vec2(2, -1.5)
  [
    sausage(heel, vec2(4.5, 3.5), 2.2, wool, height: height),
    sausage(vec2(-5, -1.5), heel, 2.3, wool, height: height),
  ]
}
