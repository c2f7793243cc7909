// Arranges a room's furniture at random. Nothing here has to be trusted, since Room.checked refuses
// any arrangement that can't be crossed.
import math { tau }
import random { Rng }
import ./floor { Point, distance, knot }
import ./perch { Kind, Perch, kitchen }
import ./room { Hop, Room, is_safe_hop }

const movable: List<Kind> = [:footstool, :pouf, :table, :armchair, :cushion, :books, :trunk]

// The gaps widen over the first few rooms.
pub fn furnish(seed: u32) -> Room {
  claim terminates

  var rng = random.new(seed)
  least_gap = (34 + min(Int(seed), 8)) * knot
  for _ in 0..200 {
    if try_furnishing(edit rng, least_gap) is some(room) { return room }
  }

  spare_room
}

fn try_furnishing(edit rng: Rng, least_gap: Int) -> Room? {
  var perches: List<Perch> = [place(:sofa, 24, rng.between(62, 138))]
  var kinds = copy movable
  rng.shuffle(edit kinds[1..])
  for kind in kinds {
    perches.push(try find_place(edit rng, perches, kind, least_gap))
    if can_hop_to(perches, kitchen) { return connect(perches + [kitchen]) }
  }

  none
}

fn find_place(edit rng: Rng, perches: [Perch], kind: Kind, least_gap: Int) -> Perch? {
  last = try perches.last()
  for _ in 0..40 {
    centre = beside(last.centre, (rng.float() - 0.5) * 2.8, rng.between(60, 120))
    next = Perch { kind, centre }
    is_roomy =
      is_off_the_walls(next) and (perches + [kitchen]).all(other => gap(other, next) >= least_gap)
    if is_roomy and can_hop_to(perches, next) { return next }
  }

  none
}

fn can_hop_to(perches: [Perch], next: Perch) -> Bool {
  find_hop(perches + [next], perches.size - 1) is not none
}

fn is_off_the_walls(perch: Perch) -> Bool {
  clearance = (perch.kind.half_height + perch.kind.margin + 12) * knot
  clearance <= perch.centre.y <= floor.breadth - clearance
}

fn gap(a: Perch, b: Perch) -> Int { a.gap_to(b.core_near(a.centre)) - b.kind.margin * knot }

fn connect(take perches: List<Perch>) -> Room? {
  hops = List.filled_by(perches.size - 1, from => find_hop(perches, from)).filter_map(hop => hop)
  Room.checked(perches, hops)
}

// Tries dangling a foot all around the perch, and picks the safe place with the shortest run.
fn find_hop(perches: [Perch], from: Size) -> Hop? {
  (here, next) = (perches[from], perches[from + 1])
  hops = List.filled_by(aims_to_try, turn => {
    aim = aim_around(here, turn)
    Hop { aim, landing: next.core_near(here.stand_near(aim)) }
  })

  hops.filter(hop => is_safe_hop(perches, from, hop)).min_by(hop => distance(hop.aim, hop.landing))
}

pub const aims_to_try = 48

// From the centre of any piece of furniture, this many knots is farther than a foot can reach.
const beyond_reach = 80

// The places to try dangling a foot are spread evenly all around a perch, at full stretch.
pub fn aim_around(perch: Perch, turn: Int) -> Point {
  perch.reach_for(beside(perch.centre, F64(turn) * tau / F64(aims_to_try), beyond_reach))
}

fn beside(from: Point, angle: F64, knots: Int) -> Point {
  length = F64(knots * knot)
  Point.nearest(
    from.x + (angle.cos() * length).to_int_clamped(),
    from.y + (angle.sin() * length).to_int_clamped(),
  )
}

fn place(kind: Kind, column: Int, row: Int) -> Perch {
  Perch { kind, centre: Point.nearest(column * knot, row * knot) }
}

// This is for a seed that's unlucky every time. The build would fail if it couldn't be crossed.
pub const spare_room = connect([
  place(:sofa, 24, 116),
  place(:footstool, 101, 140),
  place(:trunk, 183, 123),
  place(:pouf, 266, 95),
  place(:books, 340, 62),
  kitchen,
]) else panic("the spare room can't be crossed")
