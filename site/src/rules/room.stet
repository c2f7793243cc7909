// A room is a chain of perches from the sofa to the kitchen, with a safe way from each to the next.
// crossing.stet proves that what's called safe here really is.
import ./carpet { leash }
import ./floor { Point, distance, knot }
import ./perch { Perch, find_underfoot }
import ./player
import ./tuft

// A tuft touches you when its middle is this near to the middle of your feet.
pub const touching = 4 * knot

pub const longest_dash = 2 * floor.ticks_per_second
pub type Ticks = Int where 0 <= it <= longest_dash

// One way to the next perch: reach for `aim` until the carpet has settled, and run for `landing`.
pub data Hop { aim: Point, landing: Point }

pub type Room { pub readonly perches: List<Perch>, pub readonly hops: List<Hop> }
  where hops.size >= 1 and perches.size == hops.size + 1
  claim @perches[0].kind == :sofa and @perches[@hops.size] == perch.kitchen
  claim every from in 0..@hops.size { is_safe_hop(@perches, from, @hops[from]) }
  claim every from in 0..@hops.size { can_be_pressed(@perches, from, @hops[from]) }
  claim every later in 0..@perches.size {
    every earlier in 0..later { @perches[earlier].is_apart_from(@perches[later]) }
  }

pub fn Room.checked(take perches: List<Perch>, take hops: List<Hop>) -> Room? {
  if hops.is_empty() or perches.size != hops.size + 1 { return none }
  if perches[0].kind != :sofa or perches[hops.size] != perch.kitchen { return none }
  for from, hop in hops {
    if not is_safe_hop(perches, from, hop) or not can_be_pressed(perches, from, hop) { return none }
  }

  for number, perch in perches {
    if not perches[..number].all(earlier => earlier.is_apart_from(perch)) { return none }
  }

  Room { perches, hops }
}

// A player dangles a foot by pressing the floor, and a dash goes to the next perch's nearest part.
pub fn can_be_pressed(perches: [Perch], from: Size, hop: Hop) -> Bool {
  require from + 1 < perches.size

  start = perches[from].stand_near(perches[from].reach_for(hop.aim))
  find_underfoot(perches, hop.aim) is none and hop.landing == perches[from + 1].core_near(start)
}

// No two perches overlap, so there's no doubt which one you stand on, or have pressed.
pub proof fn one_perch_holds(room: Room, number: Size, at: Point) {
  require number < room.perches.size and room.perches[number].holds(at)
  claim every other in 0..room.perches.size { room.perches[other].holds(at) == (other == number) }
  claim find_underfoot(room.perches, at) == number
}

pub fn is_safe_hop(perches: [Perch], from: Size, hop: Hop) -> Bool {
  require from < perches.size

  lure = perches[from].reach_for(hop.aim)
  not perches[from].holds(lure)
    and is_safe_dash(
      perches,
      Dash { lure, landing: hop.landing, from },
      perches[from].stand_near(lure),
      0,
    )
}

pub data Dash { lure: Point, landing: Point, from: Size }

// Whether someone who has run to `at` in `ticks` will get to the next perch on clear floor.
pub fn is_safe_dash(perches: [Perch], dash: Dash, at: Point, ticks: Ticks) -> Bool {
  if ticks >= longest_dash { return false }
  next = floor.step(at, dash.landing, player.pace)
  match find_underfoot(perches, next) {
    some(number) if number != dash.from => number == dash.from + 1
    none if not Ring.after(dash.lure, ticks + 1).is_clear(next) => false
    else => is_safe_dash(perches, dash, next, ticks + 1)
  }
}

// A settled carpet has a bare ring between the heap and the tufts that never heard the lure. Once
// the foot is lifted, the ring closes from both sides. `deserted` counts the ticks for which the
// heap has had no foot or sock, and `chased` those for which the others may have been after you.
pub data Ring { lure: Point, deserted: Ticks = 0, chased: Ticks = 0 }

pub fn Ring.after(lure: Point, ticks: Ticks) -> Ring {
  Ring { lure, deserted: ticks, chased: ticks }
}

pub fn Ring.is_clear(self, at: Point) -> Bool {
  outer_edge = min(red_edge(@chased), blue_edge(@chased))
  heap_edge(@deserted) + touching < distance(at, @lure) < outer_edge - touching
}

pub fn heap_edge(ticks: Ticks) -> Int {
  tuft.heap_radius + max(ticks - player.head_start, 0) * tuft.sprint
}

pub fn red_edge(ticks: Ticks) -> Int { tuft.red_hearing - leash - ticks * tuft.sprint }

pub fn blue_edge(ticks: Ticks) -> Int { tuft.blue_hearing - leash - ticks * tuft.dawdle }
