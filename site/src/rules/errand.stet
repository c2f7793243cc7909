// A safe way to fetch a marble, at the cost of one sock.
import ./floor { Point, distance }
import ./furnishing { aim_around, aims_to_try }
import ./perch { Perch, find_underfoot }
import ./player { grasp }
import ./room { Ring, Ticks }
import ./sock { Sock }

pub const longest_errand = 3 * floor.ticks_per_second

// On the perch `from`, reach for `aim` until the carpet has settled, and drop a sock on the heap to
// keep it there. Then run for the marble, and from there to the perch `refuge`.
pub data Errand { from: Size, aim: Point, refuge: Size }

// Tries dangling a foot all around each perch, and coming back to that one or to a neighbour.
pub fn find(perches: [Perch], marble: Point) -> Errand? {
  claim if result is some(errand) { is_safe(perches, marble, errand) }

  for from, perch in perches {
    for turn in 0..aims_to_try {
      aim = aim_around(perch, turn)
      for refuge in max(from - 1, 0)..from + 2 {
        errand = Errand { from, aim, refuge }
        if is_safe(perches, marble, errand) { return errand }
      }
    }
  }

  none
}

pub fn is_safe(perches: [Perch], marble: Point, errand: Errand) -> Bool {
  if errand.from >= perches.size - 1 or errand.refuge >= perches.size { return false }

  perch = perches[errand.from]
  lure = perch.reach_for(errand.aim)
  start = perch.stand_near(lure)
  route = Route { lure, marble, refuge: perches[errand.refuge] }
  Ring { lure }.is_clear(marble)
    and find_underfoot(perches, errand.aim) is none
    and not perch.holds(lure)
    and Sock.thrown(start, lure).to == lure
    and is_safe_run(perches, route, Runner { at: start, goal: marble }, 0)
}

pub data Route { lure: Point, marble: Point, refuge: Perch }

// `chased` counts the ticks since your feet first made a sound on the floor.
pub data Runner { at: Point, goal: Point, has_marble: Bool = false, chased: Ticks = 0 }

pub fn Runner.next(self, perches: [Perch], route: Route) -> Runner {
  require @chased < room.longest_dash

  at = floor.step(@at, @goal, player.pace)
  is_on_floor = find_underfoot(perches, at) is none
  picks_up = is_on_floor and not @has_marble and distance(route.marble, at) <= grasp
  Runner {
    at,
    goal: if picks_up { route.refuge.core_near(at) } else { @goal },
    has_marble: @has_marble or picks_up,
    chased: if is_on_floor or @chased > 0 { @chased + 1 } else { 0 },
  }
}

// Whether someone who has run for `ticks` will carry the marble to a perch over clear floor.
pub fn is_safe_run(perches: [Perch], route: Route, runner: Runner, ticks: Size) -> Bool {
  if ticks >= longest_errand or runner.chased >= room.longest_dash { return false }
  next = runner.next(perches, route)
  match find_underfoot(perches, next.at) {
    some(_) if runner.has_marble => true
    some(number) if number == perches.size - 1 => false  // There's no way back from the kitchen.
    none if not route.ring(next).is_clear(next.at) => false
    else => is_safe_run(perches, route, next, ticks + 1)
  }
}

// The sock holds the heap, so the ring of bare floor closes only from the outside.
pub fn Route.ring(self, runner: Runner) -> Ring { Ring { lure: @lure, chased: runner.chased } }
