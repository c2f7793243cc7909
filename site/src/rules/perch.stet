// Anything that you can stand on, out of the tufts' reach. They scurry underneath the furniture.
import ./floor { Distance, Point, distance, knot }

type Knots = Int where 0 <= it <= 100

// A perch is a rectangular core with a rounded margin all the way around, so a round one is all
// margin. The sizes are in knots, and the core's are measured from its centre.
pub table Kind | title: Str      | half_width: Knots | half_height: Knots | margin: Knots {
  sofa         | "sofa"          | 14                | 44                 | 8
  footstool    | "footstool"     | 0                 | 0                  | 17
  pouf         | "knitted pouf"  | 0                 | 0                  | 19
  table        | "coffee table"  | 9                 | 0                  | 17
  armchair     | "armchair"      | 13                | 13                 | 8
  cushion      | "floor cushion" | 9                 | 9                  | 7
  books        | "pile of books" | 11                | 14                 | 2
  trunk        | "steamer trunk" | 20                | 11                 | 3
  kitchen      | "kitchen"       | 24                | 100                | 1
}

// A dangled foot hangs this far beyond the edge.
const leg = 17 * knot

pub data Perch { kind: Kind, centre: Point }

pub const kitchen = Perch { kind: :kitchen, centre: Point { x: 425 * knot, y: 100 * knot } }

pub fn Perch.holds(self, at: Point) -> Bool { @gap_to(at) <= 0 }

// Whether a tuft at this place is underneath. The kitchen isn't furniture, so it covers nothing.
pub fn Perch.covers(self, at: Point) -> Bool { @kind != :kitchen and @holds(at) }

pub fn Perch.gap_to(self, at: Point) -> Int { distance(at, @core_near(at)) - @kind.margin * knot }

// Even the rectangles around the two don't meet.
pub fn Perch.is_apart_from(self, other: Perch) -> Bool {
  margins = @kind.margin + other.kind.margin
  (across, down) = ((@centre.x - other.centre.x).abs(), (@centre.y - other.centre.y).abs())
  across > (@kind.half_width + other.kind.half_width + margins) * knot
    or down > (@kind.half_height + other.kind.half_height + margins) * knot
}

pub fn Perch.core_near(self, at: Point) -> Point {
  (half_width, half_height) = (@kind.half_width * knot, @kind.half_height * knot)
  Point.nearest(
    at.x.clamp(@centre.x - half_width, @centre.x + half_width),
    at.y.clamp(@centre.y - half_height, @centre.y + half_height),
  )
}

// Where you stand to be as near to `aim` as you can, without stepping off.
pub fn Perch.stand_near(self, aim: Point) -> Point {
  claim @holds(result)

  @within(aim, @kind.margin * knot - knot)
}

// Where your foot gets to when you stretch it toward `aim`.
pub fn Perch.reach_for(self, aim: Point) -> Point { @within(aim, @kind.margin * knot + leg) }

fn Perch.within(self, aim: Point, limit: Distance) -> Point {
  floor.toward(@core_near(aim), aim, limit)
}

pub fn find_underfoot(perches: [Perch], at: Point) -> Size? {
  perches.find_where(perch => perch.holds(at))
}
