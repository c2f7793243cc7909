// Places on the floor, and how things move between them. The rules measure everything in whole
// numbers, so that "home" and "touching" are exact.

// This is the distance between neighbouring tufts when the carpet is at rest.
pub const knot = 100

// The carpet fills the sitting room from wall to wall, and the kitchen lies beyond its right end.
pub const carpet_length = 400 * knot
pub const length = 450 * knot
pub const breadth = 200 * knot

// No two places are farther apart than this.
pub const diagonal = 500 * knot

pub type X = Int where 0 <= it <= length
pub type Y = Int where 0 <= it <= breadth
pub type Distance = Int where 0 <= it <= diagonal

// How far something may move in one tick, and the least progress that any step makes.
pub type Pace = Int where slowest_pace <= it <= 10 * knot
pub const slowest_pace = 36
pub const least_progress = 25

// How far a step strays to one side, in sixty-fourths of its length.
pub type Veer = Int where -32 <= it <= 32

pub const ticks_per_second = 30

pub data Point { x: X, y: Y }

// The place on the floor that's nearest to any coordinates.
pub fn Point.nearest(x: Int, y: Int) -> Point {
  Point { x: x.clamp(0, length), y: y.clamp(0, breadth) }
}

type Offset = Int where -2 * length <= it <= 2 * length

// This measures with a sixteen-sided polygon in place of a circle, so it needs no square root. It's
// never less than the true length, and at most 2.2 percent more, before it's rounded up.
fn span(across: Offset, down: Offset) -> Int {
  (long, short) = (max(across.abs(), down.abs()), min(across.abs(), down.abs()))
  (max(60 * long + 12 * short, 51 * long + 34 * short) + 59) / 60
}

pub fn distance(a: Point, b: Point) -> Distance { span(a.x - b.x, a.y - b.y) }

pub proof fn detours_are_longer(from: Point, via: Point, to: Point) {
  claim distance(from, to) <= distance(from, via) + distance(via, to)
}

// This is what a ruler would say.
pub spec fn is_within(a: Point, b: Point, radius: Int) -> Bool {
  opaque
  (a.x - b.x) * (a.x - b.x) + (a.y - b.y) * (a.y - b.y) <= radius * radius
}

pub proof fn distance_is_never_understated(a: Point, b: Point, radius: Int) {
  about is_within(a, b, radius)

  require distance(a, b) <= radius

  claim is_within(a, b, radius)

  (across, down) = ((a.x - b.x).abs(), (a.y - b.y).abs())
  if across >= down {
    polygon_is_inside_circle(across, down, radius)
  } else {
    polygon_is_inside_circle(down, across, radius)
  }
}

proof fn polygon_is_inside_circle(long: Int, short: Int, radius: Int) {
  require 0 <= short <= long
  require 5 * long + short <= 5 * radius and 51 * long + 34 * short <= 60 * radius
  claim long * long + short * short <= radius * radius
}

// A step is never longer than its pace, and it either arrives or gets nearer.
pub fn is_good_step(from: Point, to: Point, goal: Point, pace: Pace) -> Bool {
  distance(from, to) <= pace
    and (to == goal or distance(to, goal) + least_progress <= distance(from, goal))
}

pub fn step(from: Point, goal: Point, pace: Pace, veer: Veer = 0) -> Point {
  claim is_good_step(from, result, goal, pace)
  claim if veer == 0 { is_between(from, result, goal) }

  if distance(from, goal) <= pace { return goal }
  to = stride(from, goal, pace, veer)
  if is_good_step(from, to, goal, pace) { to } else { shuffle(from, goal) }
}

fn stride(from: Point, goal: Point, pace: Pace, veer: Veer) -> Point {
  (dx, dy) = (goal.x - from.x, goal.y - from.y)
  (across, down) = (dx - dy * veer / 64, dy + dx * veer / 64)
  whole = max(span(across, down), 1)
  Point.nearest(from.x + across * pace / whole, from.y + down * pace / whole)
}

// This small step always gets nearer, for the rare stride that veers too far to do so.
fn shuffle(from: Point, goal: Point) -> Point {
  Point {
    x: goal.x.clamp(from.x - least_progress, from.x + least_progress),
    y: goal.y.clamp(from.y - least_progress, from.y + least_progress),
  }
}

// It's in the rectangle that has `a` and `b` at opposite corners.
pub spec fn is_between(a: Point, at: Point, b: Point) -> Bool {
  min(a.x, b.x) <= at.x <= max(a.x, b.x) and min(a.y, b.y) <= at.y <= max(a.y, b.y)
}

// The goal, or the place that's `limit` along the way to it if it's farther than that.
pub fn toward(from: Point, goal: Point, limit: Distance) -> Point {
  claim distance(result, from) <= limit and is_between(from, result, goal)

  whole = distance(from, goal)
  if whole <= limit { return goal }
  proof shrinking_is_to_scale(goal.x - from.x, goal.y - from.y, limit, whole)
  Point.nearest(
    from.x + (goal.x - from.x) * limit / whole,
    from.y + (goal.y - from.y) * limit / whole,
  )
}

proof fn shrinking_is_to_scale(across: Offset, down: Offset, limit: Distance, whole: Distance) {
  require span(across, down) == whole and limit < whole
  claim span(across * limit / whole, down * limit / whole) <= limit

  prove (across * limit / whole).abs() == across.abs() * limit / whole
  prove (down * limit / whole).abs() == down.abs() * limit / whole

  sides_shrink_to_scale(across.abs(), down.abs(), limit, whole)
  sides_shrink_to_scale(down.abs(), across.abs(), limit, whole)
}

proof fn sides_shrink_to_scale(a: Int, b: Int, limit: Int, whole: Int) {
  require a >= 0 and b >= 0 and 0 <= limit < whole
  require 60 * a + 12 * b <= 60 * whole and 51 * a + 34 * b <= 60 * whole
  claim 60 * (a * limit / whole) + 12 * (b * limit / whole) <= 60 * limit
  claim 51 * (a * limit / whole) + 34 * (b * limit / whole) <= 60 * limit
}
