// You: standing on a perch, dangling a foot from it, or running for the next.
import ./floor { Point, knot }
import ./perch { Perch }

// You're faster than most reds, but not than all of them.
pub const pace = 210

// Tufts go on hugging the place where a foot was dangled for this many ticks. It's your head start.
pub const head_start = 20

// You pick up a marble or a flat sock from this far away.
pub const grasp = 8 * knot

pub type Order = stay | reach(Point) | run(Point)

// `perch` is the number of the last one that you stood on. `toe` is your leading foot, which is at
// `at` unless you're stretching it out. The warm spot lures tufts until its `warmth` runs out.
pub data Player {
  at: Point,
  toe: Point,
  perch: Size,
  is_on_floor: Bool = false,
  warm_spot: Point,
  warmth: Warmth = 0,
}

pub type Warmth = Int where 0 <= it <= head_start + 1

pub fn Player.on(perches: [Perch], perch: Size) -> Player {
  require perch < perches.size
  claim result.knows_its_footing(perches)

  at = perches[perch].centre
  Player { at, toe: at, perch, warm_spot: at }
}

pub fn Player.is_dangling(self) -> Bool { @warmth > head_start }

// You're on the floor exactly when no perch is under you. Otherwise you're on `perch`.
pub spec fn Player.knows_its_footing(self, perches: [Perch]) -> Bool {
  @perch < perches.size
    and if @is_on_floor {
      every perch in perches { not perch.holds(@at) }
    } else {
      perches[@perch].holds(@at)
    }
}

pub fn Player.obey(edit self, order: Order, perches: [Perch]) {
  require @perch < perches.size
  claim @perch < perches.size
  claim if (old self).knows_its_footing(perches) { @knows_its_footing(perches) }

  @warmth = max(@warmth - 1, 0)
  match order {
    :run(goal) => @run(goal, perches)
    :reach(aim) if not @is_on_floor => @reach(aim, perches[@perch])
    else => @toe = floor.step(@toe, @at, pace)
  }
}

pub spec fn Player.after(self, order: Order, perches: [Perch]) -> Player {
  require @perch < perches.size

  var player = self
  player.obey(order, perches)
  player
}

// The foot leads, and the rest of you follows it as far as the edge.
fn Player.reach(edit self, aim: Point, perch: Perch) {
  @toe = floor.step(@toe, perch.reach_for(aim), pace)
  @at = perch.stand_near(@toe)
  if not perch.holds(@toe) { (@warm_spot, @warmth) = (@toe, head_start + 1) }
}

fn Player.run(edit self, goal: Point, perches: [Perch]) {
  @at = floor.step(@at, goal, pace)
  @toe = @at
  underfoot = perch.find_underfoot(perches, @at)
  @is_on_floor = underfoot is none
  @perch = underfoot else @perch
}
