// All of the tufts. Other modules can only change a Carpet by `step`, so its claims hold whatever
// they do.
import ./floor { Point, distance, knot }
import ./tuft { Tuft, TuftNumber, tuft_count }

// A gold's home is at most this far from its leader's.
pub const leash = 10 * knot

// A tuft's leader is a neighbour that sprints or dawdles, and that it can't outrun.
pub fn is_well_led(tufts: [Tuft], number: TuftNumber) -> Bool {
  require tufts.size == tuft_count

  follower = tufts[number]
  leader = tufts[follower.leader]
  (leader.is_sprinter() or leader.is_dawdler())
    and (follower.yarn.colour == :gold or follower.leader == number)
    and follower.pace <= leader.pace
    and distance(follower.home, leader.home) <= leash
}

pub type Carpet { pub readonly tufts: List<Tuft>, pub readonly places: List<Point> }
  where tufts.size == tuft_count and places.size == tuft_count
  claim every number in 0..tuft_count { is_well_led(@tufts, number) }

pub fn Carpet.new(take tufts: List<Tuft>) -> Carpet {
  require tufts.size == tuft_count
  proved require every number in 0..tuft_count { is_well_led(tufts, number) }
  claim result.is_home()

  places = tufts.map(tuft => tuft.home)
  Carpet { tufts, places }
}

pub spec fn Carpet.is_home(self) -> Bool {
  every number in 0..tuft_count { @places[number] == @tufts[number].home }
}

pub fn Carpet.goal(self, number: TuftNumber, lures: [Point]) -> Point {
  leader = @tufts[number].leader
  @tufts[number].goal(@tufts[leader], @places[leader], lures)
}

// A gold makes for another tuft whenever that one has heard something, and otherwise for home.
pub proof fn golds_follow(carpet: Carpet, number: TuftNumber, lures: [Point]) {
  spec gold = carpet.tufts[number]
  spec is_roused = any lure in lures { carpet.tufts[gold.leader].hears(lure) }

  require gold.yarn.colour == :gold

  claim gold.leader != number
  claim carpet.goal(number, lures) == if is_roused { carpet.places[gold.leader] } else { gold.home }
}

// The same tufts are there as before, and each has taken one step of its own toward its goal.
pub spec fn Carpet.is_one_step_from(self, before: Carpet, lures: [Point]) -> Bool {
  @tufts == before.tufts and every number in 0..tuft_count {
    (from, to) = (before.places[number], @places[number])
    floor.is_good_step(from, to, before.goal(number, lures), @tufts[number].pace)
  }
}

// No tuft has come or gone, or seemed to by vanishing from one place and turning up in another.
pub spec fn Carpet.follows(self, before: Carpet) -> Bool {
  @tufts == before.tufts
    and @places.size == 80_000
    and every number in 0..80_000 { distance(before.places[number], @places[number]) < 3 * knot }
}

pub fn Carpet.step(edit self, lures: [Point]) {
  claim @is_one_step_from(old self, lures)

  claim @follows(old self)

  @places =
    List.filled_by(tuft_count, number => @tufts[number].step(@places[number], @goal(number, lures)))
}
