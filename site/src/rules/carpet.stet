// All of the tufts. Other modules can only change a Carpet by `step`, so its claims hold whatever
// they do.
import ./floor { Point, distance, knot }
import ./tuft { Tuft, TuftNumber, tuft_count }

// A gold's home is at most this far from its leader's.
pub const leash = 10 * knot

// A tuft's leader is a neighbour that sprints or dawdles, and that it can't outrun.
pub fn is_well_led(tufts: [Tuft], number: TuftNumber) -> Bool {
  require tufts.size == tuft_count

  follower = tufts[number]
  leader = tufts[follower.leader]
  (leader.is_sprinter() or leader.is_dawdler())
    and (follower.yarn.colour == :gold or follower.leader == number)
    and follower.pace <= leader.pace
    and distance(follower.home, leader.home) <= leash
}

pub type Carpet { pub readonly tufts: List<Tuft>, pub readonly places: List<Point> }
  where tufts.size == tuft_count and places.size == tuft_count
  claim every number in 0..tuft_count { is_well_led(@tufts, number) }

pub fn Carpet.new(take tufts: List<Tuft>) -> Carpet {
  require tufts.size == tuft_count
  proved require every number in 0..tuft_count { is_well_led(tufts, number) }
  claim result.is_home()

  places = tufts.map(tuft => tuft.home)
  Carpet { tufts, places }
}

pub spec fn Carpet.is_home(self) -> Bool {
  every number in 0..tuft_count { @places[number] == @tufts[number].home }
}

pub fn Carpet.goal(self, number: TuftNumber, lures: [Point]) -> Point {
  leader = @tufts[number].leader
  @tufts[number].goal(@tufts[leader], @places[leader], lures)
}

// The same tufts are there afterward, and none has jumped.
pub fn Carpet.step(edit self, lures: [Point]) {
  claim @tufts == old @tufts
  claim every number in 0..tuft_count {
    floor.is_good_step(
      old @places[number],
      @places[number],
      (old self).goal(number, lures),
      @tufts[number].pace,
    )
  }

  @places =
    List.filled_by(tuft_count, number => @tufts[number].step(@places[number], @goal(number, lures)))
}
