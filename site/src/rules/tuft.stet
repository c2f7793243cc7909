// One tuft: what it notices, where it wants to be, and how it gets there.
import ./floor { Pace, Point, Veer, distance, knot }

// Reds sprint, blues dawdle, and golds follow a red or a blue.
pub type Colour = red | blue | gold
pub type Shade = dark | middle | light
pub data Yarn { colour: Colour, shade: Shade = :middle }

// These are the fastest paces. Each tuft is somewhat slower, which is what makes streaks.
pub const sprint = 240
pub const dawdle = 60

// Nobody hurries home.
const stroll = 110

// Every red and every blue hears at least this far. Most hear a little farther.
pub const red_hearing = 180 * knot
pub const blue_hearing = 118 * knot

// Tufts settle within this distance of whatever they're hugging.
pub const heap_radius = 23 * knot

// Each tuft heeds the tuft whose number is `leader`, which for a red or a blue is itself. The
// higher its `shyness`, the nearer to the edge of a heap it settles.
pub data Tuft {
  yarn: Yarn,
  home: Point,
  leader: TuftNumber,
  pace: Pace,
  hearing: Hearing,
  shyness: Shyness,
}

pub const tuft_count = 80_000
pub type TuftNumber = Int where 0 <= it < tuft_count
pub type Hearing = Int where blue_hearing <= it <= 2 * red_hearing
pub type Shyness = Int where 0 <= it <= heap_radius

pub fn Tuft.is_sprinter(self) -> Bool {
  @yarn.colour == :red and dawdle < @pace <= sprint and @hearing >= red_hearing
}

pub fn Tuft.is_dawdler(self) -> Bool { @yarn.colour == :blue and @pace <= dawdle }

// A tuft minds its own patch of floor, so it hears what's near its home, wherever it has got to.
pub fn Tuft.hears(self, lure: Point) -> Bool { distance(@home, lure) <= @hearing }

// The most tempting of the lures comes first.
pub fn Tuft.goal(self, leader: Tuft, leader_at: Point, lures: [Point]) -> Point {
  lure = lures.first_where(lure => leader.hears(lure)) else return @home
  if @yarn.colour == :gold { leader_at } else { @seat(lure) }
}

// A tuft settles on the side of the heap that it came from, so its neighbours stay beside it and
// the pattern is stretched and not scrambled. The kitchen's tiles are too cold to sit on.
pub fn Tuft.seat(self, lure: Point) -> Point {
  claim distance(result, lure) <= heap_radius

  side = floor.toward(lure, @home, @shyness)
  seat = Point { ..side, x: min(side.x, floor.carpet_length) }
  if distance(seat, lure) <= heap_radius { seat } else { lure }
}

pub fn Tuft.step(self, from: Point, goal: Point) -> Point {
  claim floor.is_good_step(from, result, goal, @pace)

  floor.step(from, goal, if goal == @home { min(@pace, stroll) } else { @pace }, grain(from))
}

// Tufts that pass the same spot veer the same way, which gathers a stampede into streams.
fn grain(at: Point) -> Veer { zigzag(2 * at.x + at.y) + zigzag(3 * at.y - at.x) }

fn zigzag(along: Int) -> Int { (((along >> 7) & 63) - 32).abs() - 16 }
