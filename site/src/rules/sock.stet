// A thrown sock. The tufts prefer it to you until they've loved it flat, and then you can
// pick it up.
import ./floor { Point, knot, ticks_per_second }

pub const flight = ticks_per_second * 2 / 3
pub const flat_age = flight + 9 * ticks_per_second
pub const longest_throw = 150 * knot

pub type Age = Int where 0 <= it <= flat_age
pub data Sock { from: Point, to: Point, age: Age = 0 }

// It falls short of an aim that's out of range, and never lands in the kitchen.
pub fn Sock.thrown(from: Point, aim: Point) -> Sock {
  to = floor.toward(from, aim, longest_throw)
  Sock { from, to: Point { ..to, x: min(to.x, floor.carpet_length - 8 * knot) } }
}

pub fn Sock.is_tempting(self) -> Bool { flight <= @age < flat_age }

pub fn Sock.is_flat(self) -> Bool { @age == flat_age }

pub fn Sock.step(edit self) { @age = min(@age + 1, flat_age) }

// Each sock lies where it did, and is one tick nearer to being flat.
pub spec fn aged(socks: [Sock]) -> [Sock] {
  socks.map(sock => Sock { ..sock, age: min(sock.age + 1, flat_age) })
}

// No sock has been thrown for this many ticks.
pub spec fn are_as_old_as(socks: [Sock], ticks: Int) -> Bool {
  every number in 0..socks.size { socks[number].age >= min(ticks, flat_age) }
}
