// One attempt at one room.
must only panic explicitly

import ./carpet { Carpet }
import ./floor { Point, distance, knot }
import ./player { Order, Player, grasp }
import ./room { Room, touching }
import ./sock { Sock }

pub const pair = 2
pub const hug_length = 3 * floor.ticks_per_second

pub type HugTicks = Int where 0 <= it <= hug_length

// `socks` are the ones that are out in the room, newest first, and the rest of the pair are on your
// feet. `throws` counts every throw, whatever became of its sock.
pub type Game {
  pub readonly room: Room,
  pub readonly carpet: Carpet,
  pub readonly player: Player,
  pub readonly socks: List<Sock> = [],
  pub readonly throws: Int = 0,
  pub readonly hug_left: HugTicks = 0,
  pub readonly hugs: Int = 0,
}
  claim @player.perch < @room.perches.size
  // There are two socks, each on your foot or out, and none is out that wasn't thrown.
  claim @socks_on() >= 0 and @socks_on() + @socks.size == 2
  claim @socks.size <= @throws
  // You never count as being on the floor while you stand on a perch.
  claim if @player.is_on_floor {
    every perch in @room.perches { not perch.holds(@player.at) }
  }
  // Whenever you don't, your last perch is under you. So off every perch, you're on the floor.
  claim if not @player.is_on_floor { @room.perches[@player.perch].holds(@player.at) }
  claim if @hug_left > 0 { @player.is_on_floor }
  claim if @player.perch == @room.hops.size { not @player.is_on_floor }
  // It's the dangled foot that the tufts hear, and you stand on your perch behind it.
  claim if @player.is_dangling() {
    not @player.is_on_floor
      and @player.warm_spot == @player.toe
      and @player.at == @room.perches[@player.perch].stand_near(@player.toe)
  }
  // No method makes a tuft come, go or jump, including one that's added later.
  claim every method { @carpet.follows(old @carpet) }
  // Nothing but a tick can move you or hug you, so the claims of `step` tell the whole story.
  claim every pub method except [step] {
    identical(self, Game { ..old self, socks: @socks, throws: @throws })
  }

pub fn Game.new(take room: Room, take carpet: Carpet) -> Game {
  claim result.player.perch == 0 and not result.player.is_on_floor
  claim identical(result.room, room) and identical(result.carpet, carpet)

  Game { player: Player.on(room.perches, 0), room, carpet }
}

pub fn Game.socks_on(self) -> Int { pair - @socks.size }

pub fn Game.is_hugged(self) -> Bool { @hug_left > 0 }

pub fn Game.has_arrived(self) -> Bool { @player.perch == @room.hops.size }

pub fn Game.is_touched(self) -> Bool {
  claim result
    == (@player.is_on_floor
      and any at in @carpet.places { distance(at, @player.at) <= 4 * knot and @is_in_the_open(at) })

  @player.is_on_floor and @carpet.places.any(at => {
    distance(at, @player.at) <= touching and not @room.perches.any(perch => perch.covers(at))
  })
}

// The most tempting comes first: the newest sock, then a warm spot, and then your running feet.
pub fn Game.lures(self) -> List<Point> {
  // The carpet is being ignored exactly when you've left it nothing to love.
  claim result.is_empty()
    == (not @player.is_on_floor
      and @player.warmth == 0
      and every sock in @socks { not sock.is_tempting() })

  var lures = @socks.filter(sock => sock.is_tempting()).map(sock => sock.to)
  if @player.warmth > 0 { lures.push(@player.warm_spot) }
  if @player.is_on_floor { lures.push(@player.at) }
  lures
}

pub fn Game.throw_sock(edit self, aim: Point) {
  claim @has_thrown_a_sock(old self)

  // However often it has been thrown before, it starts afresh, and the other sock stays as it was.
  claim if @throws == old @throws {
    @socks == old @socks
  } else {
    @socks[0].age == 0 and @socks[1..] == old @socks
  }

  if @socks_on() == 0 or @is_hugged() { return }
  @socks.insert(0, Sock.thrown(@player.at, aim))
  @throws += 1
}

// One more sock is out, unless you had none left or were in a hug, and nothing else has changed.
pub spec fn Game.has_thrown_a_sock(self, before: Game) -> Bool {
  can_throw = before.socks.size < 2 and not before.is_hugged()
  @socks.size == before.socks.size + (if can_throw { 1 } else { 0 })
    and @throws == before.throws + (if can_throw { 1 } else { 0 })
    and identical(@room, before.room)
    and identical(@carpet, before.carpet)
    and @player == before.player
    and (@hug_left, @hugs) == (before.hug_left, before.hugs)
}

// Someone who stood here would be on the floor or in the kitchen.
spec fn Game.is_in_the_open(self, at: Point) -> Bool {
  every perch in @room.perches {
    if perch.holds(at) { perch.kind == :kitchen }
  }
}

// Its flight and its nine seconds are over, you stand within eight knots, and you aren't in a hug.
spec fn Game.gets_back(self, sock: Sock) -> Bool {
  sock.age >= 20 + 9 * 30 and distance(sock.to, @player.at) <= 8 * knot and @hug_left == 0
}

// All that the proofs about many ticks need to know about one.
pub spec fn Game.is_one_tick_from(self, before: Game, order: Order) -> Bool {
  identical(@room, before.room)
    and @carpet.tufts == before.carpet.tufts
    and @throws == before.throws
    and @socks == sock.aged(before.socks).filter(sock => not @gets_back(sock))
    and if before.is_hugged() { @has_endured(before) } else { @has_played(before, order) }
}

spec fn Game.has_endured(self, before: Game) -> Bool {
  @hug_left == before.hug_left - 1
    and @hugs == before.hugs
    and (@is_hugged() or @player == Player.on(before.room.perches, before.player.perch))
}

spec fn Game.has_played(self, before: Game, order: Order) -> Bool {
  @player == before.player.after(before.allowed(order), before.room.perches)
    and @carpet.is_one_step_from(before.carpet, @lures())
    and @is_hugged() == @is_touched()
    and (@is_hugged() or @hugs == before.hugs)
}

pub fn Game.step(edit self, order: Order) {
  // A hug starts exactly when you're on the floor and a tuft that's out in the open touches you.
  claim if not old @is_hugged() {
    @is_hugged()
      == (@player.is_on_floor and any at in @carpet.places {
        distance(at, @player.at) <= 4 * knot and @is_in_the_open(at)
      })
  }

  // So you never lose on a perch, or while a ruler would show a gap to every tuft that you can see.
  claim if @hugs != old @hugs {
    @player.is_on_floor and any at in @carpet.places {
      floor.is_within(at, @player.at, 4 * knot) and @is_in_the_open(at)
    }
  }

  // Each hug is counted once, and holds you where you are for three seconds.
  claim @hugs == old @hugs + if @is_hugged() and not old @is_hugged() { 1 } else { 0 }
  claim if @hugs != old @hugs { @hug_left == 3 * floor.ticks_per_second }
  claim if old @is_hugged() { @hug_left == old @hug_left - 1 }
  claim if old @hug_left > 1 { @player == old @player }

  // Your last perch is the one that you last stood on, since it never changes while you're off it.
  claim if @player.is_on_floor { @player.perch == old @player.perch }
  claim identical(@room, old @room)

  // When a hug ends, you're back in the middle of that perch.
  claim if old @hug_left == 1 { @player == Player.on(@room.perches, old @player.perch) }
  claim if old @hug_left == 1 {
    @player.perch == old @player.perch
      and @player.at == @room.perches[@player.perch].centre
      and not @player.is_on_floor
  }

  // A sock comes back exactly when it's flat and in reach outside a hug. The rest lie as they did.
  claim @socks == sock.aged(old @socks).filter(sock => not @gets_back(sock))

  // So nothing takes a sock off your foot, and getting one back doesn't undo its throw.
  claim @socks_on() >= old @socks_on() and @throws == old @throws

  // Nor do you ever lose a decoy that you were counting on.
  claim every before in old @socks {
    if before.age + 1 < sock.flat_age { @socks.has(Sock { ..before, age: before.age + 1 }) }
  }

  // Nothing that happens to you moves a tuft by more than its own step, or replaces one.
  claim @carpet.follows(old @carpet)
  claim if not old @is_hugged() { @carpet.is_one_step_from(old @carpet, @lures()) }
  claim @is_one_tick_from(old self, order)

  for edit sock in @socks { sock.step() }
  if @is_hugged() { @endure_hug() } else { @play(order) }
  if not @is_hugged() { @pick_up_socks() }
}

fn Game.pick_up_socks(edit self) {
  at = @player.at
  @socks.retain(sock => not (sock.is_flat() and distance(sock.to, at) <= grasp))
}

fn Game.play(edit self, order: Order) {
  proved require not @is_hugged()
  claim @has_played(old self, order)
  claim identical(@room, old @room) and identical(@socks, old @socks) and @throws == old @throws

  @player.obey(@allowed(order), @room.perches)
  @carpet.step(@lures())
  if @is_touched() {
    @hug_left = hug_length
    @hugs += 1
  }
}

// You can tease the carpet from the kitchen, but there's no going back.
fn Game.allowed(self, order: Order) -> Order {
  if @has_arrived() and order is :run(aim) { :reach(aim) } else { order }
}

// Once they have you, nothing else matters to them.
fn Game.endure_hug(edit self) {
  require @is_hugged()
  claim @has_endured(old self)
  claim identical(@room, old @room) and identical(@socks, old @socks) and @throws == old @throws

  @carpet.step([@player.at])
  @hug_left -= 1
  if @hug_left == 0 { @player = Player.on(@room.perches, @player.perch) }
}
