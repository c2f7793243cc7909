// What a visit earns, and the scrapbook that those earnings add up to.
import json { Json }
import ./floor { ticks_per_second }
import ./marbles { marble_count }
import ./race { Finish, Haul }

pub table Rosette | title: Str | rule: Str {
  tea             | "Tea"      | "Reach the kitchen before the kettle boils."
  tiptoe          | "Tiptoe"   | "Cross with no hug, and throw no sock."
  marbles         | "Marbles"  | "Bring all three to the kitchen, in one visit or several."
}

// What has been earned in one room, by one visit or by several. `tenths` is the best time.
pub data Entry { tenths: Int, has_tea: Bool, has_tiptoe: Bool, marbles: Haul } where tenths >= 0
pub Entry is Json

pub fn Entry.earned_by(finish: Finish) -> Entry? {
  claim (result is none) == finish.is_practice
  claim if result is some(entry) {
    3 * entry.tenths <= finish.ticks < 3 * entry.tenths + 3
      and entry.has_tea == finish.beat_the_kettle
      and entry.has_tiptoe == (finish.hugs == 0 and finish.socks_thrown == 0)
      and entry.marbles == finish.marbles
  }

  if finish.is_practice { return none }
  Entry {
    tenths: in_tenths(finish.ticks),
    has_tea: finish.beat_the_kettle,
    has_tiptoe: finish.hugs == 0 and finish.socks_thrown == 0,
    marbles: finish.marbles,
  }
}

pub fn in_tenths(ticks: Int) -> Int { ticks / (ticks_per_second / 10) }

pub fn Entry.has(self, rosette: Rosette) -> Bool {
  claim if rosette == :tea { result == @has_tea }
  claim if rosette == :tiptoe { result == @has_tiptoe }
  claim if rosette == :marbles {
    result == every number in 0..3 { @marbles[number] }
  }

  match rosette {
    :tea => @has_tea
    :tiptoe => @has_tiptoe
    :marbles => @marbles.all(is_collected => is_collected)
  }
}

pub fn Entry.marbles_collected(self) -> Int { @marbles.count(is_collected => is_collected) }

// It has all that the other has, and a time that's no slower.
pub spec fn Entry.is_as_good_as(self, other: Entry) -> Bool {
  @tenths <= other.tenths
    and (@has_tea or not other.has_tea)
    and (@has_tiptoe or not other.has_tiptoe)
    and every number in 0..3 { @marbles[number] or not other.marbles[number] }
}

// The best of both.
pub fn Entry.joined(self, earlier: Entry?) -> Entry {
  var best = earlier else return self
  best.tenths = min(best.tenths, @tenths)
  if @has_tea { best.has_tea = true }
  if @has_tiptoe { best.has_tiptoe = true }
  for number in 0..marble_count {
    if @marbles[number] { best.marbles[number] = true }
  }

  best
}

// What one visit earned. These are what the browser keeps.
pub data Crossing { room: u32, entry: Entry }
pub Crossing is Json

pub type Scrapbook { pub readonly entries: Map<u32, Entry> }
  // Nothing in it is ever lost or made worse, even by a method that's added later.
  claim every method {
    every room, entry in old @entries { @holds(Crossing { room, entry }) }
  }

pub spec fn Scrapbook.holds(self, crossing: Crossing) -> Bool {
  @entries.get(crossing.room) is some(entry) and entry.is_as_good_as(crossing.entry)
}

pub fn Scrapbook.of(crossings: [Crossing]) -> Scrapbook {
  // All that was earned is in it, in whatever order the crossings come.
  claim every crossing in crossings { result.holds(crossing) }

  // Each time, rosette and marble in it was earned by a crossing of that very room.
  claim every room, entry in result.entries { is_earned(room, entry, crossings) }

  var book = Scrapbook { entries: Map() }
  for crossing in crossings { book.add(crossing) }
  book
}

spec fn is_earned(room: u32, entry: Entry, crossings: [Crossing]) -> Bool {
  (any one in crossings { one.room == room and one.entry.tenths == entry.tenths })
    and (not entry.has_tea or any one in crossings { one.room == room and one.entry.has_tea })
    and (not entry.has_tiptoe or any one in crossings { one.room == room and one.entry.has_tiptoe })
    and every number in 0..3 {
      not entry.marbles[number]
        or any one in crossings { one.room == room and one.entry.marbles[number] }
    }
}

fn Scrapbook.add(edit self, crossing: Crossing) {
  // A visit changes only its own room's entry.
  claim every room: u32 {
    room == crossing.room or @entries.get(room) == (old @entries).get(room)
  }

  @entries[crossing.room] = crossing.entry.joined(@entries.get(crossing.room))
}

pub fn Scrapbook.rooms_in_order(self) -> List<u32> {
  claim is_permutation(result, @entries.keys())
  claim every at in 1..result.size { result[at - 1] <= result[at] }

  @entries.keys().sorted()
}

pub fn Scrapbook.rosette_count(self) -> Int {
  @entries.values().sum(entry => Rosette.all.count(rosette => entry.has(rosette)))
}

pub fn Scrapbook.first_uncrossed(self) -> u32 {
  claim result >= 1 and every room: u32 {
    if 1 <= room < result { @entries.has(room) }
  }

  claim not @entries.has(result) or result == u32.max_value()

  var room: u32 = 1
  while @entries.has(room) and room < u32.max_value() { room += 1 }
  room
}
