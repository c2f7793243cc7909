const no_marbles = [false, false, false]

fn finish_at(ticks: Int, hugs: Int = 0, socks_thrown: Int = 0) -> Finish {
  Finish {
    ticks,
    beat_the_kettle: ticks < 1200,
    hugs,
    socks_thrown,
    socks_on: 2 - socks_thrown,
    marbles: no_marbles,
    is_practice: false,
  }
}

fn crossing_of(room: u32, finish: Finish) -> Crossing {
  Crossing { room, entry: Entry.earned_by(finish) else panic("it isn't practice") }
}

fn rosettes_for(finish: Finish) -> List<Rosette> {
  Rosette.all.filter(rosette => crossing_of(1, finish).entry.has(rosette))
}

test "a sock or a hug costs Tiptoe and not Tea, and a time is rounded down" {
  expect rosettes_for(finish_at(1199)) == [:tea, :tiptoe]
  expect rosettes_for(finish_at(1200)) == [:tiptoe]
  expect rosettes_for(finish_at(1199, socks_thrown: 1)) == [:tea]
  expect rosettes_for(finish_at(1199, hugs: 1)) == [:tea]
  expect [1199, 1200].map(ticks => crossing_of(1, finish_at(ticks)).entry.tenths) == [399, 400]
}

test "practice earns nothing" {
  expect Entry.earned_by(Finish { ..finish_at(900), is_practice: true }) is none
}

test "a late arrival with a hug wins nothing, but its room is listed with its time" {
  book = Scrapbook.of([crossing_of(1, finish_at(1500, hugs: 1))])
  expect book.rooms_in_order() == [1] and book.rosette_count() == 0
  expect book.entries.get(1)?.tenths == 500
}

test "rooms are in number order, and the first that's uncrossed counts from 1" {
  book = Scrapbook.of([10, 2, 0, 1].map(room => crossing_of(u32(room), finish_at(900))))
  expect book.rooms_in_order() == [0, 1, 2, 10] and book.rosette_count() == 8
  expect book.first_uncrossed() == 3 and Scrapbook.of([]).first_uncrossed() == 1
}

type FewRooms = u32 where it <= 3

test "each room has the best of its own crossings, in whatever order they came" (
  visits: List<(FewRooms, Entry)>,
) {
  crossings = visits.map(((room, entry)) => Crossing { room, entry })
  book = Scrapbook.of(crossings)
  expect book == Scrapbook.of(crossings.reversed())
  for room in 0..=3 {
    own = crossings.filter(crossing => crossing.room == room).map(crossing => crossing.entry)
    best = own.map(entry => entry.tenths).min().map(tenths => Entry {
      tenths,
      has_tea: own.any(entry => entry.has_tea),
      has_tiptoe: own.any(entry => entry.has_tiptoe),
      marbles: [
        own.any(entry => entry.marbles[0]),
        own.any(entry => entry.marbles[1]),
        own.any(entry => entry.marbles[2]),
      ],
    })

    expect book.entries.get(u32(room)) == best
  }
}
