// The proof that Tiptoe and Marbles can be won in every room, by the presses that a player has.
import ../rules/scrapbook { Crossing, Entry, Scrapbook }
import ../visit { Visit }
import ./by_hand
import ./fetching

pub fn win_tiptoe(room: u32) -> Scrapbook {
  claim result.entries.get(room) is some(entry) and entry.has(:tiptoe)
  claim terminates

  Scrapbook.of([kept(room, by_hand.cross(room, :space))])
}

// This takes a visit for each marble.
pub fn win_marbles(room: u32) -> Scrapbook {
  claim result.entries.get(room) is some(entry) and entry.has(:marbles)
  claim terminates

  Scrapbook.of([
    kept(room, fetching.bring_to_kitchen(room, 0)),
    kept(room, fetching.bring_to_kitchen(room, 1)),
    kept(room, fetching.bring_to_kitchen(room, 2)),
  ])
}

// What the page saves when this visit arrives.
fn kept(room: u32, visit: Visit) -> Crossing {
  proved require visit.game.has_arrived() and not visit.race.is_practice
  claim never panics

  finish = visit.race.finish else panic("an arrival is judged")
  Crossing { room, entry: Entry.earned_by(finish) else panic("only practice earns nothing") }
}
