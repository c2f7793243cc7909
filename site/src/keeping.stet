// Keeps the scrapbook in the browser. Each crossing is saved under a key of its own and is never
// rewritten, so no tab can spoil what another has saved, even one that couldn't read it.
import page
import storage
import ./rules/race { Finish }
import ./rules/scrapbook { Crossing, Entry, Scrapbook }
import ./rules/verdict { Verdict }

live crossings = storage.records<Crossing>("crossings", shows_notice: false)

pub live book = Scrapbook.of(@crossings.all.values())

// A browser may never answer, and the game mustn't wait for ever.
var is_overdue = false
pub live is_loading = @crossings.is_loading and not @is_overdue

task lose_patience {
  run while @crossings.is_loading

  await sleep(5s)
  @is_overdue = true
}

pub live trouble: Text? = if @crossings.is_unavailable or (@crossings.is_loading and @is_overdue) {
  "Your scrapbook can't be read or saved."
} else if @crossings.has_failed {
  "Your scrapbook can't be saved."
} else if not @crossings.unreadable.is_empty() {
  "Part of your scrapbook can't be read."
} else {
  none
}

// Returns none for practice.
pub fn record(room: u32, finish: Finish) -> Verdict? {
  earned = try Entry.earned_by(finish)
  verdict = Verdict { earned, earlier: @book.entries.get(room) }
  @crossings.set(page.uuid(), Crossing { room, entry: earned })
  verdict
}

pub live has_anything = not (@crossings.all.is_empty() and @crossings.unreadable.is_empty())

pub fn forget_everything() {
  for key in @crossings.all.keys() + @crossings.unreadable { @crossings.remove(key) }
}
