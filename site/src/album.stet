// The scrapbook as it's shown: a card for each room that you've crossed.
import browser
import icons { Icon }
import widgets/dialog
import ./hud
import ./keeping
import ./overlay { Overlay }
import ./picture/swatch
import ./prizes { Ribbons, in_seconds }
import ./rules/marbles { marble_count }
import ./rules/scrapbook { Entry }
import ./session
import ./weaves/design { Design }

action ask_to_forget() {
  skip if running

  is_sure = await dialog.confirm(
    "Forget everything?",
    detail: "Every rosette, marble and best time will be gone for good, in every tab.",
    accept: "Forget it all",
    decline: "Keep it",
    is_destructive: true,
  )

  if is_sure { keeping.forget_everything() }
}

pub view Album() {
  live rooms = keeping.book.rooms_in_order()

  <Overlay class="album" aria-label="Scrapbook" on.close={session.resume()}>
    <header>
      <hgroup>
        <h2>"Scrapbook"</h2>
        <p class="total">
          "{keeping.book.rosette_count().with_noun("rosette", "rosettes")} from {@rooms.size.with_noun("room", "rooms")}"
        </p>
      </hgroup>
      <button class="ghost small" disabled={not keeping.has_anything} on.click={ask_to_forget()}>
        "Forget everything"
      </button>
      <button
        class="ghost icon"
        autofocus
        aria-label="Close the scrapbook"
        on.click={session.resume()}
      >
        <Icon name={icons.x}/>
      </button>
    </header>
    <hud.Trouble/>
    <prizes.Legend/>
    if @rooms.is_empty() {
      <p class="blank">
        "Nothing here yet. Reach a kitchen, and a swatch of that room's carpet is pasted in."
      </p>
    }
    <ol class="cards">
      for room in @rooms {
        entry = keeping.book.entries.get(room) else continue
        <li><Card room={room} entry={entry}/></li>
      }
    </ol>
  </Overlay>
}

view Card(room: u32, entry: Entry) {
  <button
    class="plain"
    aria-current={session.seed == room}
    on.click={
      session.resume()
      session.enter(room)
    }
  >
    <canvas
      width={swatch.width}
      height={swatch.height}
      aria-hidden="true"
      on.mount={paint_when_seen(element, room)}
    ></canvas>
    <strong>"Room {room}"</strong>
    <small>{Design(room).style.title}</small>
    <Ribbons entry={entry}/>
    <span class="tallies">
      <span>
        for number, is_collected in entry.marbles key number {
          <i class.collected={is_collected}></i>
        }
        "{entry.marbles_collected()} of {marble_count} marbles"
      </span>
      <b>"Best {in_seconds(entry.tenths)}"</b>
    </span>
  </button>
}

// Hundreds of swatches would take seconds to weave, so each waits until it's scrolled to.
fn paint_when_seen(canvas: HTMLCanvasElement, room: u32) {
  IntersectionObserver(sightings => {
    if sightings.any(sighting => sighting.is_intersecting) { swatch.paint(canvas, room) }
  }).observe(canvas)
}
