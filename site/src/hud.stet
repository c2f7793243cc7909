// The words and buttons around the room.
import icons { Icon }
import ./keeping
import ./prizes
import ./rules/marbles { marble_count }
import ./session
import ./status
import ./weaves/design { Design }

pub view Heading() {
  <header>
    <h1>"The Carpet Loves You"</h1>
    if session.seed is some(seed) { <Rooms seed={seed}/> }
    <ul class="tally">
      <li><Icon name={icons.footprints}/>{session.status.socks_left.with_noun("sock", "socks")}</li>
      <li><Icon name={icons.heart}/>{session.status.hugs.with_noun("hug", "hugs")}</li>
      <li><Icon name={icons.circle_dot}/>"{session.status.marbles} of {marble_count} marbles"</li>
      <li>
        <Icon name={icons.timer}/><span class="clock">{session.status.clock()}</span>
        if session.status.kettle() is some(kettle) {
          <small class="kettle" class.boiled={session.status.has_boiled}>{kettle}</small>
        }
      </li>
    </ul>
  </header>
}

view Rooms(seed: u32) {
  <nav aria-label="Rooms">
    <button
      class="ghost icon"
      aria-label="Previous room"
      disabled={seed <= 1}
      on.click={session.enter(seed - 1)}
    >
      <Icon name={icons.chevron_left}/>
    </button>
    <h2>
      "Room {seed}"
      <prizes.Ribbons entry={keeping.book.entries.get(seed)}/>
      if session.status.is_practice {
        <small class="practice">"Practice visit"</small>
      } else {
        <small>{Design(seed).style.title}</small>
      }
    </h2>
    <button class="ghost icon" aria-label="Skip this room" on.click={session.enter_next_room()}>
      <Icon name={icons.chevron_right}/>
    </button>
  </nav>
}

pub view Advice() {
  <div class="advice">
    <p role="status" data-longest={status.lesson}>
      <span>
        if session.hands.aim.is_being_taken {
          "Press where the sock should land."
        } else {
          {session.status.advice}
        }
      </span>
    </p>
    <Trouble/>
    <ul class="temperaments">
      <li class="red">"Reds sprint, and hear from afar"</li>
      <li class="blue">"Blues dawdle"</li>
      <li class="gold">"Golds follow a neighbour"</li>
    </ul>
  </div>
}

// This shows where T would throw, for someone who has no pointer to see.
pub view Sights() {
  <div class="sights">
    <div
      style.left="{session.hands.aim.spot.x * 100}%"
      style.top="{session.hands.aim.spot.y * 100}%"
    >
      <Icon name={icons.crosshair}/>
      <small>"Arrows, then T"</small>
    </div>
  </div>
}

pub view Trouble() {
  if keeping.trouble is some(trouble) { <p class="trouble" role="alert">{trouble}</p> }
}
