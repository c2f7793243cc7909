// What you're shown when you reach the kitchen.
import widgets/shortcuts
import ./hud
import ./keys
import ./overlay { Overlay }
import ./prizes { Ribbon, in_seconds }
import ./rules/marbles { marble_count }
import ./rules/race { Finish }
import ./rules/scrapbook { Rosette }
import ./rules/verdict { Verdict }
import ./session

pub view Arrival(finish: Finish, verdict: Verdict?) {
  var is_open = false
  var listener = shortcuts.Listener()

  // There's a moment to watch the chase give up first.
  task open {
    await sleep(1.5s)
    @is_open = true
  }

  if @is_open and not session.is_paused {
    <Overlay
      class="arrival"
      aria-label="You reached the kitchen"
      on.close={@is_open = false}
      on.keydown={
        if event.key == " " { return }  // That's for the button that has the focus.
        if keys.action_for(edit @listener, event) == :scrapbook { session.pause_for(:scrapbook) }
      }
    >
      <h2>"You reached the kitchen!"</h2>
      <dl class="stats">
        <div><dt>"Time"</dt><dd>{in_seconds(scrapbook.in_tenths(finish.ticks))}</dd></div>
        <div><dt>"Hugs"</dt><dd>{finish.hugs}</dd></div>
        <div><dt>"Socks still on"</dt><dd>{finish.socks_on}</dd></div>
        <div>
          <dt>"Marbles brought"</dt>
          <dd>"{finish.marbles.count(is_brought => is_brought)} of {marble_count}"</dd>
        </div>
      </dl>
      if verdict is some(judged) {
        <Winnings verdict={judged}/>
      } else {
        <p class="verdict">"That was practice, since Show me was on, so nothing is recorded."</p>
      }
      <hud.Trouble/>
      <div class="row">
        <button class="primary" autofocus on.click={session.enter_next_room()}>"Next room"</button>
        <button on.click={session.start_over()}>"Try again"</button>
        <button class="ghost" on.click={session.pause_for(:scrapbook)}>"Scrapbook"</button>
        <button class="ghost" on.click={@is_open = false}>"Stay and tease the carpet"</button>
      </div>
    </Overlay>
  }
}

view Winnings(verdict: Verdict) {
  <p class="verdict" class.new={verdict.is_new_best()}>
    if verdict.is_new_best() {
      "A new best time!"
    } else {
      "Your best is still {in_seconds(verdict.entry().tenths)}."
    }
  </p>
  <ul class="winnings">
    for rosette in Rosette.all {
      standing = verdict.standing(rosette)
      <li class.new={standing == :newly_won}>
        <Ribbon rosette={rosette} is_won={standing != :missed}/>
        <strong>{rosette.title}</strong>
        <small>
          match standing {
            :newly_won => "New!"
            :won_again => "Won, as before"
            :missed
              if rosette
                == :marbles => "{verdict.entry().marbles_collected()} of {marble_count} collected"
            :missed => "Not this time"
          }
        </small>
      </li>
    }
  </ul>
}
