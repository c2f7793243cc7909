// How to play.
import browser
import widgets/shortcuts
import ./keys { commands }
import ./overlay { Overlay }
import ./prizes
import ./session

pub view Help() {
  <Overlay
    class="help"
    aria-label="How to play"
    on.close={session.resume()}
    on.keydown={scroll_words(event)}
  >
    <section tabindex="0" aria-label="Rules and keys">
      <h2>"How to play"</h2>
      <p>"Get from the sofa to the kitchen without being touched by a tuft."</p>
      <ul>
        <li>"Press the carpet to dangle a foot that way, and your own perch to pull it in."</li>
        <li>
          "Press another perch to dash for it, and drag to steer. The heap takes a moment to notice that you've gone."
        </li>
        <li>
          "A right click throws a sock. They prefer it to you for nine seconds, and then it's flat. Walk or run up to a flat sock to get it back."
        </li>
        <li>
          "Three marbles are lost under the carpet. Press one that shows to fetch it. You then run on by yourself toward the next perch, and stop on the first that you reach, where it's yours."
        </li>
        <li>
          "The arrow keys walk, dangle and steer too. With Shift, they step off the edge, and after Throw a sock, they aim it."
        </li>
      </ul>
      <h3>"Beat the kettle"</h3>
      <p>
        "The kettle boils after eight seconds for each hop, and its time is beside the clock. The clock waits for your first move, so study the pattern. Hugs don't stop it."
      </p>
      <prizes.Legend/>
      <ul>
        <li>
          "Your scrapbook keeps each room's rosettes, marbles and best time, from the moment that you reach the kitchen."
        </li>
        <li>"A marble that you've already collected is pearly."</li>
        <li>"Once Show me has been on, the visit is practice, and nothing is recorded."</li>
        <li>"Everything stands still while this help or the scrapbook is open."</li>
      </ul>
      <shortcuts.Sheet commands={commands}/>
    </section>
    <button class="primary" autofocus on.click={session.resume()}>"Back to the carpet"</button>
  </Overlay>
}

// The button has the focus and is outside the words, so the browser wouldn't scroll them itself.
fn scroll_words(key: KeyEvent) {
  words = document.element(".help section")
  (line, page) = (40, words.client_height * 7 / 8)
  pixels = match key.key {
    "ArrowUp" => -line
    "ArrowDown" => line
    "PageUp" => -page
    "PageDown" => page
    "Home" => -words.scroll_height
    "End" => words.scroll_height
    else => return
  }

  key.prevent_default()
  words.scroll_by(0, pixels)
}
