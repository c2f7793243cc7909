// Rosettes and times, as every part of the page shows them.
import icons { Icon }
import ./rules/scrapbook { Entry, Rosette }

pub fn in_seconds(tenths: Int) -> Text { "{tenths / 10}.{tenths % 10} s" }

table emblem(rosette: Rosette) -> icons.Drawing {
  :tea     => icons.coffee
  :tiptoe  => icons.feather
  :marbles => icons.circle_dot
}

// One that isn't won is only an outline.
pub view Ribbon(rosette: Rosette, is_won: Bool) {
  <span class="rosette {rosette.name}" class.won={is_won}><Icon name={emblem(rosette)}/></span>
}

// A room's three, with the names of those that are won for someone who can't see them.
pub view Ribbons(entry: Entry?) {
  won = Rosette.all.filter(rosette => entry?.has(rosette) == true)
  names = if won.is_empty() { "none" } else { won.map(rosette => rosette.title).join(", ") }

  <span class="ribbons" role="img" aria-label="Rosettes: {names}">
    for rosette in Rosette.all { <Ribbon rosette={rosette} is_won={won.has(rosette)}/> }
  </span>
}

pub view Legend() {
  <ul class="legend">
    for rosette in Rosette.all {
      <li>
        <Ribbon rosette={rosette} is_won={true}/>
        <span><strong>"{rosette.title}: "</strong>{rosette.rule}</span>
      </li>
    }
  </ul>
}
