// Rosettes and times, as every part of the page shows them.
import icons { Icon }
import ./rules/scrapbook { Rosette }

pub fn in_seconds(tenths: Int) -> Text { "{tenths / 10}.{tenths % 10} s" }

table emblem(rosette: Rosette) -> icons.Drawing {
  :tea => icons.coffee
  :tiptoe => icons.feather
  :marbles => icons.circle_dot
}

// One that isn't won is only an outline.
pub view Ribbon(rosette: Rosette, is_won: Bool, ...span) {
  <span class="rosette {rosette.name}" class.won={is_won} ...><Icon name={emblem(rosette)}/></span>
}
