// The routes that the page shows. They're worked out from a world that's only read.
import ./hand { Hand }
import ./rules/drops { Dye }
import ./rules/previews { Forecast, Preview, Stroke }
import ./world { World }

must only panic explicitly

// A spring's route.
pub data Stream { dye: Dye, forecast: Forecast }

// `pointed` is for the basin under the pointer. `new_rise` is that of the rim under the tool, after
// the stroke that's previewed.
pub data Outlook { pointed: Forecast? = none, streams: List<Stream> = [], new_rise: Int? = none }

// `can_press` is whether a press that was made now would reach the hill.
pub fn Outlook.new(world: World, hand: Hand, shows_streams: Bool, can_press: Bool) -> Outlook {
  require hand.fits(world)

  basin = hand.basin(world)
  stroke: Stroke? = if can_press or hand.is_at_work() { hand.next_stroke(world) } else { none }
  springs = if shows_streams {
    world.springs
  } else if hand.grip is :carrying(spring) {
    [world.springs[spring]]
  } else {
    []
  }

  if basin is none and stroke is none and springs.is_empty() { return Outlook {} }
  preview = Preview(world.hill, stroke)
  Outlook {
    pointed: if basin is some(first) { preview.forecast(first) } else { none },
    streams: springs.filter_map(spring => {
      Stream { dye: spring.dye, forecast: try preview.forecast(spring.basin) }
    }),
    new_rise: if stroke is some(next) and preview.after is some(after) {
      after.stone.rise(next.lip)
    } else {
      none
    },
  }
}
