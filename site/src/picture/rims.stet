// What each lip does to the look of the rim that it's in.
import shading { Rgb, Rgba, abs, black, smoothstep, transparent }
import ../terraces { Span }

// One lip as it's shown. `lift` is how far it has been built up, in the picture's units, or notched
// if that's negative. `drowned`, `flow` and `aim` go from 0 to 1. `beyond` is the water on its far
// side, and the stain's alpha is its strength.
pub data Spillway {
  span: Span,
  lift: F32 = 0,
  drowned: F32 = 0,
  flow: F32 = 0,
  aim: F32 = 0,
  beyond: Rgb = black,
  stain: Rgba = transparent,
}

// What the lips add up to at one x of a rim. Its colors are premultiplied.
pub data Rim {
  lift: F32 = 0,
  aim: F32 = 0,
  lake: Rgba = transparent,
  stream: F32 = 0,
  stain: Rgba = transparent,
}

// `fallen` is how far below the rim the point is, since stains fan out on the way down.
pub fn Rim.add(edit self, lip: Spillway, x: F32, fallen: F32) {
  aside = abs(x - lip.span.middle())
  half_width = (lip.span.right - lip.span.left) / 2
  whole_span = smoothstep(half_width + 0.22, half_width + 0.06, aside)
  notch = smoothstep(0.24, 0.1, aside)
  @lift += lip.lift
    * (if lip.lift > 0 { smoothstep(half_width + 0.16, half_width - 0.12, aside) } else { notch })
  @aim += lip.aim * smoothstep(half_width + 0.12, half_width + 0.08, aside)
  @lake = @lake.mix(lip.beyond.opaque(), lip.drowned * whole_span)
  @stream = max(@stream, smoothstep(0.17, 0.08, aside / (0.4 + lip.flow)) * min(lip.flow * 4, 1))
  spread = 0.12 + (0.3 + fallen * 0.4) * lip.stain.a
  @stain =
    @stain.mix(lip.stain.rgb().opaque(), smoothstep(spread, spread * 0.3, aside) * lip.stain.a)
}
