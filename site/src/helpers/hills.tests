// Finds places on a whole hill, and what has changed on it, with no page.
import random { Rng }
import shading { Vec2, vec2 }
import ../hand { Hand }
import ../world { World }

// The page picks a new hill's seed from these.
pub type Seed = Int where 0 <= it < 1_000_000

// Each lip that has moved, with its rise before and after.
pub fn moved_lips(before: World, after: World) -> List<(Size, Int, Int)> {
  List
    .filled_by(
      before.terraces.lips.size,
      lip => (Size(lip), before.hill.stone.rise(lip), after.hill.stone.rise(lip)),
    )
    .filter(((_, was, now)) => now != was)
}

// A point from which a tool takes this lip, and not a spring.
pub fn spot_on(scene: World, lip: Size) -> Vec2 {
  (span, bowl) = (scene.terraces.spans[lip], scene.terraces.bowls[scene.terraces.lips[lip].upper])
  for share in [F32(0.5), 0.25, 0.75, 0.1, 0.9] {
    x = span.left + (span.right - span.left) * share
    var hand = Hand()
    point = vec2(x, (bowl.front(x) + bowl.foot(x)) / 2)
    hand.place(point, scene)
    if hand.lip == lip { return point }
  }

  panic("a spring covers that lip")
}

pub type Place = spring | running_spillway | any_rim | in_picture | in_or_around_picture

// A random point at one of these kinds of place. List a kind twice to make it twice as likely.
pub fn somewhere(scene: World, places: [Place], edit rng: Rng) -> Vec2 {
  running = scene.hill.just_crossed()
  match places[rng.below(places.size)] {
    :spring => scene.mouth(Size(rng.below(8)))
    :running_spillway if not running.is_empty() =>
      scene.terraces.spout(running[rng.below(running.size)])
    :any_rim => scene.terraces.spout(Size(rng.below(scene.terraces.lips.size)))
    :in_picture => vec2(F32(rng.below(88)), F32(rng.below(52)))
    else => vec2(F32(rng.between(-20, 110)), F32(rng.between(-20, 70)))
  }
}
