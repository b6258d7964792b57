// A hill, with a place in the picture for each of its parts.
import random
import ./rules/hill { Hill }
import ./terraces { Terraces }

pub type World { pub readonly terraces: Terraces, pub readonly hill: Hill }

pub fn World.new(seed: Int) -> World {
  var rng = random.new(seed)
  (layout, stone) = terraces.lay_out(edit rng)
  World { terraces: layout, hill: Hill(stone) }
}
