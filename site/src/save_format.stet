// A world as it's saved. It comes from outside, so it's nothing but values until it's been checked.
import json { Json }
import ./rules/snapshot { Snapshot }
import ./rules/stone { tallest_rim }
import ./springs { Spring, have_own_basins }
import ./terraces { Terraces }

must only panic explicitly

// The hill is laid out again from the seed, so a change to layout.stet would spoil every save.
pub data SavedWorld {
  seed: Int,
  hill: Snapshot,
  springs: List<Spring>,
  first_rises: List<Int>,
  grows_crust: Bool,
  is_edited: Bool,
  drops_until_layer: List<Int>,
}

pub SavedWorld is Json { is_saved = true }

// Whether its springs and first rises are allowed on this layout. The hill and the crust check
// their own parts as they're restored.
pub fn SavedWorld.fits(self, terraces: Terraces) -> Bool {
  have_own_basins(@springs, terraces.bowls.size)
    and @first_rises.size == terraces.lips.size
    and @first_rises.all(rise => 1 <= rise <= tallest_rim)
}
