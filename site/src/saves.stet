// The one hill that the browser keeps.
import json
import ./world { SavedWorld, World }

const hill_key = "hill"

pub type Status = saving | failing

pub var status = Status.saving

// Whether anything was saved when the page opened.
pub var had_save = Storage.get(:local, hill_key) is not none

// Returns none if there's no save, or if it can't be opened.
pub fn load() -> World? {
  text = try Storage.get(:local, hill_key)
  World.restore(json.decode_saved<SavedWorld>(text) catch _ { return none })
}

pub fn save(world: World) {
  is_saved = Storage.set(:local, hill_key, json.encode(world.to_saved()))
  @status = if is_saved { :saving } else { :failing }
}
