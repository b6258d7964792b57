// The one hill that the browser keeps, and whether this tab is keeping it.
import json
import storage
import ./save_format { SavedWorld }
import ./turns { Turn }
import ./world { World }

const hill_key = "hill"
const turn_key = "turn"

// A tab is `superseded` for good once a newer one has opened.
pub type Status = saving | failing | superseded

pub var status = Status.saving

// This comes before the hill is read, so that an older tab saves nothing that this one would miss.
var turn = take_turn()

// Whether anything was saved when the page opened.
pub var had_save = Storage.get(:local, hill_key) is not none

live other_tabs = storage.watch(turn_key, on.outside_change: look_for_newer_tab())

// Returns none if there's no save, or if it can't be opened.
pub fn load() -> World? {
  text = try Storage.get(:local, hill_key)
  World.restore(try json.try_decode<SavedWorld>(text))
}

pub fn save(world: World) {
  if @status != :superseded { @status = write(json.encode(world.to_saved()), @turn) }
}

// It looks at the latest turn itself, since a tab that was frozen hears nothing of a newer one.
fn write(text: Str, turn: Turn) -> Status {
  claim before Storage.set(_, _, _) {
    last latest_turn returned latest and not (latest is some(other) and turn.yields_to(other))
  }

  // The page never takes a hill for saved when it isn't.
  claim if result == :saving { Storage.set(:local, hill_key, some(text)) returned true }

  latest = latest_turn()
  if latest is some(other) and turn.yields_to(other) { return :superseded }
  if latest != turn and not store_turn(turn) { return :failing }
  if Storage.set(:local, hill_key, text) { :saving } else { :failing }
}

fn look_for_newer_tab() {
  if latest_turn() is some(other) and @turn.yields_to(other) { @status = :superseded }
}

// If the turn can't be stored now, each save tries again.
fn take_turn() -> Turn {
  claim last latest_turn returned latest and (if latest is some(found) { found.yields_to(result) })

  next = Turn.after(latest_turn(), Clock.now().ms(), Random.below(1 << 30))
  _ = store_turn(next)
  next
}

fn store_turn(turn: Turn) -> Bool { Storage.set(:local, turn_key, json.encode(turn)) }

// A turn that's damaged, or that none could come after, counts for nothing.
fn latest_turn() -> Turn? {
  latest = try json.try_decode<Turn>(try Storage.get(:local, turn_key))
  if latest.opened_at < Int.max_value() { latest } else { none }
}
