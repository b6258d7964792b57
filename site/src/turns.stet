// Which of several tabs was opened last. That one does the saving.
import json { Json }

// `opened_at` is in milliseconds. `lot` is random, and settles a tie.
pub data Turn { opened_at: Int, lot: Int }
pub Turn is Json { is_saved = true }

// A turn goes by the clock, so that tabs which couldn't store theirs are still in order.
pub fn Turn.after(latest: Turn?, now: Int, lot: Int) -> Turn {
  require if latest is some(last) { last.opened_at < Int.max_value() }

  // A new tab takes over, even if the clock has been put back.
  claim if latest is some(last) { last.yields_to(result) }
  claim result.opened_at >= now

  Turn { opened_at: if latest is some(last) { max(now, last.opened_at + 1) } else { now }, lot }
}

pub fn Turn.yields_to(self, other: Turn) -> Bool {
  (@opened_at, @lot) < (other.opened_at, other.lot)
}

// Of two tabs, just one gives way.
pub proof fn one_yields(a: Turn, b: Turn) {
  claim a == b or a.yields_to(b) != b.yields_to(a)
  claim not a.yields_to(a)
}
