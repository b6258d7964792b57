// The lines that routes are drawn in. Where several run together, each has a lane of its own.
import shading { Rgb, srgb, white }
import ../rules/drops { Dye }
import ./tints

// The dark edge that sets a line off from stone and water of any color.
pub const edging = srgb(0x17143a)

// The pointer's route is white, and a spring's has its dye.
const inks = [
  white,
  tints.of_dye(:turquoise),
  tints.of_dye(:gold),
  tints.of_dye(:rose),
  tints.of_dye(:indigo),
]

// There's a solid lane for each ink, and after those a dotted one for each ink's preview.
pub const ink_count: u32 = 5
pub const lane_count: u32 = 2 * ink_count

pub fn ink_of(lane: u32) -> Rgb { inks[lane % ink_count] }

// A set of lanes, with a bit for each.
pub data Lanes { bits: u32 = 0 }

// The solid lane of a spring with this dye, or with none, the pointer's.
pub fn Lanes.of(dye: Dye?) -> Lanes {
  Lanes { bits: if dye is some(found) { u32(2) << Int(found) } else { 1 } }
}

pub fn Lanes.solid(self) -> Lanes { Lanes { bits: @bits % (1 << ink_count) } }

// The lanes for the previews of its solid ones.
pub fn Lanes.dotted(self) -> Lanes { Lanes { bits: @solid().bits << ink_count } }

pub fn Lanes.add(edit self, more: Lanes) { @bits |= more.bits }

pub fn Lanes.has(self, lane: u32) -> Bool { lane < lane_count and (@bits >> lane) & 1 == 1 }

pub fn Lanes.count(self) -> F32 {
  var count: F32 = 0
  for lane in 0..lane_count {
    if @has(lane) { count += 1 }
  }

  count
}

// The ink of the lane that's this far through the set, where each lane takes up one.
pub fn Lanes.ink_at(self, place: F32) -> Rgb {
  var found: u32 = 0, passed: F32 = 0
  for lane in 0..lane_count {
    if not @has(lane) { continue }
    if passed <= max(place, 0) { found = lane }
    passed += 1
  }

  ink_of(found)
}
