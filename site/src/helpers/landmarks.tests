// Places on the first hill that tests come back to.
import shading { vec2 }

// A position in the window, in CSS pixels. Those here are for a window of 880 by 520.
pub type Spot = (F64, F64)

// The crosshair begins here.
pub const middle_rim: Spot = (440.0, 260.0)
pub const upper_rim: Spot = (450.0, 240.0)
pub const lower_rim: Spot = (440.0, 360.0)
pub const highest_spring: Spot = (434.0, 56.0)

// The lips that a tool takes at those rims, whose rises are 27, 18 and 24.
pub const middle_lip: Size = 991
pub const upper_lip: Size = 912
pub const lower_lip: Size = 1624

// The outlet of a lake of 378 drops.
pub const lake_outlet: Size = 1763

// This is in the picture's units.
pub const in_a_dry_basin = vec2(47.3, 17.1)
