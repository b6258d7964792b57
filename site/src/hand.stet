// What the pointer does to the world. Positions are in the picture's units.
import shading { Vec2 }
import ./rules/census { Sounding }
import ./rules/previews { Stroke }
import ./rules/stone { tallest_rim }
import ./world { World }

// A stroke is more than the rises of two new lips differ by, so one nearly always turns a stream.
pub table Tool | label: Str | stroke: Int {
  notch        | "Notch"    | -12
  raise        | "Raise"    | 12
  look         | "Look"     | 0
}

// A press takes the nearest rim, but a drag takes only those that it passes right over.
const press_reach: F32 = 0.9
const drag_reach: F32 = 0.08

// The first stroke waits a moment, in case a second finger is on its way to pinch.
const first_stroke_seconds = 0.12
const stroke_seconds = 0.5

// A `poised` tool hasn't made its first stroke yet.
pub type Grip = empty | poised | carving | carrying(spring: Size) | panning

// `lip` is the one that the tool is on, and `wait` is the seconds until its next stroke. `struck`
// has the lips that it has struck and stayed within reach of.
pub type Hand {
  pub readonly tool: Tool = :notch,
  pub readonly position: Vec2? = none,
  pub readonly grip: Grip = :empty,
  pub readonly lip: Size? = none,
  wait: F64 = 0.0,
  struck: List<Size> = [],
}
  // Look never takes hold of a rim or a spring.
  claim if @tool == :look { @lip is none and @grip is :empty | :panning }
  // Only a press takes hold of anything, however long the hand is held and wherever it goes.
  claim every pub method except [press] { old @is_at_work() or not @is_at_work() }

pub fn Hand.new() -> Hand { Hand {} }

// Whether it has hold of a rim or a spring. No other hand changes the world.
pub fn Hand.is_at_work(self) -> Bool {
  claim result == (@grip is not :empty | :panning)

  @grip is :poised | :carving | :carrying(_)
}

// Whether its lips and its spring are ones that this world has.
pub fn Hand.fits(self, world: World) -> Bool {
  if @lip is some(lip) and lip >= world.terraces.lips.size { return false }
  if @struck.any(lip => lip >= world.terraces.lips.size) { return false }
  not (@grip is :carrying(spring) and spring >= world.springs.size)
}

// The basin under the pointer. It's hidden while the view moves, when it would only flicker.
pub fn Hand.basin(self, world: World) -> Size? {
  if @grip == :panning { none } else { world.terraces.basin_at(try @position) }
}

// The pool under the pointer.
pub fn Hand.sound(self, world: World) -> Sounding? {
  // Whatever the tool, it's the pool of the basin that's seen there.
  claim if @grip != :panning
      and @position is some(point)
      and world.terraces.basin_at(point) is some(basin) {
    result is some(pool) and pool.basins.has(basin)
  } else {
    result is none
  }

  Sounding(world.hill, try @basin(world))
}

// What the tool would do next, held or not. It's none if that would move no lip.
pub fn Hand.next_stroke(self, world: World) -> Stroke? {
  require @fits(world)
  claim if result is some(next) { @lip == next.lip and next.change == @tool.stroke }
  claim (result is not none)
    == (@lip is some(lip)
      and (world.hill.stone.rise(lip) + @tool.stroke).clamp(1, 96) != world.hill.stone.rise(lip))

  lip = try @lip
  limit = if @tool.stroke < 0 { 1 } else { tallest_rim }
  if world.hill.stone.rise(lip) == limit { none } else { Stroke { lip, change: @tool.stroke } }
}

// What one event may do to the world. No hand ever moves a drop, or makes a change that the page
// doesn't know it would lose.
spec fn Hand.may_change(self, before: World, after: World) -> Bool {
  if not after.is_edited { return identical(after, before) }
  match @grip {
    :empty | :panning => identical(after, before)
    :poised | :carving => is_only_carved(before, after)
    :carrying(_) => identical(after.hill, before.hill)
  }
}

spec fn is_only_carved(before: World, after: World) -> Bool {
  after.hill.is_only_carved_from(before.hill) and after.springs == before.springs
}

pub fn Hand.choose(edit self, tool: Tool, world: World) {
  claim never panics
  claim @fits(world)

  self = Hand { tool, position: @position }
  @let_go(world)
}

pub fn Hand.press(edit self, point: Vec2, world: World) {
  claim never panics
  claim @fits(world)

  @hover(point, world)
  (@wait, @struck) = (first_stroke_seconds, [])
  @grip = if @tool != :look and world.spring_at(point) is some(spring) {
    :carrying(spring)
  } else if @lip is none {
    :panning
  } else {
    :poised
  }
}

pub fn Hand.move(edit self, point: Vec2, edit world: World) {
  require @fits(world)
  claim never panics
  claim @fits(world)
  claim (old self).may_change(old world, world)

  match @grip {
    :poised | :carving => @drag(point, edit world)
    :carrying(spring) => world.move_spring(spring, point)
    :empty | :panning => {}
  }

  @place(point, world)
}

// Puts the hand at a point, and touches nothing on the way. It lets go of a rim that's out of
// reach.
pub fn Hand.place(edit self, point: Vec2, world: World) {
  require @fits(world)
  claim never panics
  claim @fits(world)

  @position = point
  if @grip == :empty {
    @hover(point, world)
  } else if @lip is some(lip) and world.terraces.distance_to(lip, point) >= press_reach {
    @lip = none
  }
}

pub fn Hand.pass_time(edit self, seconds: F64, edit world: World) {
  require @fits(world)
  claim never panics
  claim @fits(world)
  claim (old self).may_change(old world, world)

  if @grip is not :poised | :carving { return }
  @wait -= seconds
  if @wait <= 0.0 { @strike(edit world) }
}

pub fn Hand.lift(edit self, was_tap: Bool, edit world: World) {
  require @fits(world)
  claim never panics
  claim @fits(world)
  claim (old self).may_change(old world, world) and @grip == :empty
  claim was_tap or world.springs == old world.springs

  if @grip == :poised { @strike(edit world) }
  if was_tap and @grip is :carrying(spring) { world.change_dye(spring) }
  @let_go(world)
}

// Drops whatever the hand was doing, since the view is being moved.
pub fn Hand.start_panning(edit self) { (@grip, @lip) = (:panning, none) }

pub fn Hand.leave(edit self) { self = Hand { tool: @tool } }

pub fn Hand.let_go(edit self, world: World) {
  @grip = :empty
  if @position is some(point) { @hover(point, world) }
}

fn Hand.hover(edit self, point: Vec2, world: World) {
  @position = point
  can_carve = @tool != :look and world.spring_at(point) is none
  @lip = if can_carve { world.terraces.lip_near(point, press_reach) } else { none }
}

// Strikes each rim on the way to a point, however fast the pointer went. It has to leave a rim
// before it can strike that one again, or a tremble would make many strokes.
fn Hand.drag(edit self, to: Vec2, edit world: World) {
  proved require @tool != :look and @fits(world)
  claim @fits(world)

  if @grip == :poised { @strike(edit world) }
  from = @position else to
  steps = ((to - from).length() / drag_reach).to_int_clamped(1, 1000)
  for step in 1..=steps {
    invariant @fits(world)
    invariant world.is_edited or identical(world, old world)

    point = from.mix(to, F32(step) / F32(steps))
    @struck.retain(lip => world.terraces.distance_to(lip, point) < press_reach)
    crossed = world.terraces.lip_near(point, drag_reach) else continue
    @lip = crossed
    if not @struck.has(crossed) { @strike(edit world) }
  }
}

fn Hand.strike(edit self, edit world: World) {
  proved require @tool != :look and @fits(world)
  claim @fits(world)

  // It makes just the stroke that's previewed.
  claim before World.carve(_, lip, change) { old @lip == lip and change == (old @tool).stroke }

  (@grip, @wait) = (:carving, stroke_seconds)
  lip = @lip else return
  world.carve(lip, @tool.stroke)
  if not @struck.has(lip) { @struck.push(lip) }
}
