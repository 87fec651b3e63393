// The hole that one cut needs by itself: a level floor, with sides that slope up from its edge.
import ./design { Cut }
import ./geometry { Point, Region }
import ./units { Depth, Meters, Slope }

// In millimeters. This is further than any slope can spread.
pub type Distance = Int where 0 <= it <= 100_000_000_000

// What a cut asks for at one spot, and how far that spot is from its floor.
pub data Level { depth: Depth, distance: Distance }

pub type Pit {
  pub readonly floor: Region,
  pub readonly depth: Depth,
  pub readonly slope: Slope,
  // The sides end at this depth, as there's no ground above it.
  pub readonly top: Depth,
  // How many meters the sides spread on their way to `top`, rounded up to a whole millimeter.
  pub readonly reach: F64,
}
  claim @reach == F64(run_between(@depth, @top, @slope)) / 1000.0

pub fn Pit.new(cut: Cut, top: Depth) -> Pit {
  claim result.is_of(cut) and result.top == top

  reach = F64(run_between(cut.depth, top, cut.slope)) / 1000.0
  Pit { floor: cut.floor.region(), depth: cut.depth, slope: cut.slope, top, reach }
}

// Whether it has this cut's floor, depth and slope.
pub spec fn Pit.is_of(self, cut: Cut) -> Bool {
  identical(@floor, cut.floor.region()) and @depth == cut.depth and @slope == cut.slope
}

// Returns the first whole millimeter off the floor at which a side has risen from `depth` to `top`.
fn run_between(depth: Depth, top: Depth, slope: Slope) -> Distance {
  spec height = max(depth.units - top.units, 0)
  claim result >= 1 and height * slope.units <= 100 * result
  claim result == 1 or 100 * (result - 1) < height * slope.units

  max((depth.units - top.units) * slope.units, 1).ceil_div(100)
}

// Returns how many millimeters a side rises over this distance.
fn rise(distance: Distance, slope: Slope) -> Int {
  // It's the distance divided by the slope, to the nearest millimeter.
  claim 2 * (result * slope.units - 100 * distance).abs() <= slope.units

  (200 * distance + slope.units) / (2 * slope.units)
}

// The slope rule: how many millimeters deep a cut is at this distance from its floor.
pub spec fn sloped_depth(floor: Depth, slope: Slope, distance: Distance) -> Int {
  floor.units - rise(distance, slope)
}

// Returns the level this far from the floor, or none where the side has risen clear of all ground.
pub fn Pit.level_after(self, distance: Distance) -> Level? {
  spec wanted = sloped_depth(@depth, @slope, distance)
  claim (result is not none) == (distance == 0 or wanted > @top.units)
  claim if result is some(level) { level.depth.units == wanted and level.distance == distance }

  // Nothing is dug deeper than the floor, and the floor is dug in full, however high it is.
  claim if result is some(level) { level.depth <= @depth }
  claim if distance == 0 { result is some(level) and level.depth == @depth }

  depth = Meters.units(@depth.units - rise(distance, @slope))
  if distance > 0 and depth <= @top { return none }
  Level { depth, distance }
}

// Moving away from the floor never makes a pit deeper.
pub proof fn sides_only_rise(pit: Pit, near: Distance, far: Distance) {
  require near <= far

  claim if pit.level_after(far) is some(outer) {
    pit.level_after(near) is some(inner) and inner.depth >= outer.depth
  }
}

// Carrying a pit's sides higher keeps every level, and adds none that's below its old top. So it
// digs no more of the ground that was sounded, and reaches no less of the rest.
pub proof fn raising_the_top_only_extends(low: Pit, high: Pit, distance: Distance) {
  require high.depth == low.depth and high.slope == low.slope and high.top <= low.top

  claim match low.level_after(distance) {
    some(level) => high.level_after(distance) == level
    none => if high.level_after(distance) is some(added) { added.depth <= low.top }
  }
}

// Deepening a pit keeps every level, and lowers it by just as much. So a limit never digs less than
// its cut, or than it would with a smaller allowance.
pub proof fn deepening_lowers_every_level(shallow: Pit, deep: Pit, distance: Distance) {
  require deep.slope == shallow.slope and deep.top == shallow.top and deep.depth >= shallow.depth

  claim if shallow.level_after(distance) is some(level) {
    deep.level_after(distance) is some(lower)
      and lower.depth.units - level.depth.units == deep.depth.units - shallow.depth.units
  }
}

pub spec fn nearest_millimeter(meters: F64) -> Distance {
  (meters * 1000.0).round().to_int_clamped(0, 100_000_000_000)
}

// The slope rule gives no level beyond a pit's reach, so nothing is lost by not looking there.
pub proof fn nothing_is_beyond_reach(pit: Pit, meters: F64) {
  require meters > pit.reach

  claim pit.level_after(nearest_millimeter(meters)) is none

  // Rounding can't bring the distance back inside the run. Huge floats are taken separately, as the
  // prover only follows rounding in a range.
  spec run = run_between(pit.depth, pit.top, pit.slope)
  prove 0.0 <= pit.reach <= 1e9
  prove if meters <= 1e10 { meters * 1000.0 >= F64(run) - 0.25 }
  prove if meters <= 1e10 { (meters * 1000.0).round() >= F64(run) }
  prove if meters <= 1e10 { nearest_millimeter(meters) >= run }
  prove if meters > 1e10 { meters * 1000.0 >= 1e12 }
  prove if meters > 1e10 { nearest_millimeter(meters) >= run }
  prove nearest_millimeter(meters) >= run
  prove pit.level_after(run) is none
  sides_only_rise(pit, run, nearest_millimeter(meters))
}

// The same as `level_after`, for a distance in meters.
pub fn Pit.level_beyond(self, meters: F64) -> Level? {
  claim result == @level_after(nearest_millimeter(meters))

  if meters > @reach {
    proof nothing_is_beyond_reach(self, meters)
    return none
  }

  distance =
    (meters * 1000.0).round().to_int(0, 100_000_000_000) else panic("a pit's reach is a Distance")
  @level_after(distance)
}

pub fn Pit.level_at(self, point: Point) -> Level? {
  // It's the slope rule's level for the distance that's measured, looking as far as the reach.
  claim match @floor.distance_within(point, @reach) {
    some(meters) => result == @level_after(nearest_millimeter(meters))
    none => result is none
  }

  @level_beyond(try @floor.distance_within(point, @reach))
}

// A pit's position in its list, and the level that it asks for.
pub data Ruling { pit: Size, level: Level }

// Finds the pit that's deepest at this spot. Of several that are equally deep, it's the first.
pub fn governing(pits: [Pit], point: Point) -> Ruling? {
  claim if result is some(ruling) {
    ruling.pit < pits.size and pits[ruling.pit].level_at(point) == ruling.level
  }

  claim every at in 0..pits.size {
    if pits[at].level_at(point) is some(level) {
      result is some(ruling) and ruling.level.depth >= level.depth
    }
  }

  // A tie goes to the pit that was drawn first.
  claim if result is some(ruling) {
    every at in 0..ruling.pit {
      if pits[at].level_at(point) is some(level) { level.depth < ruling.level.depth }
    }
  }

  var deepest: Ruling? = none
  for index, pit in pits {
    level = pit.level_at(point) else continue
    if deepest is some(ruling) and ruling.level.depth >= level.depth { continue }
    deepest = Ruling { pit: index, level }
  }

  deepest
}
