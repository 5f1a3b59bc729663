// The two shapes that the game is built from, and how they touch.
import ./vector { Vector, point }

// A line with round ends. Every part of the bicycle is one of these.
pub data Capsule { from: Vector, to: Vector, radius: F64 }

pub data Bounds { left: F64, top: F64, right: F64, bottom: F64 }

// Everything within `radius` of a rectangle. If the rectangle is a point, that makes a disc.
pub data Solid { core: Bounds, radius: F64 }

// A capsule has sunk `depth` into a solid at `place`, and the way out is along `normal`.
pub data Contact { place: Vector, normal: Vector, depth: F64 }

pub fn Bounds.width(self) -> F64 { @right - @left }

pub fn Bounds.height(self) -> F64 { @bottom - @top }

pub fn Bounds.center(self) -> Vector { point(@left + @right, @top + @bottom) / 2.0 }

pub fn Bounds.grown(self, by: F64) -> Bounds {
  Bounds { left: @left - by, top: @top - by, right: @right + by, bottom: @bottom + by }
}

pub fn Bounds.meets(self, other: Bounds) -> Bool {
  @left <= other.right and other.left <= @right and @top <= other.bottom and other.top <= @bottom
}

pub fn around(center: Vector, reach: F64) -> Bounds {
  Bounds { left: center.x, top: center.y, right: center.x, bottom: center.y }.grown(reach)
}

fn Bounds.corners(self) -> [Vector; 4] {
  [point(@left, @top), point(@right, @top), point(@right, @bottom), point(@left, @bottom)]
}

fn Bounds.nearest_to(self, place: Vector) -> Vector {
  point(place.x.clamp(@left, @right), place.y.clamp(@top, @bottom))
}

pub fn Solid.bounds(self) -> Bounds { @core.grown(@radius) }

pub fn Capsule.bounds(self) -> Bounds { @line_bounds().grown(@radius) }

fn Capsule.line_bounds(self) -> Bounds {
  Bounds {
    left: min(@from.x, @to.x),
    top: min(@from.y, @to.y),
    right: max(@from.x, @to.x),
    bottom: max(@from.y, @to.y),
  }
}

// The point on the capsule's center line that's nearest to a place.
pub fn Capsule.nearest_to(self, place: Vector) -> Vector {
  line = @to - @from
  if line.along(line) == 0.0 { return @from }
  @from + line * ((place - @from).along(line) / line.along(line)).clamp(0.0, 1.0)
}

// A line misses a rectangle if their bounds are apart, or if it has all four corners on one side.
fn Capsule.line_crosses(self, core: Bounds) -> Bool {
  if not @line_bounds().meets(core) { return false }
  (line, corners) = (@to - @from, core.corners())
  corners.any(corner => line.across(corner - @from) >= 0.0)
    and corners.any(corner => line.across(corner - @from) <= 0.0)
}

// The nearest two points on a capsule's line and on a rectangle that it doesn't cross. One of them
// is always an end of the line or a corner of the rectangle.
fn Capsule.closest_pair(self, core: Bounds) -> (Vector, Vector) {
  var mine = @from, theirs = core.nearest_to(@from)
  if (@to - core.nearest_to(@to)).length() < (mine - theirs).length() {
    (mine, theirs) = (@to, core.nearest_to(@to))
  }

  for corner in core.corners() {
    nearest = @nearest_to(corner)
    if (nearest - corner).length() < (mine - theirs).length() { (mine, theirs) = (nearest, corner) }
  }

  (mine, theirs)
}

// How the capsule overlaps the solid, or none if it doesn't. Just touching isn't an overlap.
pub fn Capsule.contact(self, solid: Solid) -> Contact? {
  reach = @radius + solid.radius
  if not @line_bounds().meets(solid.core.grown(reach)) { return none }

  (place, on_core) = @closest_pair(solid.core)
  distance = (place - on_core).length()

  // A capsule that's in this deep has no telling way out.
  if distance == 0.0 or @line_crosses(solid.core) {
    return Contact { place, normal: Vector {}, depth: reach }
  }

  if distance >= reach { return none }
  Contact { place, normal: (place - on_core) / distance, depth: reach - distance }
}
