// Small pieces that the drawings share.
import ../rules/geometry { Bounds, Solid }
import ../rules/vector { Vector }

pub view Area(bounds: Bounds, ...rect) {
  <rect x={bounds.left} y={bounds.top} width={bounds.width()} height={bounds.height()} .../>
}

// Exactly the ground that a solid takes up.
pub view Footprint(solid: Solid, ...rect) {<Area bounds={solid.bounds()} rx={solid.radius} .../>}

pub fn pair(place: Vector) -> Text { "{place.x.to_fixed(1)} {place.y.to_fixed(1)}" }

pub fn translate(place: Vector) -> Text { "translate({pair(place)})" }

// The path data for a line through the points.
pub fn through(points: [Vector]) -> Text {
  if points.is_empty() { "" } else { "M {points.map(pair).join(" L ")}" }
}

// A number below `count` that looks random, and is always the same for a place.
pub fn variety(place: Vector, count: Int) -> Int {
  noise = (place.x * 12.9898 + place.y * 78.233).sin() * 43758.5453
  noise.floor().to_int_clamped().floor_mod(count)
}
