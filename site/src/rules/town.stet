// A town, read from a map in which each character is a tile.
import ./carriage { Door }
import ./geometry { Bounds, Solid, around }
import ./tiles { Ground, Tile }
import ./vector { Vector, point }

pub const tile_size = 120.0

// Houses and hedges stick out this far past their tiles, so an alley is 98 wide.
const eaves = 11.0

// There are houses for this many tiles beyond the sides and the bottom of a map.
const outskirts = 24

// Something that stands in the town. It's drawn from the same solid that the bicycle hits.
pub data Fixture { key id: Int, tile: Tile, solid: Solid }

pub type Town {
  rows: List<List<Tile>>,
  pub readonly door: Door,
  pub readonly fixtures: List<Fixture> = [],
  pub readonly solids: List<Solid> = [],
}

pub fn Town.new(map: Str, door_width: F64) -> Town {
  rows = map.lines().map(line => {
    line.bytes.map(symbol => Tile.from_symbol(symbol) else panic("the map has an unknown tile"))
  })

  door_column = rows[0].find(:door) else panic("the map's top row has no door")
  var town = Town { rows, door: Door { x: center_of(door_column, 0).x, width: door_width } }
  for tile in Tile.all {
    for plot in town.plots(longest_side(tile), other => other == tile) {
      if solid_on(plot, tile) is some(solid) {
        town.fixtures.push(Fixture { id: town.fixtures.size, tile, solid })
      }
    }
  }

  town.solids = town.fixtures.map(fixture => fixture.solid) + town.door.solids()
  town
}

pub fn center_of(column: Int, row: Int) -> Vector {
  point(F64(column) + 0.5, F64(row) + 0.5) * tile_size
}

pub fn Town.column_count(self) -> Int { @rows[0].size }

pub fn Town.row_count(self) -> Int { @rows.size }

pub fn Town.bounds(self) -> Bounds {
  (right, bottom) = (F64(@column_count()) * tile_size, F64(@row_count()) * tile_size)
  Bounds { left: 0.0, top: 0.0, right, bottom }
}

// Above the map is the floor of the train, and all round the rest of it are houses.
pub fn Town.tile(self, column: Int, row: Int) -> Tile {
  if row < 0 { return :platform }
  line = @rows.get(row) else return :house
  line.get(column) else :house
}

fn cell_of(place: Vector) -> (Int, Int) {
  ((place.x / tile_size).floor().to_int_clamped(), (place.y / tile_size).floor().to_int_clamped())
}

// The distances along a straight line at which it passes from one tile to another, nearest first.
pub fn tile_edges(from: Vector, way: Vector, length: F64) -> List<F64> {
  (first, last) = (cell_of(from), cell_of(from + way * length))
  var edges = List<F64>()
  for column in min(first.0, last.0) + 1..=max(first.0, last.0) {
    edges.push((F64(column) * tile_size - from.x) / way.x)
  }

  for row in min(first.1, last.1) + 1..=max(first.1, last.1) {
    edges.push((F64(row) * tile_size - from.y) / way.y)
  }

  edges.sorted()
}

pub fn Town.ground_at(self, place: Vector) -> Ground {
  (column, row) = cell_of(place)
  @tile(column, row).ground
}

// Whether a place is on the train's side of the yellow strip.
pub fn Town.is_past_strip(self, place: Vector) -> Bool {
  @rows.find_where(line => line.has(:strip)) is some(row) and cell_of(place).1 < row
}

// Whether a plot has houses all round it, so that no street touches it.
pub fn Town.is_backland(self, plot: Bounds) -> Bool {
  ring = plot.grown(tile_size / 2.0)
  (left, top) = cell_of(point(ring.left, ring.top))
  (right, bottom) = cell_of(point(ring.right, ring.bottom))
  for row in top..=bottom {
    for column in left..=right {
      if @tile(column, row) != :house { return false }
    }
  }

  true
}

// An alley is one tile wide, so none of its tiles is part of an open square of four.
pub fn Town.is_alley(self, place: Vector) -> Bool {
  (column, row) = cell_of(place)
  [(-1, -1), (1, -1), (1, 1), (-1, 1)].all(((right, down)) => {
    @tile(column + right, row).is_wall()
      or @tile(column, row + down).is_wall()
      or @tile(column + right, row + down).is_wall()
  })
}

// How hard a wheel is hit by rolling a short way, where a curb is 1.
pub fn Town.roughness(self, from: Vector, to: Vector) -> F64 {
  spec before = @ground_at(from)
  spec after = @ground_at(to)
  claim if before != after { result == tiles.roughness(before, after) }
  claim result == 0.0 or result == tiles.roughness(before, after)

  if cell_of(from) == cell_of(to) { return 0.0 }
  tiles.roughness(@ground_at(from), @ground_at(to))
}

// Covers the wanted tiles with rectangles that don't overlap, of at most `longest` tiles a side.
pub fn Town.plots(self, longest: Int, is_wanted: fn(Tile) -> Bool) -> List<Bounds> {
  var free = Set<(Int, Int)>(), in_order = List<(Int, Int)>()
  margin = if is_wanted(:house) { outskirts } else { 0 }
  for row in 0..@row_count() + margin {
    for column in -margin..@column_count() + margin {
      if not is_wanted(@tile(column, row)) { continue }
      free.add((column, row))
      in_order.push((column, row))
    }
  }

  var plots = List<Bounds>()
  for (column, row) in in_order {
    if free.has((column, row)) { plots.push(take_plot(edit free, column, row, longest)) }
  }

  plots
}

// Takes a rectangle of free cells, by growing it to the right from its corner and then downward.
fn take_plot(edit free: Set<(Int, Int)>, left: Int, top: Int, longest: Int) -> Bounds {
  var right = left + 1, bottom = top + 1
  while right - left < longest and free.has((right, top)) { right += 1 }
  while bottom - top < longest and is_row_free(free, left, right, bottom) { bottom += 1 }
  for row in top..bottom {
    for column in left..right { free.swap_remove((column, row)) }
  }

  Bounds {
    left: F64(left) * tile_size,
    top: F64(top) * tile_size,
    right: F64(right) * tile_size,
    bottom: F64(bottom) * tile_size,
  }
}

fn is_row_free(free: Set<(Int, Int)>, left: Int, right: Int, row: Int) -> Bool {
  for column in left..right {
    if not free.has((column, row)) { return false }
  }

  true
}

table longest_side(tile: Tile) -> Int {
  :house                          => 4
  :car                            => 3
  :stall or :bench                => 2
  :bollard or :tree or :park_tree => 1
  else                            => 100
}

fn solid_on(plot: Bounds, tile: Tile) -> Solid? {
  match tile {
    :house | :hedge | :water => Solid { core: plot, radius: eaves }
    :car => Solid { core: plot.grown(-36.0), radius: 32.0 }
    :stall => Solid { core: plot.grown(-6.0), radius: 12.0 }
    :bench => Solid { core: plot.grown(-42.0), radius: 12.0 }
    :tree | :park_tree => Solid { core: around(plot.center(), 0.0), radius: 58.0 }
    :bollard => Solid { core: around(plot.center(), 0.0), radius: 16.0 }
    else => none
  }
}
