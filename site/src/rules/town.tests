import ./geometry

const map = """
  %=D=%
  #!!!#
  #,T:#
  #...#
  """

const town = Town(map, 80.0)

fn is_blocked(place: Vector) -> Bool {
  speck = geometry.Capsule { from: place, to: place, radius: 0.5 }
  town.solids.any(solid => speck.contact(solid) is not none)
}

test "walls, trees and the edge of the map are solid, and the streets aren't" {
  expect is_blocked(center_of(0, 2)) and is_blocked(center_of(2, 2)) and is_blocked(center_of(2, 4))
  expect not is_blocked(center_of(1, 2)) and not is_blocked(center_of(2, 3))
  expect is_blocked(point(130.0, 300.0)) and not is_blocked(point(132.0, 300.0))
}

test "the door is a gap of just its width in the side of the train" {
  expect town.door.x == 300.0
  expect not is_blocked(point(261.0, -22.0)) and not is_blocked(point(339.0, -22.0))
  expect is_blocked(point(259.0, -22.0)) and is_blocked(point(341.0, -22.0))
}

test "a curb jolts in both directions, and the yellow strip only on the way in" {
  expect town.roughness(center_of(1, 3), center_of(1, 2)) == 1.0
  expect town.roughness(center_of(1, 2), center_of(1, 3)) == 1.0
  expect town.roughness(center_of(1, 3), center_of(2, 3)) == 0.0
  expect town.roughness(center_of(1, 2), center_of(1, 1)) == 1.4
  expect town.roughness(center_of(1, 1), center_of(1, 0)) == 0.0
}

test "cobbles jolt once a tile" {
  expect town.roughness(center_of(2, 2), center_of(3, 2)) == 0.3
  expect town.roughness(center_of(3, 2), center_of(3, 2) + point(9.0, 0.0)) == 0.0
}

test "plots cover each wanted tile once, and no other" {
  plots = town.plots(4, tile => tile == :house)
  for row in 0..8 {
    for column in -4..9 {
      covering = plots.count(plot => plot.meets(around(center_of(column, row), 0.0)))
      expect covering == (if town.tile(column, row) == :house { 1 } else { 0 })
    }
  }
}

test "a plot is backland only if no street touches it, even at a corner" {
  expect town.is_backland(around(center_of(2, 5), 60.0))
  expect not town.is_backland(around(center_of(4, 4), 60.0))
}
