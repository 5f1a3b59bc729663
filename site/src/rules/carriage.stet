// The train, which stands along the top of every town. Its side is at y = 0, and it's solid but for
// one open door.
import ./bike { Bike }
import ./geometry { Bounds, Solid }
import ./vector { Vector, point }

pub const wall = 44.0
pub const depth = 380.0
pub const lobby_width = 340.0

// The train is longer than any platform.
pub const reach = 9000.0

pub data Door { x: F64, width: F64 }

// Measured from the middle of the door, at the platform's edge.
pub fn Door.distance_to(self, place: Vector) -> F64 { (place - point(@x, 0.0)).length() }

// The side walls end in round jambs, which guide in anything that's narrow enough.
pub fn Door.side_walls(self) -> List<Solid> {
  radius = wall / 2.0
  jamb = @width / 2.0 + radius
  [
    Solid {
      core: Bounds { left: @x - reach, top: -radius, right: @x - jamb, bottom: -radius },
      radius,
    },
    Solid {
      core: Bounds { left: @x + jamb, top: -radius, right: @x + reach, bottom: -radius },
      radius,
    },
  ]
}

// The space behind the door.
pub fn Door.lobby(self) -> Bounds {
  half = lobby_width / 2.0
  Bounds { left: @x - half, top: wall - depth, right: @x + half, bottom: -wall }
}

pub fn Door.solids(self) -> List<Solid> {
  lobby = @lobby()
  around_lobby = [
    Bounds { ..lobby, left: @x - reach, right: lobby.left - 8.0 },
    Bounds { ..lobby, left: lobby.right + 8.0, right: @x + reach },
    Bounds { ..lobby, top: 8.0 - depth, bottom: lobby.top - 8.0 },
  ]

  @side_walls() + around_lobby.map(core => Solid { core, radius: 8.0 })
}

// Whether every part has passed right through the side of the train.
pub fn is_aboard(bike: Bike) -> Bool {
  bike.parts().all(part => part.capsule.bounds().bottom <= -wall)
}

// Whether some part has crossed the edge of the platform.
pub fn has_entered(bike: Bike) -> Bool {
  claim result == (any part in bike.parts() {
    min(part.capsule.from.y, part.capsule.to.y) - part.capsule.radius < 0.0
  })

  bike.parts().any(part => part.capsule.bounds().top < 0.0)
}
