const ready = Bike { hinge: Vector {}, rear_angle: 0.0 }
const parcel = Bike { ..ready, bend: pi, stem_fold: 1.0, seat_fold: 1.0 }

test "each fold makes the bicycle narrower, and a bend makes it wider" {
  expect ready.width(0.0).is_near(86.0, 0.01)
  expect Bike { ..ready, stem_fold: 1.0 }.width(0.0).is_near(80.0, 0.01)
  expect Bike { ..ready, stem_fold: 1.0, seat_fold: 1.0 }.width(0.0).is_near(56.0, 0.01)
  expect Bike { ..parcel, bend: 0.8 }.width(0.8) > 100.0
  expect parcel.width(0.0).is_near(56.0, 0.01)
}

test "folding up takes it from 276 long to 147, with the rider" {
  expect ready.width(pi / 2.0).is_near(276.0, 0.01)
  expect parcel.width(pi / 2.0).is_near(147.0, 0.01)
  expect parcel.is_folded() and not Bike { ..parcel, seat_fold: 0.9 }.is_folded()
}

test "a post that the handlebars would hit is missed once the stem is down" {
  post = [Solid { core: around(point(50.0, 50.0), 0.0), radius: 10.0 }]
  expect not ready.is_clear_of(post)
  expect Bike { ..ready, stem_fold: 1.0 }.is_clear_of(post)
}

// Collisions skip whatever is out of reach, so a part that stuck out would pass through walls.
test "no part is out of reach" (bend: i8, steering: i8, stem: u8, seat: u8, crank: u8) {
  bike = Bike {
    ..ready,
    bend: F64(bend) / 128.0 * pi,
    steering: F64(steering) / 128.0,
    stem_fold: F64(stem) / 255.0,
    seat_fold: F64(seat) / 255.0,
    crank: F64(crank),
  }

  for part in bike.parts() {
    expect max(part.capsule.from.length(), part.capsule.to.length()) + part.capsule.radius < reach
  }
}
