const wall = Solid { core: Bounds { left: 0.0, top: 0.0, right: 100.0, bottom: 50.0 }, radius: 8.0 }

fn rod(from: Vector, to: Vector) -> Capsule { Capsule { from, to, radius: 5.0 } }

test "a rod that pokes a wall is pushed straight back" {
  contact = rod(point(40.0, -60.0), point(40.0, -10.0)).contact(wall)
  expect contact == Contact { place: point(40.0, -10.0), normal: point(0.0, -1.0), depth: 3.0 }
  expect rod(point(40.0, -60.0), point(40.0, -13.0)).contact(wall) is none
}

test "a corner can touch the middle of a rod" {
  contact = rod(point(-56.0, 44.0), point(44.0, -56.0)).contact(wall) else panic("no contact")
  expect contact.place == point(-6.0, -6.0)
  expect contact.depth.is_near(13.0 - 8.485, 0.001)
}

test "a rod that goes right through a wall overlaps it, though its ends are clear" {
  expect rod(point(50.0, -200.0), point(50.0, 200.0)).contact(wall) is not none
}

// The slow way to measure a gap is to try many points along the rod.
fn sampled_gap(capsule: Capsule, solid: Solid) -> F64 {
  var least = F64.infinity()
  for i in 0..=1000 {
    at = capsule.from + (capsule.to - capsule.from) * (F64(i) / 1000.0)
    dx = max(max(solid.core.left - at.x, at.x - solid.core.right), 0.0)
    dy = max(max(solid.core.top - at.y, at.y - solid.core.bottom), 0.0)
    least = min(least, dx.hypot(dy))
  }

  least - capsule.radius - solid.radius
}

test "contacts agree with sampling" (from: (i8, i8), to: (i8, i8), size: (u8, u8)) {
  capsule = rod(point(F64(from.0), F64(from.1)), point(F64(to.0), F64(to.1)))
  core = Bounds { left: 0.0, top: 0.0, right: F64(size.0 / 4), bottom: F64(size.1 / 4) }
  gap = sampled_gap(capsule, Solid { core, radius: 8.0 })

  // The samples are at most 0.37 apart, so they can overstate the gap by half of that.
  match capsule.contact(Solid { core, radius: 8.0 }) {
    some(contact) => expect (gap + contact.depth).abs() < 0.2
    none => expect gap > -1e-9
  }
}
