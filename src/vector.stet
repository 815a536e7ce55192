// A place, a displacement or a velocity on the ground, in meters or meters per second.
pub data Vector { east: F64 = 0.0, north: F64 = 0.0 }

pub Vector is vector

// Returns the vector of length 1 that points along a compass bearing.
pub fn toward(bearing_degrees: F64) -> Vector {
  angle = bearing_degrees.to_radians()
  Vector { east: angle.sin(), north: angle.cos() }
}

pub fn Vector.length_squared(self) -> F64 { @east * @east + @north * @north }

test "bearings go clockwise from north" {
  expect (toward(0.0) - Vector { north: 1.0 }).length_squared() < 1e-20
  expect (toward(90.0) - Vector { east: 1.0 }).length_squared() < 1e-20
  expect (toward(180.0) - Vector { north: -1.0 }).length_squared() < 1e-20
}
