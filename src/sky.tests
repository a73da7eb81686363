fn place(azimuth: F64, altitude: F64) -> Place { places_at([(azimuth, altitude)])[0] }

fn faces(left: F64, right: F64, azimuth: F64) -> Bool {
  Patch.of((left, right), (-90.0, 90.0)).has(place(azimuth, 45.0))
}

test faces {
  80.0, 100.0, 80.0             => true
  80.0, 100.0, 100.0            => true
  80.0, 100.0, 79.9999996       => true
  80.0, 100.0, 79.9999994       => false
  80.0, 100.0, 100.0000004      => true
  80.0, 100.0, 100.0000006      => false
  80.0000004, 99.9999996, 80.0  => true
  80.0000004, 99.9999996, 100.0 => true
  100.0, 80.0, 90.0             => false
  100.0, 80.0, 270.0            => true
  90.0, 90.0, 90.0              => true
  90.0, 90.0, 90.000001         => false
  350.0, 360.0, 0.0             => true
  360.0, 10.0, 5.0              => true
  360.0, 10.0, 355.0            => false
  0.0, 10.0, 359.9999996        => true
  0.0, 359.9999996, 180.0       => true
  0.0, 359.999999, 360.0        => true
}

test "north named twice is north alone, unless it's 0 to 360" {
  (left, right) = each((0.0, 0.0), (360.0, 0.0), (360.0, 360.0))
  expect faces(left, right, each(0.0, 360.0))

  other = each(0.000001, 180.0, 359.999999)
  expect not faces(left, right, other) and faces(0.0, 360.0, other)
}

fn is_at(low: F64, high: F64, altitude: F64) -> Bool {
  Patch.of((0.0, 360.0), (low, high)).has(place(90.0, altitude))
}

test is_at {
  0.0, 6.0, -0.0000004   => true
  0.0, 6.0, -0.0000006   => false
  0.0, 6.0, 6.0000004    => true
  0.0, 6.0, 6.0000006    => false
  -6.0, -4.0, -5.0       => true
  -6.0, -4.0, 5.0        => false
  -90.0, -90.0, -90.0    => true
  89.9999996, 90.0, 90.0 => true
}

test "a place doesn't depend on how north is written" {
  expect place(0.0, 45.0) == place(360.0, 45.0)
}
