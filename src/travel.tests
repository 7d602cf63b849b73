fn between(lat: Latitude, lon: Longitude, to_lat: Latitude, to_lon: Longitude) -> Int {
  distance(Place { lat, lon }, Place { lat: to_lat, lon: to_lon })
}

expect between(45.0, 7.0, 45.0, 7.0) == 0

// A hundredth of a degree is 1,112 m along a meridian, and half of that along the 60th parallel.
expect between(45.0, 7.0, 45.01, 7.0) == 1112
expect between(60.0, 7.0, 60.0, 7.01) == 556
expect between(0.0, 179.995, 0.0, -179.995) == 1112
expect between(90.0, 0.0, -90.0, 0.0) == 20_015_087

// From London to Paris.
expect between(51.5074, -0.1278, 48.8566, 2.3522) / 1000 == 343

test "any two places have a distance, which is the same both ways" (a: Place, b: Place) {
  expect distance(a, b) == distance(b, a)
}

// Offers are only looked for in this band, so a hole that's outside it mustn't be nearby.
test "a place at the edge of a distance's band of latitude is further off than that" {
  for meters in [0, 1, 5000, 100_000] {
    for degrees in -89..=89 {
      lat = F64(degrees)
      expect between(lat, 7.0, lat + degrees_spanning(meters), 7.0) > meters
      expect between(lat, 7.0, lat - degrees_spanning(meters), 7.0) > meters
    }
  }
}

type Offset = Int where -2000 <= it <= 2000  // In millionths of a degree.

// A plan passes over such a hole without measuring the distance to it.
test "two places are never surely further apart than their distance" (
  a: Place,
  far: Place,
  north: Offset,
  east: Offset,
) {
  near = Place {
    lat: Latitude.of(a.lat + F64(north) / 1e6) else a.lat,
    lon: Longitude.of(a.lon + F64(east) / 1e6) else a.lon,
  }

  for b in [near, far] {
    expect not a.point().is_surely_apart(b.point(), distance(a, b) + 1)
  }

  expect a.point().is_surely_apart(near.point(), max(distance(a, near) - 2, 0))
}
