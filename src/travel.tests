fn between(lat: Latitude, lon: Longitude, to_lat: Latitude, to_lon: Longitude) -> Int {
  distance(Place { lat, lon }, Place { lat: to_lat, lon: to_lon })
}

expect between(45.0, 7.0, 45.0, 7.0) == 0

// A hundredth of a degree is 1,112 m along a meridian, and half of that along the 60th parallel.
expect between(45.0, 7.0, 45.01, 7.0) == 1112
expect between(60.0, 7.0, 60.0, 7.01) == 556
expect between(0.0, 179.995, 0.0, -179.995) == 1112
expect between(90.0, 0.0, -90.0, 0.0) == 20_015_087

// From London to Paris.
expect between(51.5074, -0.1278, 48.8566, 2.3522) / 1000 == 343

test "any two places have a distance, which is the same both ways" (a: Place, b: Place) {
  expect distance(a, b) == distance(b, a)
}

// Offers are only looked for in this band, so a hole that's outside it mustn't be nearby.
test "a place at the edge of a distance's band of latitude is further off than that" {
  for meters in [0, 1, 5000, 100_000] {
    for degrees in -89..=89 {
      lat = F64(degrees)
      expect between(lat, 7.0, lat + degrees_spanning(meters), 7.0) > meters
      expect between(lat, 7.0, lat - degrees_spanning(meters), 7.0) > meters
    }
  }
}
