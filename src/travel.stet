// Places in the city, and how long it takes to drive between them.
import json { Json }
import sql { Row }

pub type Latitude = F64 where -90.0 <= it <= 90.0
pub type Longitude = F64 where -180.0 <= it <= 180.0

pub data Place is Json, Row { lat: Latitude, lon: Longitude }

const earth_radius_m = 6_371_000.0

pub type Meters = Int where 0 <= it <= 20_100_000

// In a straight line, by the haversine formula, rounded up.
pub fn distance(from: Place, to: Place) -> Meters {
  haversine = half_sine_squared(to.lat - from.lat)
    + from.lat.to_radians().cos() * to.lat.to_radians().cos() * half_sine_squared(to.lon - from.lon)

  // Rounding can take it just past 1 for two opposite points.
  meters = 2.0 * earth_radius_m * min(haversine, 1.0).sqrt().asin()
  meters.ceil().to_int(0, 20_100_000) else panic("no two places are further apart than that")
}

fn half_sine_squared(degrees: F64) -> F64 { (degrees.to_radians() / 2.0).sin().powi(2) }

// 18 km/h as the crow flies, which is about 25 km/h along streets.
pub fn drive_time(distance: Meters) -> Duration { 200ms * distance }

// Two places that are within `distance` of each other differ by less than this in latitude.
pub fn degrees_spanning(distance: Meters) -> F64 { F64(distance + 1) / 111_000.0 }

// A place in meters from the Earth's center, for ruling out many places without trigonometry.
pub type Point { x: F64, y: F64, z: F64 }

pub fn Place.point(self) -> Point {
  (lat, lon) = (@lat.to_radians(), @lon.to_radians())
  from_axis = earth_radius_m * lat.cos()
  Point { x: from_axis * lon.cos(), y: from_axis * lon.sin(), z: earth_radius_m * lat.sin() }
}

// If this is true, so is `distance(…) >= least`, since a tunnel is no longer than the way over it.
pub fn Point.is_surely_apart(self, other: Point, least: Meters) -> Bool {
  (x, y, z) = (@x - other.x, @y - other.y, @z - other.z)
  x * x + y * y + z * z >= F64(least) * F64(least)
}
