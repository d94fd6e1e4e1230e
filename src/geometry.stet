// Where stops stand, and which way they face.
import json { Json }
import sql { Row }

// Whole meters on Finland's national grid, ETRS-TM35FIN. The ranges cover the country, and don't
// overlap, so a swapped pair is refused.
pub type Easting = Int where 0 <= it <= 1_000_000
pub type Northing = Int where 6_500_000 <= it <= 8_000_000

pub data Point is Json, Row { easting: Easting, northing: Northing }

pub spec fn squared_distance(a: Point, b: Point) -> Int {
  (east, north) = (a.easting - b.easting, a.northing - b.northing)
  east * east + north * north
}

// The straight line, rounded up.
pub spec fn is_distance(meters: Int, a: Point, b: Point) -> Bool {
  meters >= 0
    and meters * meters >= squared_distance(a, b)
    and (meters == 0 or (meters - 1) * (meters - 1) < squared_distance(a, b))
}

pub fn meters_between(a: Point, b: Point) -> Int {
  claim is_distance(result, a, b)

  squared = (a.easting - b.easting).pow(2) + (a.northing - b.northing).pow(2)
  root = squared.isqrt()
  if root * root == squared { root } else { root + 1 }
}

// The way that buses travel past a stop, in degrees clockwise from north.
pub type Bearing = Int where 0 <= it <= 359

// Whether two bearings are more than a right angle apart.
pub fn face_apart(a: Bearing, b: Bearing) -> Bool {
  claim result == (min((a - b).floor_mod(360), (b - a).floor_mod(360)) > 90)

  90 < (a - b).abs() < 270
}
