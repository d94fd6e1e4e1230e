// Where stops stand, and which way they face.

// Whole meters on Finland's national grid, ETRS-TM35FIN. The ranges cover the country, and don't
// overlap, so a swapped pair is refused.
pub type Easting = Int where 0 <= it <= 1_000_000
pub type Northing = Int where 6_500_000 <= it <= 8_000_000

// The way that buses travel past a stop, in degrees clockwise from north.
pub type Bearing = Int where 0 <= it <= 359
