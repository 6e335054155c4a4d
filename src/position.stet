// Positions on the Earth, in whole microdegrees.

pub const one_degree = 1_000_000
pub const max_latitude = 90 * one_degree
pub const max_longitude = 180 * one_degree

pub type Latitude = Int where -max_latitude <= it <= max_latitude

// 180° east is stored as 180° west, so that the meridian has one name.
pub type Longitude = Int where -max_longitude <= it < max_longitude

pub data Position { latitude: Latitude, longitude: Longitude }

type Degrees = Decimal(6)

// Reads a position in decimal degrees. Returns none if either isn't a number in its range.
pub fn parse(latitude: Str, longitude: Str) -> Position? {
  north = try parse_microdegrees(latitude, 90.0)
  east = try parse_microdegrees(longitude, 180.0)
  Position { latitude: north, longitude: if east == max_longitude { -max_longitude } else { east } }
}

// This rounds toward the south and west, because a cell includes its south and west edges. So the
// cell of the rounded position also contains the one that was written, to a float's 15 digits.
fn parse_microdegrees(text: Str, max_degrees: F64) -> Int? {
  degrees = try text.trim().to_float()
  if degrees.abs() > max_degrees { return none }
  (try Degrees.from_float(degrees, :floor)).units
}

// Writes an angle in decimal degrees, with all six places.
pub fn degrees_text(microdegrees: Int) -> Text { Degrees.units(microdegrees).text() }
