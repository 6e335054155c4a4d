// Divides the Earth into cells whose diagonals are no longer than a tolerance.
//
// Rows all have the same height, and are counted from the equator. Each row is cut into cells of
// its own width, since a degree of longitude shrinks toward the poles. It's all integer arithmetic,
// so the cells are the same on every machine.
import ./position { Position, max_latitude, max_longitude, one_degree }

// A distance in meters. No two points are further apart than the largest.
pub type Tolerance = Int where 1 <= it <= 20_004_000

// The microdegrees from `start` up to, but not including, `end`.
pub data Span { start: Int, end: Int }

pub data Cell { latitudes: Span, longitudes: Span }

// The lengths below are in micrometers on the WGS 84 ellipsoid, and are rounded up.

// The length of a microdegree of latitude at the poles, where it's longest.
const latitude_length = 111_694

// The length of a microdegree of longitude, at each whole degree from the equator to a pole.
const longitude_lengths: [Int; 91] = [
  111_320, 111_303, 111_253, 111_168, 111_051, 110_899, 110_714, 110_496, 110_244, 109_958,
  109_640, 109_288, 108_903, 108_485, 108_034, 107_551, 107_035, 106_486, 105_905, 105_293,
  104_648, 103_971, 103_263, 102_523, 101_752, 100_951, 100_118, 99_255, 98_362, 97_439,
  96_487, 95_505, 94_494, 93_454, 92_385, 91_289, 90_164, 89_012, 87_833, 86_627,
  85_394, 84_136, 82_851, 81_541, 80_207, 78_847, 77_464, 76_056, 74_626, 73_172,
  71_696, 70_198, 68_679, 67_138, 65_576, 63_995, 62_393, 60_773, 59_133, 57_476,
  55_801, 54_108, 52_399, 50_673, 48_932, 47_176, 45_405, 43_620, 41_822, 40_011,
  38_187, 36_352, 34_505, 32_647, 30_780, 28_903, 27_016, 25_122, 23_220, 21_310,
  19_394, 17_472, 15_544, 13_612, 11_675, 9_735, 7_792, 5_846, 3_899, 1_950,
  1,
]

// The side of a square whose diagonal is one meter, in micrometers, rounded down.
const side_per_meter = 707_106

pub fn cell_of(point: Position, tolerance: Tolerance) -> Cell {
  claim never panics
  claim result.contains(point)
  claim every latitude in result.latitudes.start..=result.latitudes.end {
    result.squared_diagonal_at(latitude) <= square(tolerance * 1_000_000)
  }

  side = tolerance * side_per_meter

  // The poles are both positions, so the last row ends just past the north one.
  latitudes = span_around(point.latitude, side / latitude_length, -max_latitude, max_latitude + 1)

  // No row crosses the equator, so a row is widest at the edge that's nearer to it.
  widest_at = min(latitudes.start.abs(), latitudes.end.abs())
  width = side / longitude_length(widest_at)
  longitudes = span_around(point.longitude, width, -max_longitude, max_longitude)

  cell = Cell { latitudes, longitudes }
  prove every latitude in latitudes.start..=latitudes.end {
    cell.squared_diagonal_at(latitude) <= square(tolerance * 1_000_000)
  } by {
    longitude_shrinks(widest_at / one_degree, latitude.abs() / one_degree)
    prove (longitudes.end - longitudes.start) * longitude_length(latitude)
      <= width * longitude_length(widest_at)
    diagonal_fits(
      (latitudes.end - latitudes.start) * latitude_length,
      (longitudes.end - longitudes.start) * longitude_length(latitude),
      tolerance,
    )
  }

  cell
}

// The spot that the server is asked about, on behalf of every point in the cell.
pub fn Cell.center(self) -> Position {
  claim @latitudes.is_halved_by(result.latitude) and @longitudes.is_halved_by(result.longitude)

  Position { latitude: @latitudes.middle(), longitude: @longitudes.middle() }
}

// Returns true if `spot` is no further from `point` than `tolerance`, in whichever cells they are.
pub fn is_near(point: Position, spot: Position, tolerance: Tolerance) -> Bool {
  claim never panics
  claim result == is_no_further(point, spot, tolerance)

  crosses_equator = (point.latitude < 0) != (spot.latitude < 0)
  widest_at = if crosses_equator { 0 } else { min(point.latitude.abs(), spot.latitude.abs()) }

  // Longitude goes the short way round, which may be across the date line.
  eastward = (point.longitude - spot.longitude + max_longitude).floor_mod(2 * max_longitude)
  north: i128 = unrounded(point.latitude - spot.latitude) * latitude_length
  east: i128 = unrounded(eastward - max_longitude) * longitude_length(widest_at)
  limit: i128 = tolerance * 1_000_000
  north * north + east * east <= limit * limit
}

// The most that a point can be from a spot, given that it was rounded down to `offset` from there.
fn unrounded(offset: Int) -> Int {
  if offset < 0 { -offset } else { offset + 1 }
}

fn Span.middle(self) -> Int { @start + (@end - @start) / 2 }

// Returns the span between two multiples of `size` that holds `angle`, cut short at the map's
// edges.
fn span_around(angle: Int, size: Int, map_start: Int, map_end: Int) -> Span {
  start = angle.floor_div(size) * size
  Span { start: max(start, map_start), end: min(start + size, map_end) }
}

// A microdegree of longitude is no longer than this at `latitude`, or anywhere nearer to its pole.
fn longitude_length(latitude: Int) -> Int { longitude_lengths[latitude.abs() / one_degree] }

// ## What the claims mean

// What "within the tolerance" means in every claim, whether the two are in one cell or on either
// side of the equator or the date line.
pub spec fn is_no_further(point: Position, spot: Position, tolerance: Tolerance) -> Bool {
  squared_distance(point, spot) <= square(tolerance * 1_000_000)
}

// The square of the distance in micrometers from `spot` to the furthest point that's rounded down
// to `point`, with longitude measured at whichever latitude between them makes it longest.
spec fn squared_distance(point: Position, spot: Position) -> Int {
  longitude_unit = longitude_lengths[nearest_equator(point, spot).abs() / one_degree]
  square(height_between(point, spot) * latitude_length)
    + square(width_between(point, spot) * longitude_unit)
}

spec fn height_between(point: Position, spot: Position) -> Int {
  up = point.latitude - spot.latitude
  max(up.abs(), (up + 1).abs())
}

spec fn width_between(point: Position, spot: Position) -> Int {
  along = point.longitude - spot.longitude
  max(short_way(along), short_way(along + 1))
}

// The latitude between the two that's nearest to the equator.
spec fn nearest_equator(point: Position, spot: Position) -> Int {
  (south, north) = (min(point.latitude, spot.latitude), max(point.latitude, spot.latitude))
  if south > 0 { south } else if north < 0 { north } else { 0 }
}

spec fn short_way(angle: Int) -> Int { min(angle.abs(), 360 * one_degree - angle.abs()) }

// Whether `angle` is as far from one end as from the other, to the nearest microdegree.
spec fn Span.is_halved_by(self, angle: Int) -> Bool {
  ((angle - @start) - (@end - angle)).abs() <= 1
}

spec fn square(n: Int) -> Int { n * n }

pub spec fn Cell.contains(self, point: Position) -> Bool {
  @latitudes.start <= point.latitude < @latitudes.end
    and @longitudes.start <= point.longitude < @longitudes.end
}

// The square of the diagonal in micrometers, if the whole cell were as wide as it is at `latitude`.
spec fn Cell.squared_diagonal_at(self, latitude: Int) -> Int {
  height = (@latitudes.end - @latitudes.start) * latitude_length
  width = (@longitudes.end - @longitudes.start) * longitude_lengths[latitude.abs() / one_degree]
  square(height) + square(width)
}

proof fn longitude_shrinks(nearer: Int, further: Int) {
  require 0 <= nearer <= further <= 90

  claim 0 < longitude_lengths[further] <= longitude_lengths[nearer]
}

proof fn diagonal_fits(height: Int, width: Int, tolerance: Tolerance) {
  require 0 <= height <= tolerance * side_per_meter, 0 <= width <= tolerance * side_per_meter

  claim square(height) + square(width) <= square(tolerance * 1_000_000)
}

proof fn shorter_has_smaller_square(shorter: Int, longer: Int, unit: Int) {
  require 0 <= shorter <= longer

  claim square(shorter * unit) <= square(longer * unit)
}

// Cells never overlap, so every point of a cell shares that cell's answer.
pub proof fn cells_do_not_overlap(point: Position, other: Position, tolerance: Tolerance) {
  require cell_of(point, tolerance).contains(other)

  claim cell_of(other, tolerance) == cell_of(point, tolerance)
}

// The spot that the server is asked about is in the point's own cell.
pub proof fn center_is_in_the_cell(point: Position, tolerance: Tolerance) {
  claim cell_of(point, tolerance).contains(cell_of(point, tolerance).center())
}

// No spot in a point's cell is further from the point than the tolerance.
pub proof fn cell_is_within_tolerance(point: Position, spot: Position, tolerance: Tolerance) {
  require cell_of(point, tolerance).contains(spot)

  claim is_no_further(point, spot, tolerance)

  cell = cell_of(point, tolerance)
  shorter_has_smaller_square(
    height_between(point, spot),
    cell.latitudes.end - cell.latitudes.start,
    latitude_length,
  )
  shorter_has_smaller_square(
    width_between(point, spot),
    cell.longitudes.end - cell.longitudes.start,
    longitude_lengths[nearest_equator(point, spot).abs() / one_degree],
  )

  // So the two are no further apart than the diagonal there, which `cell_of` claims to fit.
  prove cell.squared_diagonal_at(nearest_equator(point, spot)) <= square(tolerance * 1_000_000)
}
