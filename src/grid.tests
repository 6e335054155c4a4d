// These tests measure the Earth from WGS 84's own two numbers, and not with the grid's lengths.
import math { pi }

const equator_radius = 6_378_137.0
const flattening = 1.0 / 298.257223563
const eccentricity_squared = flattening * (2.0 - flattening)

fn radians(microdegrees: Int) -> F64 { F64(microdegrees) * pi / 180_000_000.0 }

// Returns a point's coordinates in meters from the center of the Earth.
fn in_space(latitude: Int, longitude: Int) -> (F64, F64, F64) {
  (north, east) = (radians(latitude), radians(longitude))
  radius = equator_radius / (1.0 - eccentricity_squared * north.sin().powi(2)).sqrt()
  (
    radius * north.cos() * east.cos(),
    radius * north.cos() * east.sin(),
    radius * (1.0 - eccentricity_squared) * north.sin(),
  )
}

// The straight line between two points, in meters.
fn distance(from_latitude: Int, from_longitude: Int, to_latitude: Int, to_longitude: Int) -> F64 {
  (a, b) = (in_space(from_latitude, from_longitude), in_space(to_latitude, to_longitude))
  ((a.0 - b.0).powi(2) + (a.1 - b.1).powi(2) + (a.2 - b.2).powi(2)).sqrt()
}

fn Cell.diagonal(self) -> F64 {
  distance(@latitudes.start, @longitudes.start, @latitudes.end, @longitudes.end)
}

fn expect_within_tolerance(point: Position, tolerance: Tolerance) {
  cell = cell_of(point, tolerance)
  spot = cell.center()
  expect cell.diagonal() <= F64(tolerance)
  expect distance(point.latitude, point.longitude, spot.latitude, spot.longitude) <= F64(tolerance)
}

test "the lengths of longitude are the Earth's, rounded up" {
  for degree, length in longitude_lengths {
    parallel_radius = in_space(degree * one_degree, 0).0
    expect F64(length) == (parallel_radius * pi / 180.0).ceil()
  }
}

test "latitude is nowhere longer than its length" {
  for degree in 0..90 {
    start = degree * one_degree
    expect distance(start, 0, start + 1000, 0) * 1000.0 <= F64(latitude_length)
    expect distance(-start, 0, -start - 1000, 0) * 1000.0 <= F64(latitude_length)
  }

  expect distance(max_latitude - 1000, 0, max_latitude, 0) * 1000.0 > F64(latitude_length - 1)
}

test "a cell and its center are within the tolerance" (point: Position, tolerance: Tolerance) {
  expect_within_tolerance(point, tolerance)
}

test "so they are beside each whole degree, the poles and the date line" {
  tolerance = each(1, 7, 100, 5_000, 300_000, 20_004_000)
  longitude = each(-max_longitude, -1, 0, max_longitude - 1)
  for degree in -90..=90 {
    for offset in -1..=1 {
      latitude = position.Latitude.of(degree * one_degree + offset) else continue
      expect_within_tolerance(Position { latitude, longitude }, tolerance)
    }
  }
}

test "cells use nearly all of the tolerance, since smaller ones would waste requests" {
  tolerance = each(10, 100, 5_000)
  for degree in -75..=75 {
    cell = cell_of(Position { latitude: degree * one_degree, longitude: 0 }, tolerance)
    expect cell.diagonal() >= 0.95 * F64(tolerance)
  }
}

test "a cell in London" {
  cell = cell_of(Position { latitude: 51_507_351, longitude: -127_758 }, 100)
  expect cell.latitudes == Span { start: 51_507_210, end: 51_507_843 }
  expect cell.longitudes == Span { start: -127_889, end: -126_882 }
  expect cell.center() == Position { latitude: 51_507_526, longitude: -127_386 }
}

// ## Points in different cells

// The great circle between two points, in meters, on a sphere that's smaller than the Earth. For
// points that are far apart, it's nearer to their distance than the straight line is.
fn arc(point: Position, spot: Position) -> F64 {
  (a, b) = (radians(point.latitude), radians(spot.latitude))
  east = radians(point.longitude - spot.longitude)
  half_chord = ((a - b) / 2.0).sin().powi(2) + a.cos() * b.cos() * (east / 2.0).sin().powi(2)
  2.0 * 6_335_000.0 * half_chord.clamp(0.0, 1.0).sqrt().asin()
}

test "no spot that's beyond the tolerance is near" (point: Position, spot: Position) {
  line = distance(point.latitude, point.longitude, spot.latitude, spot.longitude)
  meters = max(line, arc(point, spot)).floor().to_int() else panic("it's a distance")
  if Tolerance.of(meters) is some(too_short) { expect not is_near(point, spot, too_short) }
}

test "a way across the equator is measured there" {
  point = Position { latitude: 60 * one_degree, longitude: 0 }
  opposite = Position { latitude: -60 * one_degree, longitude: -max_longitude }
  expect not is_near(point, opposite, 20_000_000)
}

test "a spot is near until it's almost at the tolerance, even across the equator or the date line" {
  spot = Position {
    latitude: each(0, 51_499_930, -59_999_000),
    longitude: each(0, -max_longitude, max_longitude - 1),
  }

  for north in -1000..=1000 by 25 {
    for east in -2000..=2000 by 25 {
      longitude = (spot.longitude + east + max_longitude).floor_mod(2 * max_longitude)
      point = Position { latitude: spot.latitude + north, longitude: longitude - max_longitude }
      meters = distance(point.latitude, point.longitude, spot.latitude, spot.longitude)
      expect if is_near(point, spot, 100) { meters <= 100.0 } else { meters > 96.5 }
    }
  }
}

test "a point that was rounded toward a spot isn't near it for that" {
  // Nine microdegrees of latitude are just over a meter here, and 8.999 is read as 8.
  spot = Position { latitude: 80 * one_degree, longitude: 0 }
  (north, is_within_a_meter) = each((-9, false), (-8, true), (7, true), (8, false))
  point = Position { latitude: spot.latitude + north, longitude: 0 }
  expect is_near(point, spot, 1) == is_within_a_meter
}
