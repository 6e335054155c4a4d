// Labels points, by asking the server once about each cell and reusing its answer.
import error
import lru
import ./geocoder { Geocoder }
import ./grid { Tolerance }
import ./label { Label }
import ./position { Position, degrees_text }

// A failure is cached for this long, so that it isn't repeated for each point that follows in the
// same cell, but a ride that comes back later gets another try.
const failure_age = 1m

pub type CacheSize = Int where it >= 1, "must be at least 1"
pub type CacheAge = Duration where it > 0s, "must be above 0s"

// `saved` counts the points that reused an answer of the server's, and so needed no request.
pub type Tagger {
  pub readonly geocoder: Geocoder,
  pub readonly saved: Int = 0,
  tolerance: Tolerance,
  cache: lru.Lru<grid.Cell, Label>,
  max_age: CacheAge,
}

pub fn Tagger.new(
  take geocoder: Geocoder,
  tolerance: Tolerance,
  max_cells: CacheSize,
  max_age: CacheAge,
) -> Tagger {
  Tagger { geocoder, tolerance, cache: lru.Lru.new(max_entries: max_cells, max_weight: 0), max_age }
}

pub fn Tagger.label(edit self, position: Position?) -> Label {
  // The server is only asked about the center of the point's cell, and never the point itself.
  claim before Geocoder.look_up(_, spot) {
    position is some(point) and spot == grid.cell_of(point, old @tolerance).center()
  }

  // A point that was looked up isn't counted as saved.
  claim Geocoder.look_up.calls.size + @saved <= old @saved + 1

  point = position else return :unresolved(:bad_position)
  cell = grid.cell_of(point, @tolerance)
  if @cache.get(cell, Clock.monotonic()) is some(known) {
    if known.is_answer() { @saved += 1 }
    return known
  }

  fresh = ask(edit @geocoder, cell.center())
  age = if fresh.is_answer() { @max_age } else { failure_age }
  _ = @cache.put(cell, fresh, weight: 0, expires: Clock.monotonic() + age)
  fresh
}

fn ask(edit server: Geocoder, spot: Position) -> Label {
  server.look_up(spot) catch error.Error(e) {
    (latitude, longitude) = (degrees_text(spot.latitude), degrees_text(spot.longitude))
    Log.line("geotag: no answer for {latitude},{longitude}: {e}")
    :unresolved(:no_answer)
  }
}
