// Labels points, by asking the server once about each cell and reusing its answer.
import lru
import web
import ./cache_file { CacheFile }
import ./cache_rows { Row }
import ./finding { Finding, Lookup, Miss, Stored }
import ./geocoder { Geocoder, NoAnswer }
import ./grid { Tolerance }
import ./label { Label }
import ./patience { Outcome, Patience }
import ./position { Position, degrees_text }
import ./ride_log { Point }

// A failure is cached for this long, so that it isn't repeated for each point that follows in the
// same cell, but a ride that comes back later gets another try.
const failure_age = 1m

pub type CacheSize = Int where it >= 1, "must be at least 1"
pub type CacheAge = Duration where it > 0s, "must be above 0s"

// `saved` counts the points that reused an answer of the server's, and so needed no request.
// `reused` counts those of them whose answer came from an earlier run.
// `lookups`, and the `rows` that were usable as the run started, let a claim say where a cached
// label came from.
pub unique type Tagger {
  pub readonly geocoder: Geocoder,
  pub readonly saved: Int = 0,
  pub readonly reused: Int = 0,
  pub readonly file: CacheFile? = none,
  pub readonly is_offline: Bool,
  tolerance: Tolerance,
  cache: lru.Lru<grid.Cell, Lookup>,
  max_age: CacheAge,
  patience: Patience = Patience(has_usable_row: false),
  lookups: ProofOnly<List<Lookup>> = proof_only([]),
  rows: ProofOnly<List<Row>> = proof_only([]),
}
  claim lru.is_well_formed(@cache) and @cache.max_weight == 0

  // Whatever is cached for a cell came from a lookup inside that cell, or from a row for a spot
  // there.
  claim every cell: grid.Cell {
    if lru.value_of(@cache, cell) is some(cached) { is_recorded_in(cell, cached, @lookups, @rows) }
  }

  // Only the rows of the file's own server are used.
  claim every row in @rows { row.server == @file?.server }

  claim if @is_offline { @lookups.is_empty() }

  // Giving up goes by these same rows and lookups.
  claim @patience.had_usable_row == not @rows.is_empty()
  claim @patience.outcomes.size == @lookups.size and every i in 0..@lookups.size {
    (@patience.outcomes[i] is :answered) == @lookups[i].label.is_answer()
  }

  // How the run was set up never changes, and only `use_file` sets its rows.
  claim every method {
    @tolerance == old @tolerance and @is_offline == old @is_offline
  }
  claim every method except [use_file] { @rows == old @rows and @file?.server == old @file?.server }

  // Every request is counted as sent, and an offline run sends none.
  claim every method {
    @geocoder.requests == old @geocoder.requests + web.Client.send.calls.size
  }
  claim every method {
    if old @is_offline { web.Client.send never called }
  }

pub fn Tagger.new(
  take geocoder: Geocoder,
  tolerance: Tolerance,
  max_cells: CacheSize,
  max_age: CacheAge,
  is_offline: Bool = false,
) -> Tagger {
  claim result.tolerance == tolerance and result.lookups.is_empty() and result.saved == 0
  claim result.cache.max_entries == max_cells and result.max_age == max_age
  claim result.is_offline == is_offline and result.file is none and result.reused == 0

  cache: lru.Lru<grid.Cell, Lookup> = lru.Lru.new(max_entries: max_cells, max_weight: 0)
  Tagger { geocoder, tolerance, cache, max_age, is_offline }
}

// Caches the usable ones of the file's `rows`, and from now on adds each answer to it.
pub fn Tagger.use_file(edit self, take file: CacheFile, take rows: List<Row>) {
  require @file is none
  proved require @lookups.is_empty()

  claim @file is some(held) and held.server == old file.server

  // Only the file's own rows are used, and none that's dated in the future.
  claim last Clock.now returned now
    and every row in @rows { (old rows).has(row) and row.answered <= now }

  // The server is known exactly if any row is its own, isn't in the future and is young enough.
  claim last Clock.now returned now
    and @patience.knows_server() == any row in old rows {
      row.server == old file.server and row.answered <= now and now - row.answered < @max_age
    }

  (started, now) = (Clock.monotonic(), Clock.now())
  rows.retain(row => row.is_usable(file.server, @max_age, now))
  rows.sort_by(row => row.answered)
  (@file, @rows) = (file, proof_only(rows))
  @patience = Patience(has_usable_row: not rows.is_empty())
  for row in rows {
    @cache_row(row, expires: started + (@max_age - (now - row.answered)))
  }
}

fn Tagger.cache_row(edit self, row: Row, expires: MonotonicTime) {
  proved require @rows.has(row)

  stored = Stored { answered: row.answered, expires }
  cached = Lookup { spot: row.spot, label: row.answer, stored }
  _ = @cache.put(grid.cell_of(row.spot, @tolerance), cached, weight: 0, expires)
}

// Returns a finding for each point, even if the server fails. Fails if an answer can't be stored.
pub fn Tagger.label_all(edit self, points: [Point]) -> List<Finding> {
  // Each finding is for the point in the same place.
  claim if succeeds {
    result.size == points.size
      and every i in 0..points.size { @is_right_finding(points[i].position, result[i]) }
  }

  // The counts carry on from log to log, and no point adds to both the lookups and the saved.
  claim if succeeds {
    old @saved <= @saved <= old @saved + points.size - Geocoder.look_up.calls.size
  }

  points.map(point => @label(point.position))
}

fn Tagger.label(edit self, position: Position?) -> Finding {
  claim if succeeds { @is_right_finding(position, result) }
  claim if succeeds { @has_counted(position, result, old self) }
  claim @has_recorded_calls_since(old self, succeeds)

  // A point that was looked up isn't counted as saved, even if its answer then couldn't be stored.
  claim Geocoder.look_up.calls.size + @saved <= old @saved + 1

  // Only `look_up` asks or stores, for the point's own cell, once the cache has nothing usable
  // there.
  claim never uses Geocoder.look_up except [Tagger.look_up]
  claim never uses CacheFile.add except [Tagger.look_up]
  claim before Tagger.look_up(_, cell) {
    position is some(point)
      and cell == grid.cell_of(point, old @tolerance)
      and last Tagger.reuse(_, cell) returned none
  }

  // Such a cell is left unasked exactly when the run is offline or had to give up, which is final.
  claim if Tagger.reuse returned none {
    (Geocoder.look_up never called) == (old self).asks_nothing()
  }

  claim if (old self).asks_nothing() { @asks_nothing() and @lookups == old @lookups }

  // Otherwise the point's label is left in the cache for its cell.
  claim if succeeds and position is some(point) and not (old self).asks_nothing() {
    lru.value_of(@cache, grid.cell_of(point, @tolerance))?.label == result.label()
  }

  point = position else return :bad_position
  cell = grid.cell_of(point, @tolerance)
  if @reuse(cell, Clock.monotonic()) is some(cached) { return @finding_for(point, cached) }
  if @is_offline or @patience.has_given_up() { return missed(point) }

  proof grid.center_is_in_the_cell(point, @tolerance)
  lookup = @look_up(cell)
  @finding_for(point, lookup)
}

// Asks the server about a cell and caches what comes of that. Fails if an answer can't be stored.
fn Tagger.look_up(edit self, cell: grid.Cell) -> Lookup {
  proved require not @asks_nothing() and cell.contains(cell.center())

  claim Geocoder.look_up called and @has_recorded_calls_since(old self, succeeds)
  claim @saved == old @saved and @reused == old @reused
  claim if succeeds {
    @lookups == old @lookups + [result]
      and lru.value_of(@cache, cell) == result
      and cell.contains(result.spot)
  }

  // The server is only asked about the cell's center, and so never learns the point itself.
  claim before Geocoder.look_up(_, spot) { spot == cell.center() }

  // With a cache file, each answer is stored before this returns, and nothing else ever is.
  claim if succeeds and old @file is not none {
    after Geocoder.look_up(_, _) returned _ { CacheFile.add returned _ }
  }

  claim before CacheFile.add(_, spot, answer) {
    last Geocoder.look_up(_, asked) returned given and asked == spot and given == answer
  }

  lookup = @ask(cell.center())
  prove is_recorded_in(cell, lookup, @lookups, @rows)

  age = if lookup.label.is_answer() { @max_age } else { failure_age }
  _ = @cache.put(cell, lookup, weight: 0, expires: Clock.monotonic() + age)
  if lookup.label.is_answer() and edit @file is some(file) { file.add(lookup.spot, lookup.label) }
  lookup
}

// Asks the server about a spot, records what comes of that, and reports a failure or giving up.
fn Tagger.ask(edit self, spot: Position) -> Lookup {
  proved require not @asks_nothing()

  claim Geocoder.look_up called and @has_recorded_calls_since(old self, succeeds)

  var outcome = Outcome.answered
  label = @geocoder.look_up(spot) catch NoAnswer(failure) {
    (latitude, longitude) = (degrees_text(spot.latitude), degrees_text(spot.longitude))
    Log.line("geotag: no answer for {latitude},{longitude}: {failure.cause}")
    outcome = if failure.is_outage { :outage } else { :refused }
    :unresolved(:no_answer)
  }

  lookup = Lookup { spot, label }
  proof stays_recorded(@lookups, @rows, lookup)
  @lookups = proof_only(@lookups + [lookup])
  @patience.record(outcome)
  if @patience.has_given_up() { Log.line("geotag: giving up on the server") }
  lookup
}

fn Tagger.finding_for(self, point: Position, take lookup: Lookup) -> Finding {
  proved require is_recorded_in(grid.cell_of(point, @tolerance), lookup, @lookups, @rows)

  claim result.label() == lookup.label
  claim if lookup.label.is_answer() { result == :answered(lookup) }
  claim @is_right_finding(point, result)

  if lookup.label.is_answer() { :answered(lookup) } else { missed(point) }
}

fn missed(point: Position) -> Finding {
  :missed(Miss { point, date: Clock.now(), time: Clock.monotonic() })
}

// Returns the cell's lookup if it's cached and hasn't expired, and counts the request that saves.
fn Tagger.reuse(edit self, cell: grid.Cell, now: MonotonicTime) -> Lookup? {
  claim if lru.live_value_of(old @cache, cell, now) is some(cached)
      and cached.stored is some(stored) {
    last Clock.now returned date
      and result == if date - stored.answered < @max_age { cached } else { none }
  } else {
    result == lru.live_value_of(old @cache, cell, now)
  }

  claim if result is some(cached) {
    lru.value_of(@cache, cell) == cached and is_recorded_in(cell, cached, @lookups, @rows)
  }

  // Whatever is counted as reused is this server's answer for a spot in the cell, and young enough.
  claim @reused == old @reused
    or (result is some(cached) and last Clock.now returned date and any row in @rows {
      is_row_for(row, cell, cached.label) and date - row.answered < @max_age
    })

  cached = try @cache.get(cell, now)
  if cached.stored is some(stored) {
    // The cache's own clock stands still while a laptop sleeps.
    if Clock.now() - stored.answered >= @max_age { return none }
    @reused += 1
  }

  if cached.label.is_answer() { @saved += 1 }
  cached
}

// ## What the claims mean

// A point gets what came of a lookup inside its own cell, or a stored answer for a spot there,
// unless it has no position. Only a run that asks nothing more gives `no_answer` without a lookup.
pub spec fn Tagger.is_right_label(self, position: Position?, label: Label) -> Bool {
  point = position else return label is :unresolved(:bad_position)
  cell = grid.cell_of(point, @tolerance)
  if any row in @rows { is_row_for(row, cell, label) } { return true }
  if @asks_nothing() and label is :unresolved(:no_answer) { return true }
  was_looked_up_in(cell, label, @lookups)
}

// A finding has the right label. An answer says truly where and when it came from, and a miss has
// its own point.
pub spec fn Tagger.is_right_finding(self, position: Position?, found: Finding) -> Bool {
  @is_right_label(position, found.label()) and match found {
    :answered(lookup) => lookup.label.is_answer() and is_recorded(lookup, @lookups, @rows)
    :missed(miss) => position == miss.point
    :bad_position => position is none
  }
}

// The lookup is for a spot in the cell, and is one of this run's or comes from a usable row.
spec fn is_recorded_in(cell: grid.Cell, lookup: Lookup, lookups: [Lookup], rows: [Row]) -> Bool {
  opaque
  cell.contains(lookup.spot)
    and lookup.label is not :unresolved(:bad_position)
    and is_recorded(lookup, lookups, rows)
}

spec fn is_recorded(lookup: Lookup, lookups: [Lookup], rows: [Row]) -> Bool {
  stored = lookup.stored else return lookups.has(lookup)
  any row in rows {
    row.spot == lookup.spot and row.answer == lookup.label and row.answered == stored.answered
  }
}

// The server gave `label`, in this run or in a usable row, for a spot that's near `point`.
pub spec fn Tagger.was_told_near(
  self,
  point: Position,
  label: Label,
  tolerance: Tolerance,
) -> Bool {
  (any lookup in @lookups {
    lookup.label == label and grid.is_no_further(point, lookup.spot, tolerance)
  })
    or any row in @rows {
      row.answer == label and grid.is_no_further(point, row.spot, tolerance)
    }
}

// There has been one lookup at most, and `lookups` and the outcomes are a true record of what the
// server was asked and what came of it. Only a call that fails, as a canceled one does, may leave a
// failed lookup out.
spec fn Tagger.has_recorded_calls_since(self, earlier: Tagger, has_succeeded: Bool) -> Bool {
  Geocoder.look_up.calls.size <= 1
    and (if Geocoder.look_up never called {
      @lookups == earlier.lookups and @patience.outcomes == earlier.patience.outcomes
    })
    and (every Geocoder.look_up(_, spot) returned answer {
      @has_added(Lookup { spot, label: answer }, :answered, earlier)
    })
    and if has_succeeded {
      every Geocoder.look_up(_, spot) failed e {
        outcome: Outcome = if e is NoAnswer { is_outage: true, .. } { :outage } else { :refused }
        @has_added(Lookup { spot, label: :unresolved(:no_answer) }, outcome, earlier)
      }
    }
}

spec fn Tagger.has_added(self, lookup: Lookup, outcome: Outcome, earlier: Tagger) -> Bool {
  @lookups == earlier.lookups + [lookup]
    and @patience.outcomes == earlier.patience.outcomes + [outcome]
}

// A point is counted as saved exactly when it gets an answer without a lookup. An answer that this
// run didn't get is also counted as reused, and has passed `reuse`'s test of its age.
spec fn Tagger.has_counted(self, position: Position?, found: Finding, earlier: Tagger) -> Bool {
  is_saved = Geocoder.look_up never called and found.label() is :place(_) | :unresolved(:no_place)
  @saved == earlier.saved + (if is_saved { 1 } else { 0 })
    and if position is some(point) and found.label().is_answer() {
      cell = grid.cell_of(point, @tolerance)
      if @reused == earlier.reused {
        was_looked_up_in(cell, found.label(), @lookups)
      } else {
        @reused == earlier.reused + 1
          and is_saved
          and last Tagger.reuse(_, cell) returned some(cached)
          and found == :answered(cached)
      }
    }
}

spec fn Tagger.asks_nothing(self) -> Bool { @is_offline or @patience.must_give_up() }

spec fn is_row_for(row: Row, cell: grid.Cell, label: Label) -> Bool {
  cell.contains(row.spot) and row.answer == label
}

spec fn was_looked_up_in(cell: grid.Cell, label: Label, lookups: [Lookup]) -> Bool {
  any lookup in lookups { cell.contains(lookup.spot) and lookup.label == label }
}

proof fn stays_recorded(lookups: [Lookup], rows: [Row], next: Lookup) {
  claim every cell: grid.Cell, cached: Lookup {
    if is_recorded_in(cell, cached, lookups, rows) {
      is_recorded_in(cell, cached, lookups + [next], rows)
    }
  }
}

// No label was looked up further from its point than the tolerance.
pub proof fn labels_are_within_tolerance(tagger: Tagger, point: Position, label: Label) {
  require tagger.is_right_label(point, label)

  claim if label is not :unresolved(:no_answer) or not tagger.asks_nothing() {
    tagger.was_told_near(point, label, tagger.tolerance)
  }

  // Whether it was a lookup's or a row's, the spot is near because it's in the point's cell.
  prove every spot: Position {
    if grid.cell_of(point, tagger.tolerance).contains(spot) {
      grid.is_no_further(point, spot, tagger.tolerance)
    }
  } by {
    grid.cell_is_within_tolerance(point, spot, tagger.tolerance)
  }
}
