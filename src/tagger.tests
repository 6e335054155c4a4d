import tasks
import web
import ./geocoder { Pace, Rate }

const server = web.site("http://geocoder")
const rate = Rate { requests: 10, per: 1s }

with Http = web.FakeHttp {}, Pace = geocoder.new_pace(rate)

fn new_tagger(max_cells: CacheSize = 100) -> Tagger {
  Tagger(Geocoder(server, rate), tolerance: 100, max_cells, max_age: 1h)
}

fn reply_with(names: [Str]) {
  for name in names {
    Http.replies.push(web.reply(200, "\{\"display_name\":\"{name}\"\}"))
  }
}

// At the equator, a cell for 100 m is 633 microdegrees high and 635 wide.
fn north(latitude: position.Latitude) -> Position { Position { latitude, longitude: 0 } }

test "points in one cell share a request for its center" {
  var tagger = new_tagger()
  reply_with(["A", "B"])
  for (latitude, name) in [(0, "A"), (632, "A"), (633, "B"), (5, "A")] {
    expect tagger.label(north(latitude)).label() == :place(name)
  }

  expect tagger.geocoder.requests == 2 and tagger.saved == 2
  expect Http.sent[0].url.ends_with("&lat=0.000316&lon=0.000317")
  expect Http.sent[1].url.ends_with("&lat=0.000949&lon=0.000317")
}

test "a point with no position needs no request, and saves none" {
  var tagger = new_tagger()
  expect tagger.label(none).label() == :unresolved(:bad_position)
  expect Http.sent.is_empty() and tagger.saved == 0
}

test "an answer that there's nothing there is reused like any other" {
  var tagger = new_tagger()
  Http.replies.push(web.reply(200, `{"error":"Unable to geocode"}`))
  expect tagger.label(north(0)).label() == :unresolved(:no_place)
  _ = tasks.sleep(59m)
  expect tagger.label(north(1)).label() == :unresolved(:no_place)
  expect Http.sent.size == 1 and tagger.saved == 1
}

test "an answer expires, however recently it was used" {
  var tagger = new_tagger()
  reply_with(["old", "new"])
  expect tagger.label(north(0)).label() == :place("old")
  _ = tasks.sleep(59m)
  expect tagger.label(north(0)).label() == :place("old")
  _ = tasks.sleep(1m)
  expect tagger.label(north(0)).label() == :place("new")
}

test "a full cache forgets the cell that was used longest ago" {
  var tagger = new_tagger(max_cells: 2)
  reply_with(["A", "B", "C", "B again"])
  for (latitude, name) in [(0, "A"), (1000, "B"), (0, "A"), (2000, "C"), (0, "A")] {
    expect tagger.label(north(latitude)).label() == :place(name)
  }

  expect tagger.label(north(1000)).label() == :place("B again")
}

test "a cell that failed is left alone for a minute, which doesn't count as saving" {
  var tagger = new_tagger()
  Http.replies.push(web.reply(404))
  reply_with(["A"])
  expect tagger.label(north(0)).label() == :unresolved(:no_answer)
  _ = tasks.sleep(59s)
  expect tagger.label(north(1)).label() == :unresolved(:no_answer)
  _ = tasks.sleep(1s)
  expect tagger.label(north(2)).label() == :place("A")
  expect Http.sent.size == 2 and tagger.saved == 0
}

test "an answer has the spot that was asked about, and a miss has its point and when it ended" {
  var tagger = new_tagger()
  reply_with(["A"])
  Http.replies.push(web.reply(404))
  spot = Position { latitude: 316, longitude: 317 }
  for latitude in [0, 632] {
    expect tagger.label(north(latitude)) == :answered(Lookup { spot, label: :place("A") })
  }

  for latitude in [633, 634] {
    found = tagger.label(north(latitude))
    expect found
      == :missed(Miss { point: north(latitude), date: Clock.now(), time: Clock.monotonic() })
    _ = tasks.sleep(1s)
  }
}
