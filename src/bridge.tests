import ./finding { Stored }
import ./label { PlaceName }
import ./position { Latitude, Position }

// On the prime meridian, 100 m is just under 900 microdegrees.
fn north(latitude: Latitude) -> Position { Position { latitude, longitude: 0 } }

fn limits(max_rows: GapSize) -> Limits { Limits { max_rows, tolerance: 100, max_age: 1h } }

fn road(latitude: Latitude, name: PlaceName = "A", stored: Stored? = none) -> Finding {
  :answered(Lookup { spot: north(latitude), label: :place(name), stored })
}

fn miss(latitude: Latitude) -> Finding {
  :missed(Miss { point: north(latitude), date: Clock.now(), time: Clock.monotonic() })
}

// A ride that stays at one spot. A letter is a place, ? is no_answer, - is no_place and ! is
// bad_position.
fn ride(rows: Str) -> List<Finding> {
  rows.char_list().map(row => match row {
    '?' => miss(0)
    '-' => :answered(Lookup { spot: north(0), label: :unresolved(:no_place) })
    '!' => :bad_position
    else => road(0, "{row}")
  })
}

fn bridged(findings: [Finding], max_rows: GapSize = 9) -> Text {
  labels(findings, limits(max_rows))
    .map(label => match label {
      :place(name) => Text(name)
      :unresolved(:no_answer) => "?"
      :unresolved(:no_place) => "-"
      :unresolved(:bad_position) => "!"
    })
    .join("")
}

test "a gap is bridged if it's short enough, taken whole" {
  expect bridged(ride("A?A??A???A"), max_rows: 1) == "AAA??A???A"
  expect bridged(ride("A?A??A???A"), max_rows: 2) == "AAAAAA???A"
  expect bridged(ride("A?AB??B"), max_rows: Int.max_value()) == "AAABBBB"
}

test "a gap isn't bridged unless it has one place on both sides" {
  rows = each("", "?", "?A?", "A?B", "A?a", "A?-?A", "-?-", "A?!A", "A!?A", "!?!", "A!A", "A-A")
  expect bridged(ride(rows)) == rows
}

test "nothing is bridged without limits" {
  expect labels(ride("A?A"), none) == [:place("A"), :unresolved(:no_answer), :place("A")]
}

test "a point is only bridged within the tolerance of the spot before or after its gap" {
  findings = [road(0), miss(890), miss(910), miss(2090), miss(2110), road(3000)]
  expect bridged(findings) == "AA??AA"
  expect bridged(findings, max_rows: 3) == "A????A"
}

test "a stored answer doesn't bridge once either clock says that it's too old" {
  (age, time_left, row) = each((59m, 1m, "A"), (1h, 1m, "?"), (59m, 0s, "?"))
  stored = Stored { answered: Clock.now() - age, expires: Clock.monotonic() + time_left }
  expect bridged([road(0, "A", stored), miss(500), road(5000)]) == "A{row}A"

  // The answer on the other side may still do.
  expect bridged([road(0, "A", stored), miss(500), road(1000)]) == "AAA"
}

// ## A model

test "every ride of up to seven rows has exactly its short gaps within one place filled" {
  max_rows = each(1, 2, 5)
  var rides: List<Text> = [""]
  for _ in 0..7 {
    rides = rides.flat_map(rows => ["A", "B", "?", "-", "!"].map(row => "{rows}{row}"))
    for rows in rides {
      var expected = copy rows
      for name in ["A", "B"] {
        for size in 1..=max_rows {
          gap = "{name}{"?".repeat(size)}{name}"
          while expected.contains(gap) { expected = expected.replace(gap, name.repeat(size + 2)) }
        }
      }

      expect bridged(ride(rows), max_rows) == expected
    }
  }
}
