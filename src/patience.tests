// Records `count` lookups that end alike, and checks that the run hadn't given up before any.
fn Patience.record_many(edit self, count: Int, outcome: Outcome) {
  for _ in 0..count {
    expect not @has_given_up()
    @record(outcome)
  }
}

test "a server that isn't known gets three lookups, however they fail" {
  var patience = Patience(has_usable_row: false)
  for _ in 0..3 { patience.record_many(1, each(Outcome.refused, :outage)) }
  expect patience.has_given_up()
}

test "a known server gets twenty outages in a row, and any other lookup starts the count again" {
  has_usable_row = each(false, true)
  var patience = Patience(has_usable_row)
  if not has_usable_row {
    patience.record_many(2, :outage)
    patience.record_many(1, :answered)
  }

  patience.record_many(19, :outage)
  patience.record_many(1, each(Outcome.answered, :refused))
  patience.record_many(20, :outage)
  expect patience.has_given_up()
}
