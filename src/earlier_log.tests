import ./ride_log { parse }

test "a file is labeled exactly if its header ends in place,unresolved" {
  var header = List<Str>()
  for _ in 0..each(1..=3) {
    header.push(each("place", "unresolved", "Place", "my place", "lat", ""))
  }

  line = header.join(",")
  expect is_labeled("{line}\n".bytes) == ",{line}".ends_with(",place,unresolved")
}

const outage: List<Label> = [:unresolved(:no_answer), :unresolved(:no_answer)]

test "an earlier copy is better by its cells, however they're written" {
  earlier = each(
    copy "time,lat,lon,place,unresolved\n1,2,3,A,\n4,5,6,,no_answer\n".bytes,
    copy "time,lat,lon,place,unresolved\n1,2,3,,no_place\n4,5,6,,no_place\n".bytes,
    copy "time,lat,lon,place,unresolved\n1,2,3,no_answer,\n4,5,6,no_answer,\n".bytes,
    copy "\u{feff}time,lat,lon,place,unresolved\r\n\"1\",2,3,A,\r\n\r\n4,5,6,B,".bytes,
    concat(["time,lat,lon,place,unresolved\n1,2,3,A,\n4,5,6,Caf", [u8(0xe9)], ",\n"]),
  )
  expect is_better(earlier, parse("time,lat,lon\n1,2,3\n4,5,6\n"), outage)
}

test "a copy is better than labels with no place exactly if one of its place cells is filled in" {
  (label, is_place) = each(
    ("A,", true),
    ("no_place,", true),
    ("Filled in by hand,no_answer", true),
    (",no_place", false),
    (" ,no_place", false),
    (",bad_position", false),
    (",A", false),
  )
  earlier = "time,lat,lon,place,unresolved\n1,2,3,,no_answer\n4,5,6,{label}\n"
  log = parse("time,lat,lon\n1,2,3\n4,5,6\n")
  first = Label.unresolved(each(Reason.all))
  expect is_better(earlier.bytes, log, [first, :unresolved(:no_place)]) == is_place
  expect not is_better(earlier.bytes, log, [first, :place("B")])
}

test "a copy of another ride is never better, and nor is a damaged one" {
  earlier = each(
    "Time,lat,lon,place,unresolved\n1,2,3,A,\n4,5,6,B,\n",
    "time,lon,lat,place,unresolved\n1,2,3,A,\n4,5,6,B,\n",
    "time,lat,lon,ele,place,unresolved\n1,2,3,,A,\n4,5,6,,B,\n",
    "time,lat,lon,place,unresolved\n0,2,3,A,\n4,5,6,B,\n",
    "time,lat,lon,place,unresolved\n1,2,3,A,\n4,5,6.0,B,\n",
    "time,lat,lon,place,unresolved\n4,5,6,B,\n1,2,3,A,\n",
    "time,lat,lon,place,unresolved\n1,2,3,A,\n",
    "time,lat,lon,place,unresolved\n1,2,3,A,\n4,5,6,B,\n7,8,9,C,\n",
    "time,lat,lon,place,unresolved\n1,2,3,A,\n4,5",
    "time,lat,lon,place,unresolved\n1,2,3,A,\n4,5,6,B,,\n",
    "time,lat,lon,place,unresolved\n1,2,3,A,\n4,5,6,\"B",
  )
  expect not is_better(earlier.bytes, parse("time,lat,lon\n1,2,3\n4,5,6\n"), outage)
}

test "a log's own labeled copy is recognized, whatever its cells hold" (
  heading: Text,
  notes: (Text, Text),
  name: label.PlaceName,
) {
  // The reader drops one byte-order mark, so a second is part of the first heading.
  var input = csv.Writer.for_programs(',')
  input.write_row(["{each("", "\u{feff}")}note {heading}", "lat", "lon"])
  input.write_row([notes.0, "1", "2"])
  input.write_row([notes.1, "1", "2"])
  log = parse("\u{feff}" + input.take_text())
  earlier = log.labeled_text([:place(name), :unresolved(:no_answer)])
  expect is_better(earlier.bytes, log, outage)
}
